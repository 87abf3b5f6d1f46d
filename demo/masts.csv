name,east,north,ground,height
Beacon Hill,2985,3613,145.59,25
Town Hall,6000,6000,94.02,38
Mill Lane,7900,4500,77.76,25
Long Ridge,14923,3613,151.05,30
Border,2985,65000,111.34,30
Outpost,3000,66500,98.16,60
