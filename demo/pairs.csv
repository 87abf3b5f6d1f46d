from,to,ghz
Beacon Hill,Long Ridge,11
Town Hall,Mill Lane,24
Long Ridge,Border,6
Border,Outpost,18
