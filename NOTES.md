# Notes

## Open questions
- **What do the two servers speak?** SPEC.md names no protocol, so README.md defines a small one, on a
  flat grid in metres. Real servers may need a change to src/servers.stet and src/tiles.stet.
- **When a fine tile contradicts the coarse ones, which is right?** The fine one is believed, and only
  the summary's count shows it. So a fine tile that's filled with 0 by mistake clears a link through a
  hill that the coarse tiles show. The alternative is to call such a link unknown.
- **Do a coarse tile's bounds hold for a `null` inside it?** They're taken to, so a link can be clear
  over a square metre with no height. That breaks rule 1 if a server leaves unsurveyed ground out of
  its bounds. The alternative is to discard the bounds, which helps only where the `null` was fetched.
- **What if a coarse tile is wrong, and no fetched tile shows it?** It's believed, since only reading
  every fine tile could tell. Rules 2 and 3 hold only for servers whose skipped tiles agree with the rest.
- **Should a mast's `ground` be checked against the terrain?** It isn't, so one that's too high, or in
  feet, can clear a blocked link. A check would cost a fine tile for each mast, and need a tolerance.
- **Does the building server include the masts themselves?** If so, an antenna below the top of its own
  mast is blocked by "a building", 0.00 km along. The alternative is to ignore a few metres around it.
- **May fine tiles be fetched for a link that is already known to be blocked?** The extra mast height
  can't be exact without them, so by default they are, but only where the worst obstruction could be.
  `--rough` is the other reading. Even that takes the most doubtful square first, so it may fetch a fine
  tile there before it finds that coarse tiles elsewhere block the link.
- **Can a 404 for a coarse tile mean that all of it is unsurveyed?** It's taken not to, so every smaller
  tile under a link is tried. With a wrong path in a URL, 190 links make 49,000 requests.
- **How long should a run wait for tiles that hang?** Each round of requests waits for its slowest, up
  to 31 s. If only fine tiles hang, 28 links take seven minutes. If 50 or so hang in a row, the server
  is given up for healthy links too. The alternative is a deadline for the whole run.
- **How much of the cigar has to be empty?** By default all of the first Fresnel zone, which is the
  safer reading. Many planners use 60%.
- **Which mast is raised?** Both, by the same amount.
- **Should every obstruction on a link be listed?** Only the worst is, since finding the others would
  take fine tiles that change neither the verdict nor the height.

## Rules that must always hold
1. A link is never called clear while a doubtful stretch lacks data.
2. A link is never called clear if something stands in its way, nor blocked if nothing does.
3. Skipping fine tiles gives the same verdict as reading them all.
4. A tile already received is never fetched again in that run, however many links cross it.
5. Fine detail is fetched only where the coarse tiles leave a doubt.
6. The extra mast height is enough to clear the link, and is no more than it needs.
7. No answer rests on a tile that the run has shown to be wrong.
8. The exit code is 0 only if no link is unknown, and without `--rough`, every extra height is exact.

## Other rules
- Positions and heights are read to the nearest centimetre. The zone is rounded outward.
- The zone is the whole ellipsoid, which goes a quarter of a wavelength past each antenna. A lower
  `--clearance` narrows it around the same antennas.
- A square metre counts if any part of it is under the zone, and on a diagonal link may count from half
  a metre away. Touching the zone's floor is clear.
- An obstruction is called a building if the ground under it is below the zone, and otherwise terrain.
- A link is 1 m to 500 km long, at 0.03 to 300 GHz. Positions are within 60,000 km of the origin,
  ground is from -500 to 9,000 m, and a mast or a building is up to 2,000 m high.
- One mistake in either CSV file refuses the run before anything is fetched. Other columns are ignored,
  but no two may have the same name. A row of empty cells is a mistake.
- A tile with an impossible height, such as -999, or any other mistake counts as missing. So does one
  that was cut short by a server that gives no length, and it isn't asked for again.
- Where a tile is missing, the bounds of the larger tiles still hold, and may settle the link.
- A blocked link whose extra height is a range for lack of data exits with 1. A range that's only due to
  `--rough` doesn't.
- A coarse tile that a smaller one contradicts counts as missing, for every link in the run.
- Up to 16 requests are made at once. Each has 10 s, and up to three tries after a timeout, a broken
  connection, 408, 429, 500, 502, 503 or 504. Redirects aren't followed. A tile that failed stays
  missing for the rest of the run.
- Tiles under one that failed are asked for last, so that a region that hangs doesn't keep holding up
  the links elsewhere.
- A server that fails at least four tiles in a row, over at least a minute, isn't asked again.
- The report is printed once all the links are done, in the order of the pairs.
