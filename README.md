# clearpath

Says which pairs of masts can be joined by radio. A link needs an empty, cigar-shaped space between
its antennas: the first Fresnel zone, over a curved earth. `clearpath` checks that space against
tiles from a terrain server and a building server, and zooms in only where coarse tiles leave a doubt.

## Running it

    stet build
    python3 demo/tile_server.py 8700 & sleep 1    # a made-up country, for ten minutes
    export TERRAIN_URL=http://127.0.0.1:8700/terrain BUILDINGS_URL=http://127.0.0.1:8700/buildings
    tmp/main demo/masts.csv demo/pairs.csv

It prints a line for each pair, and a summary on standard error:

    Beacon Hill to Long Ridge (11.94 km, 11 GHz): clear.
    Town Hall to Mill Lane (2.42 km, 24 GHz): blocked by a building at E7842 N4544, 2.35 km along. Raise both masts by 7.51 m.
    Long Ridge to Border (62.54 km, 6 GHz): blocked by terrain at E3668 N61478, 58.95 km along. Raise both masts by 37.07 m.
    Border to Outpost (1.50 km, 18 GHz): unknown. No buildings data at E2999 N66496: tile 64/2944/66496 isn't on the server.

A blocked link names its worst obstruction. If missing data could hide a worse one, the extra height
is a range, or "at least".

- **Masts** are CSV with the columns `name`, `east`, `north`, `ground` (above sea level) and `height`
  (of the antenna, above the ground), in metres. Positions are on the servers' flat grid, such as a
  national grid or a UTM zone, and not in degrees.
- **Pairs** are CSV with the columns `from`, `to` and `ghz`.
- `--clearance 60` asks for only 60% of the zone's radius to be empty. The default is 100.
- `--k-factor 0.67` allows for weather that bends the beam less. The default is 4/3.
- `--rough` stops once a link is known to be blocked. That saves fine tiles, but the extra height may
  be a range, and the obstruction may not be the worst. It still looks where no coarse tile limits
  the heights, to give that range a top, until a hole in the data shows that it can't have one.

It exits with 0 if every link has its answer, whether clear or blocked, with 1 if any lacks data, with
2 for bad input, and with 3 if the report couldn't be written.

## The servers

Each answers `GET {URL}/{side}/{west}/{south}.json`, in metres. `side` is a power of two from 64 to
16384, and the tile's south-west corner is at multiples of it. Terrain is measured from sea level,
and over water it has to be the surface and not the bed. Buildings are measured from the ground, and
are 0 where there are none.

| Tile | Answer |
|-|-|
| Coarse, 128 m and up | `{"low": 81.5, "high": 140.2}` |
| Fine, 64 m | `{"heights": [81.5, 81.7, null, …]}`: the highest point in each of its 4,096 square metres, west to east and then south to north, or `null` if it's unknown |
| No data | 404, which never means "nothing is there" |

**A coarse tile's bounds have to hold for all of it.** If part is unsurveyed, the server has to answer
404, and `clearpath` then tries the smaller tiles. Bounds that are wrong are noticed only if a smaller
tile that was fetched contradicts them.

## What's proved

**The findings** (src/survey.stet). These hold for any number of links, with or without `--rough`,
whichever tiles were missing. "The tiles" are the ones that the run read and didn't discard.

- If a link is called clear, nothing that the tiles allow reaches its zone in any square metre. Where
  no tile limits a height, they allow any that's possible or higher, so a doubtful stretch without
  data is never clear.
- If a link is called blocked, something reaches its zone at the place that's named.
- Reading every skipped tile too would give the same verdict: clear, blocked or unknown. Without
  `--rough`, it would give the same extra height, or the same range. This supposes that the skipped
  tiles don't contradict the tiles or each other, which nothing but reading them could show.
- An unknown link names a square metre that could reach its zone, and a fine tile that was asked for
  and gave it no height.
- Nothing reaches further into the zone than the extra height, or the top of its range, and the
  obstruction reaches at least as far as its bottom. Without `--rough` or a report of missing data,
  the two are the same. Raising both masts lifts the zone's floor by just as much (src/zone.stet).

**Contradictions** (src/atlas.stet). A tile is discarded if a smaller one goes beyond its bounds, and
only then. A run ends with no contradiction left, so the tiles allow some height in every square metre.

**Fetching** (src/main.stet, src/survey.stet). A run never asks for a tile twice, and nothing else
uses the network. It asks for one only if the larger tiles let something in its square reach above the
floor that's worked out for that square, and don't already give the height. That last rule isn't
proved while the run holds a contradiction that it has yet to discard. Once `--rough` has found a link
blocked, that link asks for more only while its range lacks a top and may still get one.

**The exit code** (src/main.stet). Once the report is written, it's 1 if any link reports missing
data, and otherwise 0. With 0, no link is unknown, and without `--rough` every extra height is exact.

**The zone's floor** (src/zone.stet). Given the zone's sizes, working it out can't overflow, each step
in whole centimetres rounds outward, and a square's floor is never above that of a square metre in it.

## What's only tested

The proofs start from a link's zone and the tiles as they were read, and stop at the findings.

- That the floor is where the zone really is, neither above it nor far below, against the zone's
  definition and the textbook formulas.
- Reading the CSV and the tiles, including which square metre each height in a fine tile belongs to,
  and which heights are possible.
- That the report says what the findings do, beside the right pair, and whether it blames a building.
- That asking for a tile makes one request, for that tile, apart from retries when no tile came.
- That a blocked link's lesser obstructions are skipped, and that `--rough` fetches no fine tile
  where coarse ones of both layers show the link blocked.
- That a run finishes, how soon, and what it does with servers that fail or hang.

That a batch of requests gives a tile for each is also checked on every call.

A run keeps every tile in memory. 19,900 links among 200 masts in a 20 km square of the made-up country
took 270 MB, and about 10 s of processor time.
