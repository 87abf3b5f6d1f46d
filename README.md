# clearpath

Says which pairs of masts can be joined by radio. A link needs an empty, cigar-shaped space between
its antennas: the first Fresnel zone, over a curved earth. `clearpath` checks that space against
tiles from a terrain server and a building server, and zooms in only where coarse tiles leave a doubt.

## Running it

    stet build
    python3 demo/tile_server.py 8700 & sleep 1    # a made-up country, for ten minutes
    export TERRAIN_URL=http://127.0.0.1:8700/terrain BUILDINGS_URL=http://127.0.0.1:8700/buildings
    tmp/main demo/masts.csv demo/pairs.csv

It prints a line for each pair, and a summary on standard error:

    Beacon Hill to Long Ridge (11.94 km, 11 GHz): clear.
    Town Hall to Mill Lane (2.42 km, 24 GHz): blocked by a building at E7842 N4544, 2.35 km along. Raise both masts by 7.51 m.
    Long Ridge to Border (62.54 km, 6 GHz): blocked by terrain at E3668 N61478, 58.95 km along. Raise both masts by 37.07 m.
    Border to Outpost (1.50 km, 18 GHz): unknown. No buildings data at E2999 N66496: tile 64/2944/66496 isn't on the server.

A blocked link names its worst obstruction. If missing data could hide a worse one, the extra height
is a range, or "at least".

- **Masts** are CSV with the columns `name`, `east`, `north`, `ground` (above sea level) and `height`
  (of the antenna, above the ground), in metres. Positions are on the servers' flat grid, such as a
  national grid or a UTM zone, and not in degrees.
- **Pairs** are CSV with the columns `from`, `to` and `ghz`.
- `--clearance 60` asks for only 60% of the zone's radius to be empty. The default is 100.
- `--k-factor 0.67` allows for weather that bends the beam less. The default is 4/3.
- `--rough` stops once a link is known to be blocked. That saves fine tiles, but the extra height may
  be a range, and the obstruction may not be the worst.

It exits with 0 if every link has its answer, whether clear or blocked, with 1 if any lacks data, with
2 for bad input, and with 3 if the report couldn't be written.

## The servers

Each answers `GET {URL}/{side}/{west}/{south}.json`, in metres. `side` is a power of two from 64 to
16384, and the tile's south-west corner is at multiples of it. Terrain is measured from sea level.
Buildings are measured from the ground, and are 0 where there are none.

| Tile | Answer |
|-|-|
| Coarse, 128 m and up | `{"low": 81.5, "high": 140.2}` |
| Fine, 64 m | `{"heights": [81.5, 81.7, null, …]}`: the highest point in each of its 4,096 square metres, west to east and then south to north, or `null` if it's unknown |
| No data | 404, which never means "nothing is there" |

**A coarse tile's bounds have to hold for all of it.** If part is unsurveyed, the server has to answer
404, and `clearpath` then tries the smaller tiles. Bounds that are wrong are noticed only if a smaller
tile that was fetched contradicts them.

## What's proved

These hold for any heights that agree with the tiles as they were read, whichever tiles were skipped
or missing (src/survey.stet):

- If a link is called clear, nothing reaches its zone in any square metre. Where no tile limits a
  height, that covers every height, so a doubtful stretch without data is never clear.
- If a link is called blocked, something reaches its zone at the place that's named. So reading all
  the tiles couldn't overturn either verdict.
- Nothing reaches further into the zone than the extra height, or the top of its range, and the
  obstruction reaches at least as far as its bottom. Without `--rough` or a report of missing data,
  the two are the same.

The store of tiles never asks for one that it holds, or for one twice in a batch, and never forgets
one (src/atlas.stet). Working out the zone's floor can't overflow (src/zone.stet).

## What's only tested

- That the zone has the right shape, against the textbook formulas, and that raising both masts by
  the extra height clears the link.
- That a link is unknown only if data is missing, and gets the same answer as reading every tile even
  when some are lost.
- That tiles are fetched only where there's doubt, and that contradicted ones are discarded.
- That the servers see each request once, apart from retries when no tile came.
- Reading the CSV and the tiles, the wording of the report, and servers that fail or hang.

A run keeps every tile in memory. 19,900 links among 200 masts took 600 MB, and about 25 s of processor time.
