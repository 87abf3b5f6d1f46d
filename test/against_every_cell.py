#!/usr/bin/env python3
# Runs the built program over real sockets, and compares it with the textbook formulas applied to
# every cell. Then it runs a large batch, and the longest and widest link that's allowed.
import math
import os
import pathlib
import random
import re
import subprocess
import sys

sys.dont_write_bytecode = True
sys.path.insert(0, str(pathlib.Path(__file__).resolve().parent.parent / "demo"))
import tile_server

server = tile_server.start(int(os.environ["PORT"]))
url = f"http://127.0.0.1:{server.server_port}"
rng = random.Random(7)


def mast(east, north, height):
    return east, north, tile_server.terrain(east, north) / 100, height


def run(masts, pairs):
    """Returns the extra height for each pair, in metres."""
    with open("masts.csv", "w") as file:
        print("name,east,north,ground,height", file=file)
        for name, fields in enumerate(masts):
            print(name, *fields, sep=",", file=file)
    with open("pairs.csv", "w") as file:
        print("from,to,ghz", file=file)
        for fields in pairs:
            print(*fields, sep=",", file=file)

    server.requests.clear()
    settings = {**os.environ, "TERRAIN_URL": f"{url}/terrain", "BUILDINGS_URL": f"{url}/buildings"}
    command = [os.environ["PROGRAM"], "masts.csv", "pairs.csv"]
    lines = subprocess.run(command, env=settings, check=True, stdout=subprocess.PIPE, text=True).stdout.splitlines()
    assert len(lines) == len(pairs)
    assert max(server.requests.values()) == 1, server.requests.most_common(1)
    return [0 if line.endswith(": clear.") else float(re.search(r"by ([\d.]+) m\.$", line)[1]) for line in lines]


def textbook_extra(a, b, ghz, slack):
    """Takes each cell as its centre, moved `slack` metres toward the zone's lowest point."""
    length = math.dist(a[:2], b[:2])
    x, y = (b[0] - a[0]) / length, (b[1] - a[1]) / length
    start, rise = a[2] + a[3], b[2] + b[3] - a[2] - a[3]
    slant = math.hypot(length, rise)
    cells = {
        (math.floor(a[0] + d * x / 2 + side * y / 2), math.floor(a[1] + d * y / 2 - side * x / 2))
        for d in range(-2, 2 * int(length) + 5)
        for side in range(-20, 21)
    }
    extra = 0
    for east, north in cells:
        u, v = east + 0.5 - a[0], north + 0.5 - a[1]
        top = (tile_server.terrain(east, north) + tile_server.building(east, north)) / 100
        for d1 in (u * x + v * y - slack, u * x + v * y + slack):
            d2 = length - d1
            room = 0.299792458 / ghz * slant * d1 * d2 / length**2 - max(abs(u * y - v * x) - slack, 0) ** 2
            if room >= 0:
                floor = start + rise * d1 / length - d1 * d2 / (2 * 6371000 * 4 / 3) - math.sqrt(room) * slant / length
                extra = max(extra, top - floor)
    return extra


# A cell counts if any part of it is under the zone, and its corners are 0.71 m from its centre.
masts = [mast(rng.randrange(3200, 5000), rng.randrange(3200, 5000), rng.randrange(10, 50)) for _ in range(60)]
pairs = [(i, i + 1, rng.choice([2.4, 6, 24])) for i in range(0, 60, 2)]
extras = run(masts, pairs)
assert 5 <= extras.count(0) <= 25, extras
for (i, j, ghz), extra in zip(pairs, extras):
    least, most = (textbook_extra(masts[i], masts[j], ghz, slack) for slack in (0, 0.73))
    assert least - 0.01 <= extra <= most + 0.06, (masts[i], masts[j], ghz, least, extra, most)

# Every pair among 40 masts in a 20 km square.
masts = [mast(rng.randrange(20000), rng.randrange(20000), rng.randrange(20, 90)) for _ in range(40)]
run(masts, [(i, j, 11) for i in range(40) for j in range(i)])

# At 500 km, the earth's bulge alone is 3,679 m and this zone's radius is 1,118 m.
[extra] = run([(-200000, -400000, 0, 0), (100000, 0, 0, 0)], [(0, 1, 0.03)])
assert 3679 + 1118 < extra < 3679 + 1118 + 162, extra
