"""Serves tiles of a made-up country, at /terrain and /buildings.

    python3 demo/tile_server.py PORT    # stops by itself after ten minutes
"""
import collections
import functools
import gzip
import http.server
import json
import math
import random
import sys
import threading
import time


# The terrain is the sum of these two, in centimetres, so a large tile's bounds are quick to find.
@functools.cache
def ridges(east):
    return round(8000 + 4000 * math.sin(east / 1900) + 700 * math.sin(east / 170))


@functools.cache
def valleys(north):
    return round(3000 * math.sin(north / 2300) + 500 * math.sin(north / 130))


# A town fills the square from E4096 N4096 to E8192 N8192, with one building on each 32 m plot.
rng = random.Random(1)
PLOTS = {(x, y): rng.choice([600, 900, 900, 1500, 3200]) for x in range(128, 256) for y in range(128, 256)}


def building(east, north):
    return PLOTS.get((east // 32, north // 32), 0) if east % 32 < 20 and north % 32 < 20 else 0


def terrain(east, north):
    return ridges(east) + valleys(north)


def tile(layer, side, west, south):
    """Returns none north of N65536, where no buildings have been surveyed."""
    if layer == "buildings" and south >= 65536:
        return None
    columns, rows = range(west, west + side), range(south, south + side)
    if side == 64:
        height = terrain if layer == "terrain" else building
        return {"heights": [height(east, north) / 100 for north in rows for east in columns]}
    if layer == "terrain":
        a, b = [ridges(east) for east in columns], [valleys(north) for north in rows]
        return {"low": (min(a) + min(b)) / 100, "high": (max(a) + max(b)) / 100}
    return {"low": 0, "high": max(building(east, north) for east in columns[::32] for north in rows[::32]) / 100}


class Handler(http.server.BaseHTTPRequestHandler):
    protocol_version = "HTTP/1.1"
    disable_nagle_algorithm = True

    def do_GET(self):
        with self.server.lock:
            self.server.requests[self.path] += 1
        _, layer, *square = self.path.removesuffix(".json").split("/")
        found = tile(layer, *map(int, square))
        body = json.dumps(found).encode()
        self.send_response(200 if found else 404)
        if layer == "buildings" and "gzip" in self.headers.get("Accept-Encoding", ""):
            body = gzip.compress(body, 1)
            self.send_header("Content-Encoding", "gzip")
        self.send_header("Content-Length", str(len(body)))
        self.end_headers()
        self.wfile.write(body)

    def log_message(self, *_):
        pass


class Server(http.server.ThreadingHTTPServer):
    request_queue_size = 64


def start(port):
    server = Server(("127.0.0.1", port), Handler)
    server.lock, server.requests = threading.Lock(), collections.Counter()
    threading.Thread(target=server.serve_forever, daemon=True).start()
    return server


if __name__ == "__main__":
    start(int(sys.argv[1]))
    time.sleep(600)
