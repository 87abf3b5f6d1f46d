// These tests run the real main against two fake tile servers, on a simulated network and clock.
import server/scenarios {
  Behavior, CommandResult, FakeResponse, PeerRequest, Peers, checkpoint, peer_address, run_command,
  set_peer, set_peer_behavior, write_file,
}
import ./grid { Cell, Square }
import ./landscape { Block, Landscape }
import ./tiles { Layer, TileId }

with scenarios

// ## The fake servers

// Tiles that begin at `hangs_from` or east of it never come in time.
shared type TileServers { land: Landscape, hangs_from: Int = grid.reach, asked: List<TileId> = [] }

TileServers is Peers {
  fn respond(edit self, request: PeerRequest) -> FakeResponse {
    ["GET", "v1", side, west, south] = request.route else panic("that's not a tile's path")
    scale = range_of_scales.first_where(scale => 1 << scale == number(side)) else panic("bad side")
    square = Square { west: number(west), south: number(south.trim_suffix(".json")), scale }
    expect Cell { east: square.west, north: square.south }.square(scale) == square

    id = TileId { layer: Layer.from_name(request.peer) else panic("there are two"), square }
    @asked.push(id)
    if square.west >= @hangs_from { return FakeResponse { delay_ms: 60_000 } }
    body = tile_json(@land, id) else return FakeResponse { status: 404 }
    FakeResponse { body, delay_ms: 20 + square.west.floor_mod(70) }
  }
}

const range_of_scales = [6, 7, 8, 9, 10, 11, 12, 13, 14]

fn number(text: Str) -> Int { text.to_int() else panic("that's not a number") }

fn tile_json(land: Landscape, id: TileId) -> Text? {
  tile = land.tile(id)
  if id.square.scale > 6 {
    range = try tile.bounds()
    return "\{\"low\": {in_metres(range.low)}, \"high\": {in_metres(range.high)}\}"
  }

  heights = List.filled_by(4096, i => {
    cell = Cell { east: id.square.west + i % 64, north: id.square.south + i / 64 }
    in_metres(tile.range_at(cell)?.low)
  })

  "\{\"heights\": [{heights.join(",")}]\}"
}

fn in_metres(height: i32?) -> Text { "{F64(height else return "null") / 100.0}" }

// A hill lies between A and B, and a tower between A and C. Nobody has surveyed a yard near E.
with Peers = TileServers {
  land: Landscape {
    blocks: [
      Block { layer: :terrain, west: 290, south: 5, width: 20, length: 20, height: 3500 },
      Block { layer: :buildings, west: 9, south: 210, width: 2, length: 1, height: 4000 },
      Block { layer: :buildings, west: -100, south: 9, width: 1, length: 2, height: none },
    ],
  },
}

const masts = """
  name,east,north,ground,height
  A,10,10,0,30
  B,590,10,0,30
  C,10,410,0,30
  D,410,410,0,30
  E,-150,10,0,30
  """

fn with_servers(story: fn()) {
  settings: [Str] = [
    "TERRAIN_URL={peer_address("terrain")}/v1",
    "BUILDINGS_URL={peer_address("buildings")}/v1",
  ]
  scenarios.run(main, autostart: false, settings: settings, files: [("masts.csv", masts)], story)
}

fn check_pairs(pairs: Str, options: Str = "") -> CommandResult {
  write_file("pairs.csv", "from,to,ghz\n{pairs}")
  run_command("masts.csv pairs.csv {options}")
}

// ## Tests

const hill = "A to B (0.58 km, 6 GHz): blocked by terrain at E290 N9, 0.28 km along. Raise both masts by 7.71 m.\n"
const tower = "A to C (0.40 km, 6 GHz): blocked by a building at E9 N210, 0.20 km along. Raise both masts by 12.25 m.\n"
const open = "C to D (0.40 km, 6 GHz): clear.\n"

test "it reports clear links, obstructions and the extra height" {
  with_servers(() => {
    run = check_pairs("A,B,6\nA,C,6\nC,D,6\n")
    expect run.stdout == hill + tower + open
    expect run.exit_code == 0 and run.stderr.starts_with("1 clear, 2 blocked, 0 unknown. Tiles: ")
  })
}

test "the clearance and the k-factor change what's needed" {
  with_servers(() => {
    expect check_pairs("A,B,6\n", "--clearance 60").stdout.ends_with("by 6.63 m.\n")
    expect check_pairs("A,B,6\n", "--k-factor 0.1").stdout.ends_with("by 7.77 m.\n")
  })
}

test "--rough gives a range, which isn't missing data" {
  with_servers(() => {
    write_file("masts.csv", "{masts}\nLow,210,410,-5,0\n")
    Peers.land.blocks.push(Block {
      layer: :terrain,
      west: 200,
      south: 440,
      width: 1,
      length: 1,
      height: 300,
    })

    run = check_pairs("C,Low,6\nC,D,6\n", "--rough")
    expect run.stdout.ends_with(" m.\n{open}") and run.stdout.contains(" to 8.")
    expect run.exit_code == 0 and run.stderr.contains(" 0 fine")
  })
}

test "no tile is asked for twice, though many links want it at once" {
  with_servers(() => {
    run = check_pairs("A,B,6\nB,A,6\nA,B,2.4\nE,B,6\nA,C,6\nE,A,6\n".repeat(5))
    expect run.stdout.lines().size == 30
    expect Peers.asked.size > 30 and Set.of(Peers.asked).size == Peers.asked.size
  })
}

test "a hole in the data leaves its link unknown, and no other" {
  with_servers(() => {
    run = check_pairs("E,A,6\nC,D,6\n")
    expect run.stdout
      == "E to A (0.16 km, 6 GHz): unknown. No buildings data at E-100 N9: tile 64/-128/0 has no height there.\n"
        + open
    expect run.exit_code == 1
  })
}

test "a tile that marks its holes with -999 clears nothing" {
  with_servers(() => {
    body = "\{\"heights\": [{"-999,".repeat(4095)}-999]\}"
    set_peer_behavior("terrain", Behavior { path: "/v1/64/256/0.json", body })
    run = check_pairs("A,B,6\n")
    expect run.stdout.starts_with("A to B (0.58 km, 6 GHz): unknown. No terrain data at ")
    expect run.exit_code == 1
  })
}

test "nothing is clear while a server is broken" {
  with_servers(() => {
    layer = each(Layer.all)
    behavior = each(
      Behavior { response: :down },
      Behavior { response: :stall },
      Behavior { response: :drop },
      Behavior { response: :status(each(204, 302, 403, 404, 500)) },
      Behavior { body: "<html>" },
    )
    set_peer_behavior(layer.name, behavior)
    run = check_pairs("C,D,6\n")
    expect run.stdout.starts_with("C to D (0.40 km, 6 GHz): unknown. No {layer.name} data at ")
    expect run.exit_code == 1
  })
}

test "a hill still blocks a link when the building server is down" {
  with_servers(() => {
    set_peer("buildings", :down)
    run = check_pairs("A,B,6\n")
    expect run.stdout.contains("blocked by terrain")
      and run.stdout.contains("by at least 7.71 m. No buildings")
    expect run.exit_code == 1
  })
}

test "a blocked link whose height is a range for lack of data exits with 1" {
  with_servers(() => {
    ridge = Block { layer: :terrain, west: 450, south: 5, width: 9, length: 9, height: 3000 }
    Peers.land.blocks.push(ridge)
    set_peer_behavior("terrain", Behavior { path: "/v1/64/256/0.json", response: :status(404) })
    ranged = "A to B (0.58 km, 6 GHz): blocked by terrain at E450 N9, 0.44 km along. Raise both masts by 2.32 to 7.71 m. No terrain data at E289 N9: tile 64/256/0 isn't on the server.\n"
    run = check_pairs("C,D,6\nA,B,6\nA,C,6\n")
    expect run.stdout == open + ranged + tower and run.exit_code == 1
  })
}

test "a report that can't be written exits with 3" {
  with_servers(() => {
    write_file("pairs.csv", "from,to,ghz\nC,D,6\n")
    command = scenarios.start_command("masts.csv pairs.csv", has_piped_output: true)
    command.close_output()
    expect command.wait_for_exit(1m) == 3
  })
}

test "a server that never answers is given up within minutes, however long the link" {
  with_servers(() => {
    write_file("masts.csv", "{masts}\nFar,9000,9000,0,30\n")
    set_peer("terrain", :stall)
    start = Clock.now()
    run = check_pairs("D,Far,6\n")
    expect run.stdout.contains(": unknown. No terrain data") and run.exit_code == 1
    expect Clock.now() - start < 3m
  })
}

test "a region that hangs holds up the links elsewhere only once" {
  with_servers(() => {
    write_file("masts.csv", "{masts}\nX,20000,1000,0,30\nY,22000,1000,0,30\n")
    Peers.hangs_from = 16_384
    start = Clock.now()
    run = check_pairs("X,Y,6\nA,B,6\nA,C,6\nC,D,6\n")
    expect run.stdout.starts_with("X to Y (2.00 km, 6 GHz): unknown. No terrain data")
    expect run.stdout.ends_with(hill + tower + open) and run.exit_code == 1
    expect Clock.now() - start < 3m
  })
}

test "a tile that fails is tried three times, and one that came malformed isn't asked for again" {
  with_servers(() => {
    path = "/v1/16384/0/0.json"
    (behavior, tries) =
      each((Behavior { path, response: :status(503) }, 3), (Behavior { path, body: "<html>" }, 1))
    set_peer_behavior("terrain", behavior)
    since = checkpoint()
    expect check_pairs("A,B,6\nA,C,6\nC,D,6\n").stdout == hill + tower + open
    expect since.outgoing_calls("GET {path}").size == tries + 1  // and one for the buildings
  })
}

test "only a failure that may pass is tried again, and a redirect isn't followed" {
  with_servers(() => {
    path = "/v1/16384/0/0.json"
    (status, tries) = each((each(408, 429, 500, 502, 503, 504), 3), (each(302, 403, 404, 501), 1))
    headers: List<(Text, Text)> = [("location", "/v1/16384/16384/0.json")]
    set_peer_behavior("terrain", Behavior { path, response: :status(status), headers })
    since = checkpoint()
    expect check_pairs("A,B,6\n").stdout == hill
    expect since.outgoing_calls("GET {path}").size == tries + 1  // and one for the buildings
    expect since.outgoing_calls("GET /v1/16384/16384/0.json").is_empty()
  })
}

test "sixteen tiles are asked for at once" {
  with_servers(() => {
    // Each of these 40 links is settled by two tiles of its own, so that's five waves of requests.
    var sites = "name,east,north,ground,height\n", pairs = ""
    for at in 1..=40 {
      sites.add("W{at},{at * 16_384 + 100},100,0,30\nE{at},{at * 16_384 + 200},100,0,30\n")
      pairs.add("W{at},E{at},6\n")
    }

    write_file("masts.csv", sites)
    for layer in Layer.all { set_peer_behavior(layer.name, Behavior { delay: 5s }) }
    start = Clock.now()
    expect check_pairs(pairs).exit_code == 0 and Peers.asked.size == 80
    expect 25s <= Clock.now() - start < 30s
  })
}

test "a tile has ten seconds to come" {
  with_servers(() => {
    (delay, verdict) = each((9s, "blocked"), (11s, "unknown"))
    set_peer_behavior("terrain", Behavior { path: "/v1/64/256/0.json", delay })
    expect check_pairs("A,B,6\n").stdout.starts_with("A to B (0.58 km, 6 GHz): {verdict}")
  })
}

test "a stale tile that one link shows up clears no other, and nothing is fetched again" {
  with_servers(() => {
    // It's too low for the tower, and for the zone from A to C to be in doubt.
    stale = Behavior { path: "/v1/16384/0/0.json", body: `{"low": 0, "high": 20}` }
    set_peer_behavior("buildings", stale)
    run = check_pairs("A,C,6\nA,B,6\n")
    expect run.stdout == tower + hill and run.exit_code == 0
    expect run.stderr.ends_with(", 1 of them missing or unusable.\n")
    expect Set.of(Peers.asked).size == Peers.asked.size
  })
}

test "whatever fails, each answer is the right one or admits that data is missing" {
  set_time_limit(120s)
  with_servers(() => {
    write_file("pairs.csv", "from,to,ghz\nA,C,6\nC,D,6\n")
    set_peer(each(Layer.all).name, :flaky(50))
    run = simulate(only: [], () => run_command("masts.csv pairs.csv"))
    [blocked, clear] = run.stdout.lines() else panic("there are two links")
    expect "{blocked}\n" == tower
      or (blocked.contains(" data at ") and not blocked.contains("clear"))
    expect "{clear}\n" == open or clear.contains(": unknown. No ")
    expect run.exit_code == if run.stdout == tower + open { 0 } else { 1 }
  })
}

test "bad input is refused before anything is fetched" {
  with_servers(() => {
    expect check_pairs("A,B,6\nA,Z,6\n") == CommandResult {
      exit_code: 2,
      stderr: "clearpath: pairs.csv: there's no mast named Z, on line 3\n",
    }

    expect run_command("masts.csv nowhere.csv")
      == CommandResult { exit_code: 2, stderr: "clearpath: nowhere.csv: no such file or folder\n" }
    for option in ["--clearance 0", "--clearance 101", "--k-factor 0", "--k-factor nan"] {
      expect check_pairs("A,B,6\n", option).exit_code == 2
    }

    expect Peers.asked.is_empty()
  })
}

test "both servers have to be named" {
  scenarios.run(main, autostart: false, () => {
    expect run_command("TERRAIN_URL={peer_address("terrain")} masts.csv pairs.csv")
      == CommandResult { exit_code: 2, stderr: "clearpath: BUILDINGS_URL isn't set\n" }
  })
}
