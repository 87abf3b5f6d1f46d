// The terrain server and the building server, which speak the same protocol (see README.md).
import error
import settings
import tasks
import web
import ./outages { Health }
import ./tiles { Tile, TileId }

pub type Servers { terrain: web.Client, buildings: web.Client }

const requests_at_once = 16

pub fn from_settings() -> Servers {
  terrain = settings.url("TERRAIN_URL") else fail error.other("TERRAIN_URL isn't set")
  buildings = settings.url("BUILDINGS_URL") else fail error.other("BUILDINGS_URL isn't set")
  Servers { terrain: client_for(terrain), buildings: client_for(buildings) }
}

// A request is repeated only if no tile came: after an error status, a timeout or a broken reply.
fn client_for(url: Url) -> web.Client {
  retry = web.Retry {
    max_attempts: 3,
    statuses: [408, 429, 500, 502, 503, 504],
    first_delay: 500ms,
  }

  web.Client { site: web.site(url), timeout: 10s, retry }
}

// Returns a tile for each id, in order. One that can't be had is returned as missing.
pub fn Servers.fetch_all(self, ids: [TileId]) -> List<Tile> {
  claim result.size == ids.size and every at, tile in result { tile.suits(ids[at]) }

  tasks.map(ids, max_tasks: requests_at_once, id => @fetch(id))
}

fn Servers.fetch(self, id: TileId) -> Tile {
  claim result.suits(id)

  if Health.is_given_up(id.layer) { return :missing(:failed("the server kept failing")) }

  tile = @request(id)
  if tile is :missing(:failed(_)) {
    Health.note_failure(id.layer, Clock.monotonic())
  } else {
    Health.note_answer(id.layer)
  }

  tile
}

fn Servers.request(self, id: TileId) -> Tile {
  server = match id.layer {
    :terrain => @terrain
    :buildings => @buildings
  }

  square = id.square
  sent = server.send("/{square.side()}/{square.west}/{square.south}.json", web.Request {
    decompress: true,
  })

  :response(response) = sent else return :missing(:failed(sent.describe()))
  match response.status {
    200 => tiles.parse(id, response.body)
    404 => :missing(:not_on_server)
    else => :missing(:failed("status {response.status}"))
  }
}
