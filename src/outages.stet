// Decides when to give up on a server. A search goes on below a tile that failed, so without this a
// dead server would be asked for every tile under every link, and each would wait out its retries.
import ./tiles { Layer }

// A server is given up once it has failed this many tiles in a row, over at least this long.
const max_failures = 4
const patience = 1m

pub shared port Health = Outages { is_given_up, note_answer, note_failure }

// A server's failures since its last answer.
data Outage { first: MonotonicTime, last: MonotonicTime, failures: Int }

pub type Outages { by_layer: Map<Layer, Outage> }

pub fn Outages.new() -> Outages { Outages { by_layer: Map() } }

pub fn Outages.is_given_up(self, layer: Layer) -> Bool {
  outage = @by_layer.get(layer) else return false
  outage.failures >= max_failures and outage.last - outage.first >= patience
}

pub fn Outages.note_answer(edit self, layer: Layer) { _ = @by_layer.swap_remove(layer) }

pub fn Outages.note_failure(edit self, layer: Layer, now: MonotonicTime) {
  edit outage = @by_layer.get_or_insert(layer, Outage { first: now, last: now, failures: 0 })
  outage.last = now
  outage.failures += 1
}
