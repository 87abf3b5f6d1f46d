// Surveys all the links together, in rounds. In each, every search goes as far as it can, and then
// the tiles that they need are fetched as one batch. So two links never race for the same tile.
import ./atlas { Atlas }
import ./search { Finding, Precision, Search }
import ./tiles { Tile, TileId }
import ./zone { Zone }

// Returns a finding for each zone, in order. `fetch` returns a tile for each id, in order.
pub fn survey(
  zones: [Zone],
  precision: Precision,
  edit atlas: Atlas,
  fetch: fn([TileId]) -> List<Tile>,
) -> List<Finding> {
  loop {
    findings = search_all(zones, precision, edit atlas, fetch)

    // Any link may have been cleared by a tile that another link showed to be wrong. Starting again
    // fetches only what was skipped on that tile's word.
    if not atlas.discard_contradicted() { return findings }
  }
}

fn search_all(
  zones: [Zone],
  precision: Precision,
  edit atlas: Atlas,
  fetch: fn([TileId]) -> List<Tile>,
) -> List<Finding> {
  var searches = zones.map(zone => Search(zone, precision))
  loop {
    var wanted = List<TileId>()
    for edit search in searches { wanted.append(search.advance(atlas)) }
    if wanted.is_empty() { return searches.map(search => search.finding()) }
    atlas.load(wanted, fetch)
  }
}
