// Surveys all the links together, in rounds. In each, every search goes as far as it can, and then
// the tiles that they need are fetched as one batch. So two links never race for the same tile.
part proofs/survey

import ./atlas { Atlas, Spot, ask, extremes_are_allowed, was_asked_for }
import ./grid { Cell }
import ./search { Column, Finding, Precision, Search, Verdict, leaves_doubt, stays_within }
import ./tiles { Tile, TileId }
import ./zone { Zone }

// Each finding is true of whatever could be at any cell, given the tiles that were fetched. So no
// tile that was skipped, and no data that's missing, could show it to be wrong.
pub spec fn are_right(
  findings: [Finding],
  zones: [Zone],
  precision: Precision,
  atlas: Atlas,
) -> Bool {
  findings.size == zones.size and every at, finding in findings {
    (every spot: Spot {
      if atlas.allows(spot) { finding.is_true_of(zones[at], spot) }
    }) and if finding.gap is none { finding.is_complete(precision) }
  }
}

// The verdict of checking every cell against its most detailed tiles, and skipping none.
pub spec fn verdict_from(all: Atlas, zone: Zone) -> Verdict {
  if any cell: Cell { not stays_within(zone, all.lowest(cell), 0) } { return :blocked }
  if every cell: Cell { stays_within(zone, all.highest(cell), 0) } { :clear } else { :unknown }
}

// Fetching the rest of the tiles would add nothing to any finding, unless they contradict these.
pub spec fn miss_nothing(
  findings: [Finding],
  zones: [Zone],
  precision: Precision,
  atlas: Atlas,
) -> Bool {
  findings.size == zones.size and every at, finding in findings {
    every column: Column {
      if column.all.extends(atlas) {
        finding.misses_nothing_at(column.all, zones[at], precision, column.cell)
      }
    }
  }
}

// However the larger tiles that aren't here yet turned out, this link would need a closer look.
pub spec fn needs(zone: Zone, id: TileId, atlas: Atlas) -> Bool {
  id.is_valid() and every column: Column {
    if column.all.extends(atlas) and id.square.has(column.cell) {
      leaves_doubt(column.all, zone, id, column.cell)
    }
  }
}

// Returns a finding for each zone, in order. `fetch` returns a tile for each id, in order.
pub fn survey(
  zones: [Zone],
  precision: Precision,
  edit atlas: Atlas,
  fetch: fn([TileId]) -> List<Tile>,
) -> List<Finding> {
  claim are_right(result, zones, precision, atlas)
  claim miss_nothing(result, zones, precision, atlas)

  // Tiles that contradict each other would allow no spot, and make the other claims empty.
  claim atlas.is_consistent()
  claim every cell: Cell {
    atlas.allows(atlas.lowest(cell)) and atlas.allows(atlas.highest(cell))
  } by {
    extremes_are_allowed(atlas, cell)
  }

  // Skipping tiles gives the same verdict as reading them all, and that includes "unknown".
  claim every all: Atlas {
    if all.extends(atlas) {
      every at, finding in result { finding.verdict() == verdict_from(all, zones[at]) }
    }
  } by {
    verdicts_agree(result, zones, precision, atlas, all)
  }

  // Nobody is sent after data that came, or that couldn't matter.
  claim every finding in result {
    if finding.verdict() is :unknown { finding.gap is not none }
  }

  claim every at, finding in result {
    if finding.gap is some(gap) {
      gap.is_in(atlas) and not stays_within(zones[at], atlas.highest(gap.cell), 0)
    }
  } by {
    if finding.gap is some(gap) { prove Column.of(atlas, gap.cell).all.extends(atlas) }
  }

  // A tile is fetched only where the larger ones leave some link in doubt.
  claim before Atlas.load(held, wanted, _) {
    every id in wanted {
      any zone in zones { needs(zone, id, held) }
    }
  }

  // Nobody builds a link that's obstructed, or gives up on one that isn't.
  claim every at, finding in result {
    every spot: Spot {
      if atlas.allows(spot) and finding.verdict() is :clear { stays_within(zones[at], spot, 0) }
    }
  }

  claim every at, finding in result {
    if finding.verdict() is :blocked {
      finding.worst is some(worst) and every spot: Spot {
        if atlas.allows(spot) and spot.cell == worst.cell { not stays_within(zones[at], spot, 0) }
      }
    }
  }

  loop {
    invariant atlas.has_all_asked_for()

    findings = search_all(zones, precision, edit atlas, fetch)

    // Any link may have been cleared by a tile that another link showed to be wrong. Starting again
    // fetches only what was skipped on that tile's word.
    if not atlas.discard_contradicted() { return findings }
  }
}

fn search_all(
  zones: [Zone],
  precision: Precision,
  edit atlas: Atlas,
  fetch: fn([TileId]) -> List<Tile>,
) -> List<Finding> {
  claim are_right(result, zones, precision, atlas)
  claim miss_nothing(result, zones, precision, atlas)

  claim before Atlas.load(held, wanted, _) {
    every id in wanted {
      any zone in zones { needs(zone, id, held) }
    }
  }

  claim atlas.has_all_asked_for() and every id, _ in (old atlas).tiles { atlas.tiles.has(id) }
  claim before ask(ids, _) {
    every id in ids {
      ids.count_of(id) == 1 and not was_asked_for(id) and not (old atlas).tiles.has(id)
    }
  }

  var searches = zones.map(zone => Search(zone, precision))
  loop {
    invariant are_on_track(searches, zones, precision, atlas)
    invariant are_following(searches, atlas)
    invariant atlas.has_all_asked_for() and every id, _ in (old atlas).tiles { atlas.tiles.has(id) }

    wanted = advance_all(edit searches, atlas)
    if wanted.is_empty() { return searches.map(search => search.finding()) }
    atlas.load(wanted, fetch)
  }
}

// Takes each search as far as it can go, and returns the tiles to fetch next. If there are none,
// every search is over.
fn advance_all(edit searches: [Search], atlas: Atlas) -> List<TileId> {
  proved require are_following(searches, atlas)
  claim are_following(searches, atlas)
  claim every at, search in searches {
    earlier = (old searches)[at]
    search.zone == earlier.zone and search.precision == earlier.precision and every spot: Spot {
      if atlas.allows(spot) and earlier.accounts_for(spot) { search.accounts_for(spot) }
    }
  }

  claim every id in result {
    id.is_valid() and any search in searches { needs(search.zone, id, atlas) }
  }

  var wanted = List<TileId>()
  for edit search in searches { wanted.append(search.advance(atlas)) }

  prove every id in wanted {
    id.is_valid() and any search in searches { needs(search.zone, id, atlas) }
  }

  atlas.next_batch(wanted)
}
