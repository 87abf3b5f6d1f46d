// What holds of the searches between rounds, and how the verdicts follow from the findings' claims.
part of survey

spec fn are_on_track(
  searches: [Search],
  zones: [Zone],
  precision: Precision,
  atlas: Atlas,
) -> Bool {
  searches.size == zones.size and every at, search in searches {
    search.zone == zones[at] and search.precision == precision and every spot: Spot {
      if atlas.allows(spot) { search.accounts_for(spot) }
    }
  }
}

spec fn are_following(searches: [Search], atlas: Atlas) -> Bool {
  every search in searches {
    every column: Column {
      if column.all.extends(atlas) { search.follows(column) }
    }
  }
}

proof fn verdicts_agree(
  findings: [Finding],
  zones: [Zone],
  precision: Precision,
  held: Atlas,
  all: Atlas,
) {
  require are_right(findings, zones, precision, held),
    miss_nothing(findings, zones, precision, held)
  require all.extends(held)
  claim every at, finding in findings { finding.verdict() == verdict_from(all, zones[at]) } by {
    prove every cell: Cell { finding.misses_nothing_at(all, zones[at], precision, cell) } by {
      prove Column.of(all, cell).all.extends(held)
    }

    prove every cell: Cell {
      finding.is_true_of(zones[at], all.lowest(cell))
        and finding.is_true_of(zones[at], all.highest(cell))
    } by {
      extremes_are_allowed(all, cell)
      prove held.allows(all.lowest(cell)) and held.allows(all.highest(cell))
    }

    if finding.worst is some(worst) { prove not stays_within(zones[at], all.lowest(worst.cell), 0) }
    if finding.gap is some(gap) {
      prove finding.misses_nothing_at(all, zones[at], precision, gap.cell)
    }
  }
}
