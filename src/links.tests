const header = "name,east,north,ground,height\n"
const two_masts = header + "Hill,1000.004,-2000,120.5,30\nTown,4000,2000,10,25\n"

fn problem_with(masts: Str, pairs: Str) -> Text {
  _ = read_pairs(pairs, read_masts(masts), Criteria {}) catch e { return e.problem }
  "none"
}

test "an antenna is at its mast's height above the ground" {
  expect read_masts(two_masts).get("Hill")
    == Antenna { east: 100_000, north: -200_000, altitude: 15_050 }
}

test "a mast is read to the nearest centimetre" {
  expect read_masts(header + "A,0.006,-0.004,0.003,0.003\n").get("A")
    == Antenna { east: 1, north: 0, altitude: 1 }
}

test "columns may be in any order, among others" {
  pairs = "GHz,note, To,from\r\n5.8,maybe, Town ,Hill\r\n"
  [link] = read_pairs(pairs, read_masts(two_masts), Criteria {}) else panic("there's one pair")
  expect link.from == "Hill" and link.to == "Town" and link.frequency == 5.8
  expect link.zone.length == 500_000
}

test "the limits themselves are accepted" {
  masts = header + "a,60000000,-60000000,9000,2000\nb,59500000,-60000000,-500,0\n"
  expect problem_with(masts, "from,to,ghz\na,b,0.03\nb,a,300\n") == "none"
}

// The lowest land is the shore of the Dead Sea, at about -440 m, and Everest is 8,849 m high.
type OnEarth = Int where -450 <= it <= 8850
type Underground = Int where -40_000 <= it <= -550

test "a mast may stand on any land, and not far below it" (real: OnEarth, mark: Underground) {
  expect problem_with("{header}A,0,0,{real},30\n", "from,to,ghz\n") == "none"
  expect problem_with("{header}A,0,0,{mark},30\n", "from,to,ghz\n").starts_with("ground: ")
}

test "a mistake in a mast is reported with its line" {
  (row, problem) = each(
    ("Hill,1,1,1,1", "there's already a mast named Hill"),
    (" ,1,1,1,1", "name: can't be blank"),
    ("Far,1e9,1,1,1", "east: must be within 60,000 km of 0"),
    ("Deep,1,1,-9999,1", "ground: must be from -500 to 9000"),
    ("Low,1,1,1,-1", "height: must be from 0 to 2000"),
    ("Odd,NaN,1,1,1", "east: must be within 60,000 km of 0"),
    ("Short,1,1", "a row has a different number of cells than the header"),
  )
  expect problem_with(two_masts + row, "from,to,ghz\n") == "{problem}, on line 4"
}

test "a mistake in a pair is reported with its line" {
  (row, problem) = each(
    ("Hill,Port,6", "there's no mast named Port"),
    ("Port,Hill,6", "there's no mast named Port"),
    ("Hill,Hill,6", "the masts are less than 1 m apart"),
    ("Hill,Far,6", "the masts are more than 500 km apart"),
    ("Hill,Town,5800", "ghz: must be from 0.03 to 300"),
  )
  masts = two_masts + "Far,600000,0,0,9\n"
  expect problem_with(masts, "from,to,ghz\nHill,Town,6\n{row}\n") == "{problem}, on line 3"
}

test "a file that lacks a column is refused, even if it has no rows" {
  expect problem_with(two_masts, each("", "Hill,Town,6\n", "to,ghz\nHill,6\n"))
    == "there's no column named from"
}

test "no text makes the readers panic" (masts: Text, pairs: Text) {
  _ = problem_with(header + masts, "from,to,ghz\n" + pairs)
}
