// Reads the planner's two CSV files: the masts, and the pairs of them to check.
import csv
import ./zone { Antenna, Criteria, Gigahertz, Zone }

pub data Link { from: Text, to: Text, frequency: Gigahertz, zone: Zone }

pub data BadInput { problem: Text }

type Name = Text where not it.is_blank(), "can't be blank"

// These are in metres, and keep an Antenna within its ranges.
type Position = F64
  where it.abs() <= F64(zone.max_coordinate_metres), "must be within 60,000 km of 0"

type Ground = F64 where -500.0 <= it <= 9000.0, "must be from -500 to 9000"
type Height = F64 where 0.0 <= it <= 2000.0, "must be from 0 to 2000"

data MastRow is csv.Csv {
  name: Name,
  east: Position,
  north: Position,
  ground: Ground,
  height: Height,
}

data PairRow is csv.Csv { from: Name, to: Name, ghz: Gigahertz }

pub fn read_masts(text: Str) -> Map<Text, Antenna> {
  var masts = Map<Text, Antenna>()
  for (line, mast) in read_rows<MastRow>(text) {
    if masts.has(mast.name) {
      fail bad_line(line, "there's already a mast named {mast.name}")
    }

    masts[mast.name] = Antenna {
      east: centimetres(mast.east),
      north: centimetres(mast.north),
      altitude: centimetres(mast.ground + mast.height),
    }
  }

  masts
}

pub fn read_pairs(text: Str, masts: Map<Text, Antenna>, criteria: Criteria) -> List<Link> {
  read_rows<PairRow>(text).map(((line, pair)) => {
    start = masts.get(pair.from) else fail bad_line(line, "there's no mast named {pair.from}")
    end = masts.get(pair.to) else fail bad_line(line, "there's no mast named {pair.to}")
    space = Zone(start, end, pair.ghz, criteria) catch e {
      fail bad_line(line, match e {
        :too_short => "the masts are less than {zone.min_length_metres} m apart"
        :too_long => "the masts are more than {zone.max_length_metres / 1000} km apart"
      })
    }

    Link { from: pair.from, to: pair.to, frequency: pair.ghz, zone: space }
  })
}

// Returns each row with its line number.
fn read_rows<Row: csv.Csv + Owned>(text: Str) -> List<(Int, Row)> {
  var reader = csv.named_reader(text, ',') catch e { fail BadInput { problem: "{e}" } }
  reader.rename_columns(name => name.trim().lower_ascii()) catch e {
    fail BadInput { problem: "{e}" }
  }

  for name in csv.column_names<Row>() {
    if not reader.names.has(name) { fail BadInput { problem: "there's no column named {name}" } }
  }

  var rows = List<(Int, Row)>()
  {
    while reader.next() {
      rows.push((reader.line, reader.decode<Row>(csv.RecordOptions { trim_cells: true })))
    }
  } catch e {
    fail BadInput { problem: "{e}" }
  }

  rows
}

fn bad_line(line: Int, problem: Str) -> BadInput {
  BadInput { problem: "{problem}, on line {line}" }
}

fn centimetres(metres: F64) -> Int {
  (metres * 100.0).round().to_int() else panic("the row's ranges were checked")
}
