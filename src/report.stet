// Puts findings into words.
import printf
import ./atlas { Atlas }
import ./grid { Cell }
import ./links { Link }
import ./search { Finding, Gap, Obstruction }
import ./tiles { TileId }

type Hundredths = Decimal(2)

// Returns a line for each link.
pub fn text(links: [Link], findings: [Finding], atlas: Atlas) -> Text {
  var lines = ""
  for at, link in links {
    heading = "{link.from} to {link.to} ({kilometres(link.zone.length)} km, {link.frequency} GHz)"
    lines.add(printf.replace_control_chars("{heading}: {describe(link, findings[at], atlas)}"))
    lines.add("\n")
  }

  lines
}

fn describe(link: Link, finding: Finding, atlas: Atlas) -> Text {
  var sentences = List<Text>()
  if finding.worst is some(worst) {
    sentences.push(
      "blocked by {obstacle(worst)} at {place(worst.cell)}, {kilometres(link.zone.distance_to(worst.cell))} km along."
    )
    sentences.push("Raise both masts by {extra_height(worst, finding.enough)}.")
  } else {
    sentences.push("{finding.verdict().name}.")
  }

  if finding.gap is some(gap) { sentences.push("No {describe_gap(gap, atlas)}.") }
  sentences.join(" ")
}

// A building is to blame only if the ground that it stands on is below the zone.
fn obstacle(worst: Obstruction) -> Str {
  if worst.building >= worst.depth { "a building" } else { "terrain" }
}

fn extra_height(worst: Obstruction, enough: Int?) -> Text {
  most = enough else return "at least {metres(worst.depth)} m"
  if most == worst.depth { "{metres(most)} m" } else { "{metres(worst.depth)} to {metres(most)} m" }
}

fn describe_gap(gap: Gap, atlas: Atlas) -> Text {
  TileId { layer, square } = gap.tile
  tile = atlas.tile(layer, square) else panic("a search reads a tile before it finds a gap there")
  why: Text = match tile {
    :missing(:not_on_server) => "isn't on the server"
    :missing(:failed(failure)) => "couldn't be fetched ({failure})"
    :missing(:malformed(problem)) => "is malformed ({problem})"
    :missing(:contradicted) => "is contradicted by a finer one"
    :coarse(_) | :fine(_) => "has no height there"
  }

  "{layer.name} data at {place(gap.cell)}: tile {square.side()}/{square.west}/{square.south} {why}"
}

pub fn summary(findings: [Finding], atlas: Atlas) -> Text {
  counts = search.Verdict.all.map(verdict => {
    "{findings.count(finding => finding.verdict() == verdict)} {verdict.name}"
  })

  fine = atlas.tiles.count((id, _) => id.square.scale == tiles.fine_scale)
  missing = atlas.tiles.count((_, tile) => tile is :missing(_))
  "{counts.join(", ")}. Tiles: {atlas.tiles.size - fine} coarse, {fine} fine, {missing} of them missing or unusable."
}

fn place(cell: Cell) -> Text { "E{cell.east} N{cell.north}" }

fn metres(centimetres: Int) -> Hundredths { Hundredths.units(centimetres) }

fn kilometres(centimetres: Int) -> Hundredths { Hundredths.units((centimetres + 500) / 1000) }
