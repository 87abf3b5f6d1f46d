// clearpath MASTS PAIRS
//
// Checks proposed radio links against the terrain and the buildings under them.
import cli
import client
import io
import system
import ./atlas { Atlas }
import ./links { BadInput, Link }
import ./outages { Health, Outages }
import ./report
import ./search { Precision }
import ./servers
import ./survey { survey }
import ./zone { Criteria, KFactor, Percent }

// Says which pairs of masts have a clear radio path, and how much higher the others have to be.
// TERRAIN_URL and BUILDINGS_URL say where the height tiles are.
data Options {
  masts: cli.File,  // CSV with the columns name, east, north, ground and height, in metres
  pairs: cli.File,  // CSV with the columns from, to and ghz
  clearance: Percent = 100,  // how much of the first Fresnel zone's radius has to be empty
  k_factor: KFactor?,  // the earth's effective radius over its real one (default: 4/3)
  rough: Bool,  // stop once a link is known to be blocked, and give a range for the extra height
}

Options is cli.Cli {
  masts as "MASTS", pairs as "PAIRS", clearance as "--clearance PERCENT", k_factor as "--k-factor K"
}

const data_missing: u8 = 1
const bad_input: u8 = 2
const output_lost: u8 = 3

// No tile is asked for twice in a run, however many links cross it and however often they restart.
claim before atlas.ask(ids, _) {
  every id in ids { ids.count_of(id) == 1 and not atlas.was_asked_for(id) }
}

// Nothing else reaches the servers.
claim never uses network except [servers.Servers.fetch_all]

claim before servers.Servers.fetch_all(_, _) inside atlas.ask {
  not servers.Servers.fetch_all called
}

fn read_links(options: Options) -> List<Link> {
  k_factor = options.k_factor else zone.standard_k_factor
  criteria = Criteria { clearance: options.clearance, k_factor }
  masts = read_file(options.masts, text => links.read_masts(text))
  read_file(options.pairs, text => links.read_pairs(text, masts, criteria))
}

fn read_file<T: Owned>(file: cli.File, parse: fn(Str) -> T fails BadInput) -> T {
  text = io.read_text(file.path()) catch e { fail BadInput { problem: "{e.unquoted()}" } }
  parse(text) catch e { fail BadInput { problem: "{file.text()}: {e.problem}" } }
}

fn main() -> u8 {
  // Once the report is out, the exit code says whether any link lacks data.
  claim every survey returned findings {
    result == output_lost
      or result == if findings.all(finding => finding.gap is none) { 0 } else { 1 }
  }

  // A script that sees 0 can rely on every verdict, and without --rough, on every extra height.
  claim every survey(_, precision, _, _) returned findings {
    every finding in findings {
      if result == 0 { finding.is_complete(precision) }
    }
  }

  options = cli.read<Options>("clearpath") catch e { return cli.report(e) }
  sources = servers.from_settings() catch e { return io.report(bad_input, "clearpath: {e}") }
  candidates = read_links(options) catch e {
    return io.report(bad_input, "clearpath: {system.unquoted_line(e.problem)}")
  }

  precision: Precision = if options.rough { :rough } else { :exact }

  // The report says which failed requests mattered, so the client doesn't log them all.
  var atlas = Atlas()
  findings = with Http = client.new_pool(quiet: true), Health = Outages() {
    survey(candidates.map(link => link.zone), precision, edit atlas, ids => sources.fetch_all(ids))
  }

  io.write_stdout(report.text(candidates, findings, atlas)) catch e {
    return io.report(output_lost, "clearpath: the report was lost: {e}")
  }

  io.print_error(report.summary(findings, atlas))
  if findings.any(finding => finding.gap is not none) { data_missing } else { 0 }
}
