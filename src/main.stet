// gamecount ROUTE FIRST SECOND
//
// The command line and the files. The other modules only compute.
import cli
import io
import printf
import system
import ./detection { Edges }
import ./doubt { doubt_about }
import ./estimate { Estimate, MinOverlap }
import ./listing
import ./map
import ./matches { Tolerances }
import ./pairing
import ./report { Names }
import ./route { Odometer, Route }
import ./rows { BadInput }
import ./sightings { BearingOrigin, Metres, read_sightings }

// Combines two rangers' sightings along one route, and estimates the herds that both missed.
// ROUTE is a CSV file with the columns odometer_km, latitude and longitude. FIRST and SECOND are
// the rangers' sheets, with the columns odometer_km, species, size, distance_m and bearing.
data Options {
  route: cli.File,
  first: cli.File,
  second: cli.File,
  herds: cli.File?,  // save the combined herds as CSV
  map: cli.File?,  // save the route map as SVG
  bearings_from: BearingOrigin = :north,  // what a bearing of 0 points at
  tolerance: Metres = 100,  // how far apart two nearby sightings of one herd may be placed
  max_lag: Odometer = 1000,  // how much further on the other ranger may see the same herd
  bands: Edges = Edges.standard(),  // the distances at which one band ends and the next begins
  min_overlap: MinOverlap = 7,  // how many herds both must see in a band for an estimate
}

Options is cli.Cli {
  route as "ROUTE",
  first as "FIRST",
  second as "SECOND",
  herds as "--herds FILE",
  map as "--map FILE",
  bearings_from as "--bearings-from",
  tolerance as "--tolerance METRES",
  max_lag as "--max-lag METRES",
  bands as "--bands EDGES",
  min_overlap as "--min-overlap HERDS"
}

// Only `save` changes a file, and only `run` calls it.
claim never uses files except [files.read, save]
claim never uses save except [run]

// Each case holds the message for the user.
type Failure = bad_input(Text) | cannot_start(Text) | write_failed(Text)

// A file, and what to call it in a message.
data NamedFile { path: Path, name: Text }

fn named(file: cli.File) -> NamedFile { NamedFile { path: file.path(), name: file.text() } }

fn bad_input(file: NamedFile, mistake: BadInput) -> Failure {
  place = if mistake.line is some(line) { ":{line}" } else { "" }
  :bad_input("{file.name}{place}: {mistake.message}")
}

fn read_input<T: Owned>(file: NamedFile, parse: fn(Str) -> T fails BadInput) -> T {
  text = io.read_text(file.path) catch e { fail Failure.cannot_start("{e.unquoted()}") }
  parse(text) catch e { fail bad_input(file, e) }
}

fn is_any_of(file: cli.File, others: [Path]) -> Bool {
  claim if succeeds and not result {
    every other in others { io.is_same_file(file.path(), other) returned false }
  }

  others.any(other => io.is_same_file(file.path(), other)) catch e {
    fail Failure.cannot_start("{e.unquoted()}")
  }
}

// Refuses an output that is one of the files in use.
fn save(output: cli.File, in_use: [Path], text: Str) {
  claim before io.save_or_print(path, _) {
    path == output.path() and is_any_of(output, in_use) returned false
  }

  claim never uses files except [files.read, io.save_or_print]

  if is_any_of(output, in_use) {
    fail Failure.cannot_start("{output.text()} is already used by this count")
  }

  io.save_or_print(output.path(), add => add(text)) catch e {
    fail Failure.write_failed("{e.unquoted()}")
  }
}

// Rangers are named after their files, with the folders too if that's all that tells them apart.
fn names_of(first: Str, second: Str) -> Names {
  are_alike = stem(first) == stem(second)
  Names {
    first: printf.replace_control_chars(if are_alike { first } else { stem(first) }),
    second: printf.replace_control_chars(if are_alike { second } else { stem(second) }),
  }
}

fn stem(path: Str) -> Str { (path.cut_last('/').1 else path).trim_suffix(".csv") }

fn run(options: Options) {
  claim before save(_, in_use, _) {
    in_use.has(options.route.path())
      and in_use.has(options.first.path())
      and in_use.has(options.second.path())
  }

  route = read_input(named(options.route), text => Route.read(text))
  first =
    read_input(named(options.first), text => read_sightings(text, route, options.bearings_from))
  second =
    read_input(named(options.second), text => read_sightings(text, route, options.bearings_from))
  if is_any_of(options.first, [options.second.path()]) {
    fail Failure.cannot_start("the two sheets are the same file")
  }

  tolerances = Tolerances { position: options.tolerance, lag: options.max_lag }
  combined = pairing.combine(first, second, tolerances)
  names = names_of(options.first.text(), options.second.text())
  var in_use: List<Path> = [options.route.path(), options.first.path(), options.second.path()]
  if options.herds is some(file) {
    save(file, in_use, listing.herds_csv(combined.herds))
    in_use.push(file.path())
  }

  if options.map is some(file) {
    save(file, in_use, map.route_map(route, combined.herds, names))
  }

  bands = options.bands.bands()
  estimate = Estimate(combined.herds, bands, options.min_overlap)
  sections = [
    report.heading(route, options.bearings_from),
    report.seen_section(combined, names),
    report.detection_section(combined.herds, bands, names),
    report.estimate_section(estimate, doubt_about(estimate, combined.herds, tolerances)),
  ]
  io.with_stdout(add => add(sections.join("\n"))) catch e {
    fail Failure.write_failed("the output is incomplete: {e.text()}")
  }
}

// Prints the message on standard error, with any control characters escaped, and returns the code.
fn report_error(exit_code: u8, message: Str) -> u8 {
  io.report(exit_code, "gamecount: {system.unquoted_line(message)}")
}

fn main() -> u8 {
  options = cli.read<Options>("gamecount") catch e { return cli.report(e) }
  run(options) catch failure {
    return match failure {
      :bad_input(message) => report_error(1, message)
      :cannot_start(message) => report_error(2, message)
      :write_failed(message) => report_error(3, message)
    }
  }

  0
}
