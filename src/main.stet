// gamecount ROUTE FIRST SECOND
// gamecount --survey FOLDER
//
// The command line and the files. The other modules only compute.
part survey_files

import cli
import io
import system
import ./count { Count }
import ./detection { Edges }
import ./drive_list { DriveList }
import ./estimate { MinOverlap }
import ./listing
import ./map
import ./marks { check_marks, has_sound_marks }
import ./matches { Tolerances, default_lag, default_tolerance }
import ./names { Names }
import ./pairing
import ./report { Settings, report_text }
import ./route { Odometer, Route }
import ./rows { BadInput }
import ./sightings { BearingOrigin, Metres, read_sightings }
import ./survey { Drive, Survey }

// Combines two rangers' sightings along one route, and estimates the herds that both missed.
// ROUTE is a CSV file with the columns odometer_km, latitude and longitude. FIRST and SECOND are
// the rangers' sheets, with the columns odometer_km, species, size, distance_m and bearing.
// Give either those three files, or --survey.
data Options {
  route: cli.File?,
  first: cli.File?,
  second: cli.File?,
  survey: cli.File?,  // count the drives in FOLDER/drives.csv together, and give densities
  herds: cli.File?,  // save the combined herds as CSV
  map: cli.File?,  // save the route map as SVG
  bearings_from: BearingOrigin = :north,  // what a bearing of 0 points at
  // how far apart two nearby sightings of one herd may be placed
  tolerance: Metres = default_tolerance,
  max_lag: Odometer = default_lag,  // how much further on the other ranger may see the same herd
  bands: Edges = Edges.standard(),  // the distances at which one band ends and the next begins
  min_overlap: MinOverlap = 7,      // how many herds both must see in a band for an estimate
}

Options is cli.Cli {
  route as "ROUTE",
  first as "FIRST",
  second as "SECOND",
  survey as "--survey FOLDER",
  herds as "--herds FILE",
  map as "--map FILE",
  bearings_from as "--bearings-from",
  tolerance as "--tolerance METRES",
  max_lag as "--max-lag METRES",
  bands as "--bands EDGES",
  min_overlap as "--min-overlap HERDS"
}

fn Options.tolerances(self) -> Tolerances { Tolerances { position: @tolerance, lag: @max_lag } }

// Only `save` changes a file, and only the two kinds of count call it.
claim never uses files except [files.read, save]
claim never uses save except [count_drive, count_survey]

// Each case holds the message for the user.
type Failure = bad_input(Text) | cannot_start(Text) | write_failed(Text)

// A file, and what to call it in a message.
data NamedFile { path: Path, name: Text }

fn named(file: cli.File) -> NamedFile { NamedFile { path: file.path(), name: file.text() } }

fn bad_input(file: NamedFile, mistake: BadInput) -> Failure {
  place = if mistake.line is some(line) { ":{line}" } else { "" }
  :bad_input("{file.name}{place}: {mistake.message}")
}

fn read_input<T: Owned>(file: NamedFile, parse: fn(Str) -> T fails BadInput) -> T {
  text = io.read_text(file.path) catch e { fail Failure.cannot_start("{e.unquoted()}") }
  parse(text) catch e { fail bad_input(file, e) }
}

fn is_any_of(file: Path, others: [Path]) -> Bool {
  claim if succeeds and not result {
    every other in others { io.is_same_file(file, other) returned false }
  }

  others.any(other => io.is_same_file(file, other)) catch e {
    fail Failure.cannot_start("{e.unquoted()}")
  }
}

// Refuses an output that is one of the files in use.
fn save(output: cli.File, in_use: [Path], text: Str) {
  claim before io.save_or_print(path, _) {
    path == output.path() and is_any_of(path, in_use) returned false
  }

  claim never uses files except [files.read, io.save_or_print]

  if is_any_of(output.path(), in_use) {
    fail Failure.cannot_start("{output.text()} is already used by this count")
  }

  io.save_or_print(output.path(), add => add(text)) catch e {
    fail Failure.write_failed("{e.unquoted()}")
  }
}

data DriveFiles { route: NamedFile, first: NamedFile, second: NamedFile }

fn DriveFiles.paths(self) -> List<Path> { [@route.path, @first.path, @second.path] }

fn read_drive(files: DriveFiles, options: Options) -> Drive {
  claim if succeeds {
    has_sound_marks(result.first, result.second, options.max_lag)
  }

  route = read_input(files.route, text => Route.read(text))
  first = read_input(files.first, text => read_sightings(text, route, options.bearings_from))
  second = read_input(files.second, text => read_sightings(text, route, options.bearings_from))
  check_marks(first, second, options.max_lag) catch e {
    fail bad_input(if e.ranger == :first { files.first } else { files.second }, e.mistake)
  }

  Drive { route, first, second }
}

fn print_report(counted: Count, names: Names, options: Options) {
  settings = Settings {
    origin: options.bearings_from,
    tolerances: options.tolerances(),
    edges: options.bands,
    min_overlap: options.min_overlap,
  }

  io.with_stdout(add => add(report_text(counted, names, settings))) catch e {
    fail Failure.write_failed("the output is incomplete: {e.text()}")
  }
}

fn count_drive(files: DriveFiles, options: Options) {
  claim before save(_, in_use, _) {
    in_use.has(files.route.path) and in_use.has(files.first.path) and in_use.has(files.second.path)
  }

  Drive { route, first, second } = read_drive(files, options)
  if is_any_of(files.first.path, [files.second.path]) {
    fail Failure.cannot_start("the two sheets are the same file")
  }

  counted = Count.drive(route, [pairing.combine(first, second, options.tolerances())])
  names = Names.of_files(files.first.name, files.second.name)
  var in_use = files.paths()
  if options.herds is some(file) {
    save(file, in_use, listing.herds_csv(counted))
    in_use.push(file.path())
  }

  if options.map is some(file) {
    save(file, in_use, map.route_map(route, counted.herds(), names))
  }

  print_report(counted, names, options)
}

fn count_survey(folder: NamedFile, options: Options) {
  claim before save(_, protected, _) {
    every read_input(file, _) returned _ { protected.has(file.path) }
  }

  path = folder.path.inside("drives.csv") else panic("an argument is never an empty path")
  list_file = NamedFile { path, name: name_in(folder, "drives.csv") }
  list = read_input(list_file, text => DriveList.read(text))
  listed = find_drives(folder, list) catch BadInput(e) { fail bad_input(list_file, e) }
  var drives = List<Drive>(), in_use: List<Path> = [list_file.path]
  for files in listed {
    in_use += files.paths()
    drives.push(read_drive(files, options))
  }

  counted = Count.survey(Survey(drives, options.tolerances()))
  if options.herds is some(file) { save(file, in_use, listing.herds_csv(counted)) }
  print_report(counted, list.names, options)
}

fn wrong_command(message: Str) -> Failure { :cannot_start("{message} (see --help)") }

// cli takes each of the three files to be optional, so its own message would mislead.
fn wrong_file_count(too: Str) -> Failure {
  wrong_command("too {too} arguments for ROUTE FIRST SECOND: expected 3")
}

fn run(options: Options) {
  if options.survey is some(folder) {
    if options.route is not none { fail wrong_command("--survey replaces ROUTE FIRST SECOND") }
    if options.map is not none { fail wrong_command("--survey can't be used with --map") }
    count_survey(named(folder), options)
  } else if (options.route, options.first, options.second)
      is (some(route), some(first), some(second)) {
    count_drive(
      DriveFiles { route: named(route), first: named(first), second: named(second) },
      options,
    )
  } else {
    fail wrong_file_count("few")
  }
}

// Prints the message on standard error, with any control characters escaped, and returns the code.
fn report_error(exit_code: u8, message: Str) -> u8 {
  io.report(exit_code, "gamecount: {system.unquoted_line(message)}")
}

fn report_failure(failure: Failure) -> u8 {
  match failure {
    :bad_input(message) => report_error(1, message)
    :cannot_start(message) => report_error(2, message)
    :write_failed(message) => report_error(3, message)
  }
}

fn main() -> u8 {
  options = cli.read<Options>("gamecount") catch e {
    return if e.reason is :too_many {
      report_failure(wrong_file_count("many"))
    } else {
      cli.report(e)
    }
  }

  run(options) catch failure { return report_failure(failure) }
  0
}
