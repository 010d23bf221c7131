// Finds the files that a survey's drives.csv lists, and refuses the mistakes that only the disk
// shows. It's a part of main, since no other module may use files.
part of main

import file_details
import ./drive_list { leaves_folder }

fn name_in(folder: NamedFile, path: Str) -> Text { "{folder.name.trim_suffix("/")}/{path}" }

// Finds the file that a line of drives.csv names.
fn find_file(folder: NamedFile, path: Str, line: Int) -> NamedFile {
  name = name_in(folder, path)
  found = file_details.resolve_inside(folder.path, path, :follow) catch e {
    // A link that leads outside is denied, but so is a subfolder that the user may not enter.
    if e.reason is :denied and passes_a_link(folder.path, path) { fail leaves_folder(line, path) }
    fail Failure.cannot_start(io.Error { ..e, path: name }.unquoted())
  }

  NamedFile { path: found, name }
}

fn passes_a_link(folder: Path, path: Str) -> Bool {
  names = path.split('/').list()
  for count in 1..=names.size {
    step = names[..count].join("/")
    stat = io.stat_no_follow(file_details.resolve_inside(folder, step, :keep_link)) catch _ { none }
    if stat?.kind == :link { return true }
  }

  false
}

// Finds each drive's files, and refuses a sheet that's listed twice.
fn find_drives(folder: NamedFile, list: DriveList) -> List<DriveFiles> {
  var drives = List<DriveFiles>(), line_by_sheet = Map<(Int, Int), Int>()
  for listed in list.drives {
    files = DriveFiles {
      route: find_file(folder, listed.route, listed.line),
      first: find_file(folder, listed.first, listed.line),
      second: find_file(folder, listed.second, listed.line),
    }

    for sheet in [files.first, files.second] {
      found = io.stat(sheet.path) catch e { fail Failure.cannot_start("{e.unquoted()}") }
      stat = found else continue  // A missing sheet is refused when it's read.
      if line_by_sheet.get((stat.device, stat.inode)) is some(earlier) {
        fail BadInput {
          line: listed.line,
          message: "{sheet.name} is already listed on line {earlier}",
        }
      }

      line_by_sheet[(stat.device, stat.inode)] = listed.line
    }

    drives.push(files)
  }

  drives
}
