// A file with one wrong byte, or one that's cut short.
import server/scenarios { CommandResult, read_file_bytes, write_file }
import ../main { count, run_survey, with_sample_drive, with_survey }

// Replaces one of the file's bytes, or else cuts the file short there.
fn damage(name: Str, at: u16, byte: u8?) {
  var bytes = read_file_bytes(name) else panic("the file was written")
  index = Int(at) % bytes.size
  if byte is some(new_byte) { bytes[index] = new_byte } else { bytes.truncate(index) }
  write_file(name, bytes)
}

fn expect_count_or_refusal(result: CommandResult) {
  expect result.exit_code is 0 | 1 | 2
  expect result.stdout.is_empty() == (result.exit_code != 0)
}

test "a damaged file is counted or refused" (is_route: Bool, at: u16, byte: u8?) with scenarios {
  with_sample_drive(() => {
    damage(if is_route { "route.csv" } else { "ann.csv" }, at, byte)
    expect_count_or_refusal(count())
  })
}

test "a damaged list of drives is counted or refused" (at: u16, byte: u8?) with scenarios {
  with_survey(() => {
    damage("counts/drives.csv", at, byte)
    expect_count_or_refusal(run_survey())
  })
}
