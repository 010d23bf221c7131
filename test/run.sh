#!/bin/sh
# Tests the output and exit codes of the built program, $PROGRAM. It runs in an empty folder.
set -e
set -u

# Runs a command, saves what it prints in the files out and err, and checks its exit code.
expect_exit() {
  expected_code=$1
  shift
  code=0
  "$@" > out 2> err || code=$?
  if [ "$code" != "$expected_code" ]; then
    echo "$*: expected exit code $expected_code, but got $code: $(cat err)"
    exit 1
  fi
}

expect_text() {
  grep -qF -- "$2" "$1" || { echo "expected '$2' in $1, but got: $(cat "$1")"; exit 1; }
}

printf 'odometer_km,latitude,longitude\n0,0,0\n10,0.09,0\n' > route.csv
printf 'odometer_km,species,size,distance_m,bearing\n1,kudu,4,100,90\n' > ann.csv
printf 'odometer_km,species,size,distance_m,bearing\n1,kudu,5,110,85\n' > ben.csv
expect_exit 0 "$PROGRAM" route.csv ann.csv ben.csv
expect_text out 'total seen      1        1        5'

expect_exit 1 "$PROGRAM" ann.csv route.csv ben.csv
expect_text err 'ann.csv: no latitude column'

expect_exit 2 "$PROGRAM" route.csv ann.csv missing
expect_text err 'no such file or folder'

# An input is refused as an output under any of its names.
for input in route.csv ann.csv ben.csv; do
  cp "$input" before
  ln -sf "$input" soft
  ln -f "$input" hard
  for name in soft hard "$PWD/$input"; do
    for option in --herds --map; do
      expect_exit 2 "$PROGRAM" route.csv ann.csv ben.csv "$option" "$name"
      expect_text err 'is already used by this count'
      cmp before "$input"
    done
  done
done

mkdir counts
cp route.csv ann.csv ben.csv counts

# Counts a survey of one drive, with this as ben's sheet.
survey_with() {
  printf 'route,ann,ben\nroute.csv,ann.csv,%s\n' "$2" > counts/drives.csv
  expect_exit "$1" "$PROGRAM" --survey counts
}

# A link is followed within a survey's folder, but it can't list a sheet twice or lead outside.
ln -s ben.csv counts/inside
survey_with 0 inside
expect_text out 'total seen      1        1        5'

ln -s ann.csv counts/soft
ln counts/ann.csv counts/hard
for name in soft hard; do
  survey_with 1 "$name"
  expect_text err "counts/drives.csv:2: counts/$name is already listed on line 2"
done

ln -s ../ben.csv counts/outside
ln -s "$PWD" counts/above
for name in outside above/ben.csv "$PWD/ben.csv"; do
  survey_with 1 "$name"
  expect_text err "counts/drives.csv:2: $name leaves the survey's folder"
done

# A survey's files are refused as an output under any of their names too.
survey_with 0 inside
for input in drives.csv route.csv ann.csv ben.csv; do
  cp "counts/$input" before
  ln -sf "counts/$input" soft
  ln -f "counts/$input" hard
  for name in soft hard "$PWD/counts/$input"; do
    expect_exit 2 "$PROGRAM" --survey counts --herds "$name"
    expect_text err 'is already used by this count'
    cmp before "counts/$input"
  done
done

expect_exit 0 "$PROGRAM" --help
expect_text out usage
