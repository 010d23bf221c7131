// Which species a sheet may have.
import server/scenarios { write_file }
import ../main { count, expect_refusal, north_50_km, refusal, with_drive }
import ../samples { sheet_csv, sheet_header }

test "a remark with a slash doesn't merge a kudu with an eland" with scenarios {
  (ours, theirs) =
    each(("kudu w/ calf", "eland w/ calf"), ("impala m/f", "kudu m/f"), ("n/a", "N/A"))
  first = sheet_csv(["0.5,zebra,6,50,90", "1.0,{ours},2,50,90"])
  second = sheet_csv(["0.5,zebra,6,50,90", "1.0,{theirs},2,50,90"])
  rule = "species must be names in full, with no single letter beside a slash"
  with_drive(north_50_km, first, second, () => {
    expect count() == refusal(1, "ann.csv:3: {rule}, not \"{ours}\"")
    write_file("ben.csv", sheet_header)
    expect_refusal("ann.csv:3: {rule}, not \"{ours}\"")
  })
}

test "a ditto mark or a question mark doesn't make a species of its own" with scenarios {
  no_letter = "written out, with a letter or digit in each name"
  no_question = "written with no question mark, as a choice such as kudu/nyala or as unknown"
  (cell, text, rule) = each(
    (`""""`, `"`, no_letter),
    ("impala/-", "impala/-", no_letter),
    ("?", "?", no_question),
    ("impala?", "impala?", no_question),
  )
  first = sheet_csv(["1.0,impala,3,50,90", "2.0,{cell},5,50,90"])
  second = sheet_csv(["1.0,impala,3,50,90", "2.0,impala,5,50,90"])
  with_drive(north_50_km, first, second, () => {
    expect_refusal("ann.csv:3: species must be {rule}, not \"{text}\"")
  })
}
