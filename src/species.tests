// It's none if the text is refused.
fn species_of(text: Str) -> Species? {
  Species.read(text) catch _ { none }
}

fn common(first: Str, second: Str) -> Text? {
  (try (try species_of(first)).common_with(try species_of(second))).text()
}

test "case, spacing and order don't matter" {
  expect species_of(" Blue  Wildebeest") == species_of("blue wildebeest")
  expect species_of("ÉLAND") == species_of("e\u{301}land")
  expect species_of("nyala / Kudu/kudu")?.text() == "kudu/nyala"
  expect species_of("kudu/Unknown")?.text() == "unknown"
}

test "a blank name is refused" { expect species_of(each("", " ", "kudu/", "/")) is none }

test "a control character is refused" { expect species_of("kudu\u{1}") is none }

test "a doubt is settled by the surer ranger" {
  expect common("kudu/nyala", "kudu") == "kudu"
  expect common("kudu/nyala", "eland/nyala") == "nyala"
  expect common("unknown", "zebra") == "zebra"
  expect common("unknown", "unknown") == "unknown"
}

test "different species have nothing in common" {
  expect common("kudu", "zebra") is none
  expect common("kudu/nyala", "eland") is none
  expect common("wildebeest", "black wildebeest") is none
}

fn chars_where(is_wanted: fn(Char) -> Bool) -> List<Char> {
  List.filled_by(0x110000, code => u32(code)).filter_map(code => Char.of(code)).filter(is_wanted)
}

test "every kind of space is a space" {
  for space in chars_where(c => c.is_space()) {
    expect species_of("{space}roan{space}{space}antelope{space}/{space}sable")?.text()
      == "roan antelope/sable"
  }
}

test "a character that can't be seen is refused, or makes no difference" {
  for hidden in chars_where(c => unicode.is_default_ignorable(c)) {
    name = species_of("{hidden} e{hidden}\u{301}land {hidden} bull{hidden}")
    expect name == if hidden.is_unsafe_to_print() { none } else { species_of("éland bull") }
    expect species_of("{hidden}") is none
  }
}

// What a person might type in a species. A letter stands for a remark, as in "w/" or "(m/f)".
table Word  | typed: Str  | plain: Str | is_letter: Bool {
  kudu      | "Kudu"      | "kudu"     | false
  unknown   | "unknown"   | "unknown"  | false
  short     | "ox"        | "ox"       | false
  owner     | "grant’s"   | "grant's"  | false
  genus     | "T."        | "t."       | false
  number    | "7"         | "7"        | false
  accented  | "É"         | "é"        | false
  chinese   | "象"        | "象"       | false
  lower     | "w"         | "w"        | true
  upper     | "M"         | "m"        | true
  bracketed | "(f"        | "(f"       | true
  hidden    | "n\u{200b}" | "n"        | true
}

type Words = List<Word> where 1 <= it.size <= 3
type Choice = List<Words> where 1 <= it.size <= 3

test "a species is just the names that were typed, unless a slash is beside a letter" (
  choice: Choice,
) {
  (space, slash) = (each(" ", "\u{a0}"), each("/", "/ ", " / ", "\t/\u{a0}"))
  typed = choice.map(words => words.map(word => word.typed).join(space)).join(slash)
  names = Set.of(choice.map(words => words.map(word => word.plain).join(" "))).keys().sorted()
  var has_remark = false
  for at in 1..choice.size {
    if choice[at - 1].last()?.is_letter == true or choice[at][0].is_letter { has_remark = true }
  }

  expect species_of(typed)?.text()
    == if has_remark { none } else if names.has("unknown") { "unknown" } else { names.join("/") }
}

test "no letter beside a slash makes two species one" {
  for letter in chars_where(c => c is 'a'..='z' | 'A'..='Z') {
    for remark in [" {letter}/ calf", " cow/{letter}", " ({letter}/{letter})", ",{letter}/calf"] {
      expect common("kudu{remark}", "eland{remark}") is none
    }
  }
}
