fn common(first: Str, second: Str) -> Text? {
  (try (try Species.read(first)).common_with(try Species.read(second))).text()
}

test "case, spacing and order don't matter" {
  expect Species.read(" Blue  Wildebeest") == Species.read("blue wildebeest")
  expect Species.read("ÉLAND") == Species.read("e\u{301}land")
  expect Species.read("nyala / Kudu/kudu")?.text() == "kudu/nyala"
  expect Species.read("kudu/Unknown")?.text() == "unknown"
}

test "a blank name is refused" { expect Species.read(each("", " ", "kudu/", "/")) is none }

test "a control character is refused" { expect Species.read("kudu\u{1}") is none }

test "a doubt is settled by the surer ranger" {
  expect common("kudu/nyala", "kudu") == "kudu"
  expect common("kudu/nyala", "eland/nyala") == "nyala"
  expect common("unknown", "zebra") == "zebra"
  expect common("unknown", "unknown") == "unknown"
}

test "different species have nothing in common" {
  expect common("kudu", "zebra") is none
  expect common("kudu/nyala", "eland") is none
  expect common("wildebeest", "black wildebeest") is none
}

fn chars_where(is_wanted: fn(Char) -> Bool) -> List<Char> {
  List.filled_by(0x110000, code => u32(code)).filter_map(code => Char.of(code)).filter(is_wanted)
}

test "every kind of space is a space" {
  for space in chars_where(c => c.is_space()) {
    expect Species.read("{space}roan{space}{space}antelope{space}/{space}sable")?.text()
      == "roan antelope/sable"
  }
}

test "a character that can't be seen is refused, or makes no difference" {
  for hidden in chars_where(c => unicode.is_default_ignorable(c)) {
    name = Species.read("{hidden} e{hidden}\u{301}land {hidden} bull{hidden}")
    expect name == if hidden.is_unsafe_to_print() { none } else { Species.read("éland bull") }
    expect Species.read("{hidden}") is none
  }
}
