// What a ranger took a herd for: one species, a choice such as "kudu/nyala", or "unknown".
import unicode
import ./rows { is_letter_or_digit }

// What sets a name's words apart. An apostrophe, a hyphen or a full stop is part of a word.
const word_breaks = ascii_set(`()[]{},;:" `)

// The species that the herd might be, sorted and in lower case. With no names, it might be any.
pub type Species { pub readonly names: List<Text> }
pub Species is Ordered, Equal

// True if the herd might be of the species with this name.
pub spec fn Species.allows(self, name: Text) -> Bool { @names.is_empty() or @names.has(name) }

// True if this leaves open nothing that `other` rules out.
pub spec fn Species.is_within(self, other: Species) -> Bool {
  other.names.is_empty()
    or (not @names.is_empty() and every name in @names { other.names.has(name) })
}

// A name that it allows, for a proof that needs one.
pub spec fn Species.example(self) -> Text {
  claim @allows(result)

  @names.first() else ""
}

// Why a cell isn't a species, and what it must be instead.
pub table BadSpecies | expected: Str {
  unreadable         | "a name, names such as kudu/nyala, or unknown"
  question           | "written with no question mark, as a choice such as kudu/nyala or as unknown"
  only_signs         | "written out, with a letter or digit in each name"
  remark             | "names in full, with no single letter beside a slash"
}

pub fn Species.read(text: Str) -> Species {
  var names = text.split('/').map(plain_name)
  if not names.all(is_readable) { fail BadSpecies.unreadable }
  if text.has('?') { fail BadSpecies.question }
  if not names.all(name => name.chars.any(is_letter_or_digit)) { fail BadSpecies.only_signs }
  if has_letter_beside_slash(names) { fail BadSpecies.remark }

  if names.any(name => name == "unknown") { return Species { names: [] } }
  names.sort()
  names.dedup()
  Species { names }
}

// Evens out a name's case, spacing and apostrophes, and drops the characters that can't be seen.
fn plain_name(typed: Str) -> Text {
  var visible = ""
  for c in typed.replace("’", "'").chars {
    // What's unsafe is kept, so that the name is refused.
    if c.is_unsafe_to_print() or not unicode.is_default_ignorable(c) { visible.push_char(c) }
  }

  unicode.words(unicode.name_key(visible)).join(" ")
}

// False if the name is blank, or has a character that would spoil a terminal or the map.
fn is_readable(name: Text) -> Bool {
  not name.is_empty() and not name.chars.any(c => c.is_unsafe_to_print())
}

// Such a slash is part of a remark, as in "w/ calf" or "m/f", and isn't meant as a choice.
fn has_letter_beside_slash(names: [Text]) -> Bool {
  for at in 1..names.size {
    for word in [words_of(names[at - 1]).last(), words_of(names[at]).first()] {
      if word is some(text) and is_one_of_a_to_z(text) { return true }
    }
  }

  false
}

// Any other single letter is let through, since it may be a whole name, as 象 is.
fn is_one_of_a_to_z(word: Str) -> Bool { word.bytes is ['a'..='z' | 'A'..='Z'] }

fn words_of(name: Str) -> List<Str> { name.split_in(word_breaks).filter(word => word != "") }

// False for a choice, and for "unknown".
pub fn Species.is_certain(self) -> Bool { @names.size == 1 }

pub fn Species.text(self) -> Text {
  if @names.is_empty() { "unknown" } else { @names.join("/") }
}

// What a herd can be if both descriptions are right, or none if they're incompatible.
pub fn Species.common_with(self, other: Species) -> Species? {
  claim if result is some(common) { common.is_within(self) and common.is_within(other) }
  claim if result is some(common) {
    every name: Text {
      common.allows(name) == (@allows(name) and other.allows(name))
    }
  }

  claim if result is none {
    every name: Text { not (@allows(name) and other.allows(name)) }
  }

  if @names.is_empty() { return other }
  if other.names.is_empty() { return self }
  names = @names.filter(name => other.names.has(name))
  if names.is_empty() { none } else { Species { names } }
}
