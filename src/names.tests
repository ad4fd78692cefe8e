test "case, spacing and how a macron was typed don't make a new name" {
  var names = Spellings.new()
  expect names.of("Hēmi Tane") == "Hēmi Tane"
  expect names.of(each("hēmi  TANE", "He\u{304}mi\u{a0}Tane")) == "Hēmi Tane"
  expect names.of("Hemi Tane") == "Hemi Tane"
}

test "the shape of an apostrophe doesn't make a new name" {
  var names = Spellings.new()
  expect names.of("Ma'afu") == "Ma'afu"
  expect names.of(each("Ma\u{2018}afu", "Ma\u{2019}afu", "Ma\u{2bb}afu", "Ma\u{2bc}afu"))
    == "Ma'afu"
  expect names.of("Maafu") == "Maafu"
}

// The name in each case, by the usual rules and by Turkish ones, with its accents joined or apart.
fn recased(name: Str) -> List<Text> {
  // Otherwise a Greek capital that's two letters would move an accent from one to the other.
  apart = unicode.nfd(name)
  cases = [
    unicode.upper(apart),
    unicode.lower(apart),
    unicode.upper(apart.replace("i", "İ")),
    unicode.lower(apart.replace("I\u{307}", "i").replace("I", "ı")),
  ]

  cases.map(text => unicode.nfc(text)) + cases.map(text => unicode.nfd(text))
}

test "no letter of any alphabet makes a new name by changing its case" {
  var split = List<Text>()
  for code in 0..=0x10ffff {
    char = Char.of(u32(code)) else continue
    if unicode.upper("{char}") == unicode.lower("{char}") { continue }

    // It's tried with no accent, and with one above and one below.
    for name in ["T{char}", "T{char}\u{304}n", "T{char}\u{323}n"] {
      if recased(name).any(other => key(other) != key(name)) { split.push(name) }
    }
  }

  expect split == []
}

// Each is a different letter, and has all the ways to type it.
table Letter    | forms: Str {
  i             | "i I ı İ i\u{307} I\u{307}"
  i_with_macron | "ī Ī i\u{304} ı\u{304} İ\u{304}"
  i_dot_below   | "ị Ị ı\u{323} İ\u{323}"
  l             | "l L"
  z             | "z Z"
  z_with_dot    | "ż Ż z\u{307}"
}

fn spell(letters: [(Letter, u8)]) -> Text {
  letters
    .map(((letter, choice)) => {
      forms = letter.forms.words().list()
      forms[Int(choice) % forms.size]
    })
    .join("")
}

test "names match just if they have the same letters" (start: [(Letter, u8, u8)], a: u8, b: u8) {
  for one in Letter.all {
    for other in Letter.all {
      first = spell(start.map(typed => (typed.0, typed.1)) + [(one, a)])
      second = spell(start.map(typed => (typed.0, typed.2)) + [(other, b)])
      expect (key(first) == key(second)) == (one == other)
    }
  }
}

test "a name that's known already keeps its spelling" {
  var names = Spellings.new(["Ana", "Ben", "ANA", "Ana"])
  expect ["ana", "BEN", "cai", "Cai"].map(name => names.of(name)) == ["Ana", "Ben", "cai", "cai"]
}
