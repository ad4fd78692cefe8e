// Matches the different ways of typing a name. Crews, tickets and headings are names here too.
import unicode

// One spelling for each name, so that "ana" and "Ana" can't pass for two people.
pub type Spellings { by_key: Map<Text, Text> = Map() }

// The `known` names count as seen already.
pub fn Spellings.new(known: [Str] = []) -> Spellings {
  var spellings = Spellings {}
  for name in Set.of(known) { _ = spellings.of(name) }  // The set is just for speed.
  spellings
}

// Returns the first spelling that was seen of this name.
pub fn Spellings.of(edit self, name: Str) -> Text { @by_key.get_or_insert(key(name), name) }

// Two spellings are the same name just if they have the same key.
pub fn key(name: Str) -> Text {
  // Someone who checks the file wouldn't tell names apart by these characters. Case goes first,
  // since that can bring one out, as the apostrophe in ŉ.
  var plain = ""
  for char in unicode.name_key(name).chars {
    if is_like_apostrophe(char) {
      plain.push('\'')
    } else if is_like_hyphen(char) {
      plain.push('-')
    } else if not unicode.is_default_ignorable(char) {
      plain.push_char(char)
    }
  }

  with_one_i(unicode.words(plain).join(" "))
}

const dot_above = '\u{307}'

// Turkish pairs i with İ, and ı with I, so all four count as i. In lower case, İ is an i and a dot.
// The result has its accents apart from their letters.
fn with_one_i(lower_case: Str) -> Text {
  if lower_case.is_ascii() { return lower_case }  // This is just for speed.

  var plain = "", is_on_i = false
  for char in unicode.nfd(lower_case).chars {
    if unicode.category(char) != :nonspacing_mark { is_on_i = char == 'i' or char == 'ı' }
    if char == 'ı' {
      plain.push('i')
    } else if not (is_on_i and char == dot_above) {
      plain.push_char(char)
    }
  }

  plain
}

table is_like_apostrophe(char: Char) -> Bool {
  '\u{2018}' or '\u{2019}' or '\u{201b}'    => true  // curly quotes
  '\u{2bb}'..='\u{2bf}'                     => true  // glottal stops, as in Pacific names
  '\u{a78b}' or '\u{a78c}'                  => true  // the saltillo, another glottal stop
  '`' or '\u{b4}' or '\u{2ca}' or '\u{2cb}' => true  // accents with no letter under them
  '\u{2b9}' or '\u{2032}' or '\u{2035}'     => true  // primes
  '\u{55a}' or '\u{ff07}' or '\u{ff40}'     => true  // Armenian and full-width forms
  else                                      => false
}

// The dashes, and the minus sign.
fn is_like_hyphen(char: Char) -> Bool {
  unicode.category(char) == :dash_punctuation or char == '\u{2212}'
}
