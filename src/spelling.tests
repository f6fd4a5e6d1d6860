import ./samples { spoken }
import ./script
import ./takes { Entry, ListedTake, Take }

test "a key ignores case, punctuation and how an accent was typed" {
  expect key("“Don’t!”") == "dont" and key("don't") == "dont"
  expect key("CAFE\u{301}") == key("café") and key("café") != key("cafe")
  expect key("***") == "" and key("&") == "and" and key("42,") == "42"
}

test "a word in brackets is a mark, and one with other punctuation isn't" {
  expect is_mark(
    each("[breath]", " [BREATH].", "[clears", "throat]", "<unk>", "\{cough}", "(sighs),")
  )
  expect not is_mark(each("breath", "“Breath!”", "(see", "below),", "friend(s)", ""))
}

test "text is split at spaces and after dashes" {
  expect split(" A well-known\tman—or...not ") == ["A ", "well-", "known ", "man—", "or...", "not "]
  expect split("") == [] and split("so—") == ["so— "]
  expect split("so....5") == ["so....", "5 "]
}

// Goes through both readers, since a word may be split before its key is taken. The entries are
// taken as they are, since the samples' notation has its own meaning for "+35" and "_C_".
fn entries_pass_for(texts: [Str], written: Str) -> Bool {
  words = texts.map(text => Entry { text, start_ms: 0, end_ms: 200 })
  Take.new(ListedTake { ..spoken("a", ""), words }).words.map(word => heard_key(word.text))
    == script.parse(written).map(word => word.key)
}

// Each word that's said is an entry.
fn passes_for(said: Str, written: Str) -> Bool { entries_pass_for(said.words().list(), written) }

// The spellings on one line are read aloud alike, and those on different lines aren't.
const spellings = """
  35 | 35. | (35 | “35,” | 35— | —35 | ...35 | --35
  3.5 | 3.5. | 3.5)
  3,5
  3:5
  3'5 | 3’5
  3/5
  3 5 | 3...5 | 3--5 | 3—5
  3-5 | 3–5 | (3-5
  $3-$5
  $3 $5
  3%-5%
  3% 5%
  3-.5
  3 .5
  .35 | (.35
  -35 | −35 | –35 | (-35 | —-35
  ~35
  -.35
  +35
  $35 | $35.
  -$35
  £35
  35€
  35%
  35°
  35℃
  35℉
  35′
  35\u{2033}
  №35
  © 35
  #35
  3500 | 3,500
  3.500
  35,00
  3,5000
  35000
  2 + 2
  2 × 2
  2 2
  C | c. | *C* | _C_ | C™ | C® | ~C~ | •C
  C#
  C+
  C++
  No.5 | no5
  and | & | AND
  well-known | well known | Well–known | well/known
  U.S. | US | us
  we'll | We’ll | we‘ll | we`ll | we´ll
  well | 'well' | ‘Well,’
  we're
  were
  she'd | she’d
  shed
  I'd
  id
  it's | its | It’s
  boy's | boys | boys'
  don't | dont
  o'clock | oclock
  resume
  résumé | re\u{301}sume\u{301}
  cooperate | co\u{ad}operate
  """

test "two spellings are the same word only if they're read aloud alike" {
  groups = spellings.lines().map(line => line.split_text(" | ").list())
  var mistakes = List<Text>()
  for heard_line, heard_group in groups {
    for written_line, written_group in groups {
      for heard in heard_group {
        for written in written_group {
          if passes_for(heard, written) != (heard_line == written_line) {
            mistakes.push("{heard} for {written}")
          }
        }
      }
    }
  }

  expect mistakes.join("; ") == ""
}

fn chars_in(categories: [unicode.Category]) -> List<Char> {
  var found = List<Char>()
  for code in 0..0x20000 {
    if Char.of(u32(code)) is some(c) and categories.has(unicode.category(c)) { found.push(c) }
  }

  found
}

test "no silent punctuation counts in an entry, on either side and with any space or none" {
  space = each("", " ", "  ", "\u{a0}", "\u{202f}")
  var counted = ""
  for code in 0..0x20000 {
    c = Char.of(u32(code)) else continue
    if not unicode.is_punctuation_or_symbol(c) or keys("{c}") != [] or is_mark("{c}") { continue }
    texts = ["{c}{space}out", "out{space}{c}", "{c}{space}{c}{space}out{space}{c}{space}{c}"]
    if not texts.all(text => entries_pass_for([text], "out")) { counted.push_char(c) }
  }

  expect counted == if space == "" { "#" } else { "" }  // As in "C#".
}

test "every spelling stays the same word with punctuation spaced off from it" {
  before = each("", "« ", "— ", "- ", ". . . ", "# ")
  after = each("", " »", " —", " ?", " . . .", " #")
  all = spellings.lines().flat_map(line => line.split_text(" | ").list())
  expect all.filter(word => not entries_pass_for(["{before}{word}{after}"], word)) == []
}

test "no mathematical or currency sign can be left unsaid" {
  unsaid = chars_in([:math_symbol, :currency_symbol])
    .filter(c => passes_for("x 5", "x {c} 5") or passes_for("x 5", "x {c}5"))

  // A bar only rules off a table. A lone tilde is an ornament, though "~5" is "about 5".
  expect unsaid == ['|', '~']
}

test "every dash parts two words" {
  expect chars_in([:dash_punctuation]).filter(c => not passes_for("man or", "man{c}or")) == []
}

test "a short dash before a number counts, whatever punctuation opens the word" {
  openers = chars_in([:open_punctuation, :initial_punctuation]) + ['_', '*', '"', '\'', '=', '$']
  dash = each('-', '\u{2010}', '\u{2011}', '\u{2012}', '\u{2013}', '\u{2212}')
  expect not passes_for("3 5", "3{dash}5") and passes_for("3-5", "3{dash}5")
  expect openers.filter(c => script.parse("{c}{dash}5").all(word => not word.key.has('-'))) == []
}

table Atom | text: Str {
  letter   | "d"
  digit    | "5"
  stop     | "."
  ellipsis | "..."
  comma    | ","
  hyphen   | "-"
  em_dash  | "—"
  slash    | "/"
  quote    | "’"
  dollar   | "$"
  tilde    | "~"
  hash     | "#"
}

test "a word that's listed just as the script has it passes for it" (atoms: List<Atom>) {
  word = atoms.map(atom => atom.text).join("")
  if not key(word).is_empty() { expect passes_for("so {word}", "so {word}") }
}

table Prefix | text: Str {
  bare       | ""
  minus      | "-"
  dollars    | "$"
  debt       | "-$"
  pounds     | "£"
}

type Thousandths = Int where 0 <= it <= 999
data Amount { prefix: Prefix, whole: u32, fraction: Thousandths?, is_percent: Bool }

fn Amount.text(self, has_commas: Bool) -> Text {
  whole = if has_commas { Int(@whole).with_commas() } else { "{@whole}" }
  fraction = if @fraction is some(digits) { ".{digits}" } else { "" }
  "{@prefix.text}{whole}{fraction}{if @is_percent { "%" } else { "" }}"
}

test "an amount passes for itself, and for no other" (said: Amount, other: Amount) {
  expect passes_for(said.text(false), "({said.text(true)}),")
  expect passes_for(said.text(false), other.text(true)) == (said == other)
}

test "no letter or digit of any alphabet is dropped" {
  for code in 0..0x20000 {
    c = Char.of(u32(code)) else continue
    if (unicode.is_letter(c) or unicode.is_digit(c)) and not unicode.is_default_ignorable(c) {
      expect key("{c}") == unicode.name_key("{c}")
    }
  }
}
