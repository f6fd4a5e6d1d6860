// The text that the narrator should read.
import unicode
import ./spelling

pub data Word {
  text: Text,  // as it's written, with the punctuation and the space that follow it
  key: Text,
  line: Int,
  sentence: Int,  // the same number for all the words of a sentence
} where not key.is_empty()

const titles: List<Text> = ["mr", "mrs", "ms", "dr", "st"]

// A quote, a dash or an underscore, say, which may stand between a stop and the next sentence.
fn may_follow_stop(c: Char) -> Bool {
  if c is '.' | '!' | '?' | ',' | ';' | ':' { return false }
  c == ' ' or unicode.is_punctuation_or_symbol(c) or unicode.is_default_ignorable(c)
}

fn ends_sentence(word: Word) -> Bool {
  if word.text.ends_with(".-") { return false }  // As in "U.S.-based".
  bare = unicode.trim_where(word.text, may_follow_stop)
  if bare.ends_with(".") { return not titles.has(word.key) }
  bare.ends_with("!") or bare.ends_with("?")
}

// The word's angle brackets, unless it's a sign such as "<5", or a ">" with a space before it.
fn brackets_of(words: [Word], at: Size) -> List<Char> {
  word = words[at]
  is_joined_on = word.key == ">" and at > 0 and not words[at - 1].text.ends_with(" ")
  if not is_joined_on and word.key.chars.any(c => c is '<' | '>') { return [] }
  word.text.char_list().filter(c => c is '<' | '>')
}

// Says whether this word is just the ">" of a "<" that's open. After a space it may be a sign, so
// there it mustn't come before a number, or before another ">" that could close the same "<".
fn is_closing_bracket(words: [Word], at: Size) -> Bool {
  if words[at].key != ">" { return false }
  if not brackets_of(words, at).is_empty() { return true }
  if words.get(at + 1) is some(next) and next.key.chars.any(unicode.is_digit) { return false }
  for later in at + 1..words.size {
    if brackets_of(words, later).first() is some(bracket) { return bracket == '<' }
  }

  true
}

// A ">" that's split off, as in "<so—>", looks like a sign. This gives it to the word before it.
fn with_brackets_closed(words: [Word]) -> List<Word> {
  var kept = List<Word>(), is_open = false
  for at, word in words {
    if is_open and is_closing_bracket(words, at) {
      kept[kept.size - 1].text.add(word.text)
      is_open = false
    } else {
      kept.push(word)
      if brackets_of(words, at).last() is some(bracket) { is_open = bracket == '<' }
    }
  }

  kept
}

pub fn parse(text: Str) -> List<Word> {
  var words = List<Word>(), sentence = 0, is_new_paragraph = true
  for index, line in text.trim_prefix("\u{feff}").lines() {
    // A quotation may have ">" in its margin.
    var parts = spelling.split(line)
    parts.remove_range(0, parts.find_where(part => part != "> ") else parts.size)

    // A line of signs alone, such as "+ + +", is a break between scenes.
    if parts.all(part => spelling.key(part).chars.all(c => spelling.is_sign(c))) {
      is_new_paragraph = true
      continue
    }

    var opening = ""  // Punctuation that stands alone before a paragraph's first word.
    for part in parts {
      key = spelling.key(part)
      if not key.is_empty() {
        if is_new_paragraph or ends_sentence(words[words.size - 1]) { sentence += 1 }
        words.push(Word { text: replace(edit opening, "") + part, key, line: index + 1, sentence })
        is_new_paragraph = false
      } else if is_new_paragraph {
        opening.add(part)
      } else {
        words[words.size - 1].text.add(part)
      }
    }
  }

  with_brackets_closed(words)
}

// Returns the index of each sentence's first word.
pub fn sentence_starts(words: [Word]) -> List<Size> {
  var starts = List<Size>()
  for at, word in words {
    if at == 0 or words[at - 1].sentence != word.sentence { starts.push(at) }
  }

  starts
}

// Returns these words as the script has them.
pub fn quote(words: [Word]) -> Text { words.map(word => word.text).join("").trim_end() }
