// The text that the narrator should read.
import unicode
import ./angle_brackets
import ./spelling

pub data Word {
  text: Text,  // as it's written, with the punctuation and the space that follow it
  key: Text,
  line: Int,
  sentence: Int,  // the same number for all the words of a sentence
} where not key.is_empty()

// Text that has a key, with the silent punctuation around it. It's a word of the script, unless
// it's just a closing bracket.
pub data Token { text: Text, key: Text, line: Int, starts_paragraph: Bool }

const titles: List<Text> = ["mr", "mrs", "ms", "dr", "st"]

// A quote, a dash or an underscore, say, which may stand between a stop and the next sentence.
fn may_follow_stop(c: Char) -> Bool {
  if c is '.' | '!' | '?' | ',' | ';' | ':' { return false }
  c == ' ' or unicode.is_punctuation_or_symbol(c) or unicode.is_default_ignorable(c)
}

fn ends_sentence(token: Token) -> Bool {
  if token.text.ends_with(".-") { return false }  // As in "U.S.-based".
  bare = unicode.trim_where(token.text, may_follow_stop)
  if bare.ends_with(".") { return not titles.has(token.key) }
  bare.ends_with("!") or bare.ends_with("?")
}

fn tokens_of(text: Str) -> List<Token> {
  var tokens = List<Token>(), starts_paragraph = true
  for index, line in text.trim_prefix("\u{feff}").lines() {
    var parts = spelling.split(line)
    parts.remove_range(0, angle_brackets.margin_size(parts))

    // A line of signs alone, such as "+ + +", is a break between scenes.
    if parts.all(part => spelling.key(part).chars.all(c => spelling.is_sign(c))) {
      starts_paragraph = true
      continue
    }

    var opening = ""  // Punctuation that stands alone before a paragraph's first word.
    for part in parts {
      key = spelling.key(part)
      if not key.is_empty() {
        tokens.push(Token {
          text: replace(edit opening, "") + part,
          key,
          line: index + 1,
          starts_paragraph,
        })

        starts_paragraph = false
      } else if starts_paragraph {
        opening.add(part)
      } else {
        tokens[tokens.size - 1].text.add(part)
      }
    }
  }

  tokens
}

pub fn parse(text: Str) -> List<Word> {
  tokens = tokens_of(text)
  closers = angle_brackets.find_closers(tokens)

  var words = List<Word>(), sentence = 0
  for at, token in tokens {
    if token.starts_paragraph or ends_sentence(tokens[at - 1]) { sentence += 1 }
    if closers.has(at) {
      words[words.size - 1].text.add(token.text)
    } else {
      words.push(Word { text: token.text, key: token.key, line: token.line, sentence })
    }
  }

  words
}

// Returns the index of each sentence's first word.
pub fn sentence_starts(words: [Word]) -> List<Size> {
  var starts = List<Size>()
  for at, word in words {
    if at == 0 or words[at - 1].sentence != word.sentence { starts.push(at) }
  }

  starts
}

// Returns these words as the script has them.
pub fn quote(words: [Word]) -> Text { words.map(word => word.text).join("").trim_end() }
