// The whole rule for a script's "<" and ">", which may be signs that are read aloud or just
// punctuation. The first of these that fits decides.
//
// 1. A ">" in a line's margin marks a quotation, and is left out.
// 2. A ">" that closes a "<" belongs to the word before it, even if a dash or a space splits it
//    off, as in "<so—>". After a space, it doesn't close one if a number follows, or if a later
//    ">" that has no space before it could.
// 3. One that stands alone, or just before a digit or a sign, is a sign, as in "x > y" or "<5".
// 4. Any other is silent, as in "<hello>".
//
// In a take, an entry that has either is a mark, which spelling.is_mark decides.
import unicode
import ./script { Token }
import ./spelling

pub fn is_bracket(c: Char) -> Bool { c is '<' | '>' }

// Rule 1. Returns how many of a line's first parts are its margin.
pub fn margin_size(parts: [Text]) -> Size { parts.find_where(part => part != "> ") else parts.size }

// Rule 2. Returns the index of each token that's just the ">" of a "<" that's open.
pub fn find_closers(tokens: [Token]) -> Set<Int> {
  var closers = Set<Int>(), is_open = false
  for at in 0..tokens.size {
    if is_open and can_close(tokens, at) {
      _ = closers.add(at)
      is_open = false
    } else if brackets_in(tokens, at).last() is some(bracket) {
      is_open = bracket == '<'
    }
  }

  closers
}

// Rules 3 and 4, for a bracket among characters that have no space.
pub fn is_sign(chars: [Char], at: Size) -> Bool {
  next = chars.get(at + 1) else return chars.size == 1
  unicode.is_digit(next) or spelling.is_sign(next)
}

fn can_close(tokens: [Token], at: Size) -> Bool {
  if tokens[at].key != ">" { return false }
  not follows_space(tokens, at) or not (precedes_number(tokens, at) or is_closed_later(tokens, at))
}

fn follows_space(tokens: [Token], at: Size) -> Bool {
  at == 0 or tokens[at - 1].text.ends_with(" ")
}

fn precedes_number(tokens: [Token], at: Size) -> Bool {
  tokens.get(at + 1) is some(next) and next.key.chars.any(unicode.is_digit)
}

fn is_closed_later(tokens: [Token], at: Size) -> Bool {
  for later in at + 1..tokens.size {
    if brackets_in(tokens, later).first() is some(bracket) { return bracket == '>' }
  }

  false
}

// The brackets that open or close words here. A sign such as "<5" has none, and nor has a ">"
// after a space, which may be one.
fn brackets_in(tokens: [Token], at: Size) -> List<Char> {
  token = tokens[at]
  may_be_sign = if token.key == ">" {
    follows_space(tokens, at)
  } else {
    token.key.chars.any(is_bracket)
  }

  if may_be_sign { [] } else { token.text.char_list().filter(is_bracket) }
}
