// These tests run the real Python.
import random
import ./script
import ./spelling

// For each word that's said, the index of the page's word that it's matched to.
fn places(page: Str, said: [Text], near: Size? = none) -> List<Int?> {
  words = script.parse(page)
  keys = words.map(word => word.key)
  take_words = said.map(word => spelling.heard_key(word))
  found = Studio.match_take(keys, script.sentence_starts(words), take_words, near)
  expect found.size == said.size
  expect found.all(place => place is not some(at) or 0 <= at < words.size)
  found
}

// Most of these tests have one-letter words. A digit is a word that the script doesn't have.
fn letters(text: Str) -> List<Text> { text.char_list().map(letter => "{letter}") }

// The places of a straight reading of the page's words from `start` up to `end`.
fn straight(start: Size, end: Size) -> List<Int?> {
  List.filled_by(end - start, at => some(start + at))
}

const alphabet = "a b c d e f g h i j k l m n o p q r s t u v w x y z"

test "a partial take is found in the script" {
  expect places(alphabet, letters("defg")) == [3, 4, 5, 6]
}

test "a misread word keeps its place, before the anchor or after it" {
  expect places(alphabet, letters("abcd0fg")) == [0, 1, 2, 3, 4, 5, 6]
  expect places(alphabet, letters("ab00efghi")) == [0, 1, 2, 3, 4, 5, 6, 7, 8]
}

test "an added word has no place, and a skipped word has no reading" {
  expect places(alphabet, letters("00abcd0ef00"))
    == [none, none, 0, 1, 2, 3, none, 4, 5, none, none]
  expect places(alphabet, letters("abcdfg")) == [0, 1, 2, 3, 5, 6]
}

test "words that are read again within a take have two readings" {
  expect places(alphabet, letters("abcde0defg")) == [0, 1, 2, 3, 4, none, 3, 4, 5, 6]
  expect places(alphabet, letters("abcdef0bcdefgh"))
    == [0, 1, 2, 3, 4, 5, none, 1, 2, 3, 4, 5, 6, 7]
}

test "one take may hold pickups from different pages, in any order" {
  expect places(alphabet, letters("uvwxy0abcd")) == [20, 21, 22, 23, 24, none, 0, 1, 2, 3]
}

test "a passage that the script has twice is placed by its context, or else by the hint" {
  expect places("a b c d x y a b c d z", letters("abcdz")) == [6, 7, 8, 9, 10]
  expect places("a b c d x y a b c d z", letters("abcd")) == [0, 1, 2, 3]
  expect places("a b c d x y a b c d z", letters("abcd"), near: 5) == [6, 7, 8, 9]
}

test "a slate before the passage doesn't throw the hint off" {
  expect places("a b c d a b c d", letters("12345abcd"), near: 0)
    == [none, none, none, none, none, 0, 1, 2, 3]
  expect places("x a b c d y z a b c d", letters("1xabcd"), near: 7) == [none, none, 7, 8, 9, 10]
}

test "a refrain is placed by the verses around it, though a word on each side is misread" {
  expect places("a b c d e x y z p q r s a b c d e t u v w", letters("pqr0abcde0uvw"))
    == straight(8, 21)
}

test "a take that has its hinted words again isn't drawn back to them" {
  expect places("a b c d e f g h i j a b c d k l", letters("a0cdefghijabcdkl"), near: 0)
    == straight(0, 16)
}

test "a take isn't drawn back to its hinted words because it misread the last of them" {
  expect places("a b c d e f g h i j a b c d k l", letters("abc0efghijabcdkl"), near: 0)
    == straight(0, 16)
}

// The refrain is at 2, 7 and 16.
const song = "p q a b c d e a b c d e r s t u a b c d e v w x y"

test "a hinted passage goes where the hint says, whatever is said before and after it" {
  near = each(2, 7, 16)
  before = each("", "1", "q", "tu", "123456", "123456789012u")
  after = each("", "1", "r", "vw")
  found = places(song, letters("{before}abcde{after}"), near)
  expect found[before.size..before.size + 5] == straight(near, near + 5)
}

test "a take that's found once in the script goes there, whichever two words it has wrong" {
  var said = letters("rstuabcdevwxy")
  first = each(2..4)
  said[first] = "0"
  said[each(first + 3..11)] = "0"
  expect places(song, said) == straight(12, 25)
}

test "a short take is placed though a slip breaks up its longest run" {
  expect places(alphabet, letters("abc0cde")) == [0, 1, 2, none, 2, 3, 4]
}

test "a few words in common don't place a take" {
  expect places(alphabet, letters("12abc345")) == [none, none, none, none, none, none, none, none]
    and places(alphabet, []) == []
}

type Letter = a | b | c

test "every heard word gets an answer, and every place is in the script" (
  written: List<Letter>,
  speech: List<Letter>,
  near: Size?,
) {
  found = places(written.map(word => word.name).join(" "), speech.map(word => word.name), near)
  expect found.size == speech.size
  expect found.all(place => place is not some(at) or 0 <= at < written.size)
}

test "one right word only places a take that says nothing else" (
  written: List<Letter>,
  speech: List<Letter?>,
) {
  said: List<Text> = speech.map(word => word?.name else "[breath]")
  found = places(written.map(word => word.name).join(" "), said)
  var right = 0
  for at, place in found {
    if place is some(index) and written[index].name == said[at] { right += 1 }
  }

  expect right != 1 or speech.count(word => word is not none) == 1
}

test "a take of one word is placed, even beside a mark" {
  expect places("go no", ["no"]) == [1]
  expect places("go no", ["[breath]", "no"]) == [none, 1]
}

data Written { letter: Letter, has_stop: Bool }
data Said { letter: Letter, marks_before: MarkCount }
type MarkCount = Int where 0 <= it <= 5
type Near = Size where it <= 20

fn page_of(written: [Written]) -> Text {
  written.map(word => word.letter.name + (if word.has_stop { "." } else { "" })).join(" ")
}

fn marks(count: MarkCount) -> List<Text> { List.filled(count, "[breath]") }

fn with_marks(speech: [Said], marks_after: MarkCount) -> List<Text> {
  speech.flat_map(word => marks(word.marks_before) + [word.letter.name]) + marks(marks_after)
}

// For each word that isn't a mark, its place if it's the script's word there.
fn right_places(written: [Written], said: [Text], near: Size?) -> List<Int?> {
  var right = List<Int?>()
  for at, place in places(page_of(written), said, near) {
    is_right = place is some(index) and written[index].letter.name == said[at]
    if said[at] != "[breath]" {
      right.push(if is_right { place } else { none })
    }
  }

  right
}

test "marks never change where a take's right words are matched" (
  written: List<Written>,
  speech: List<Said>,
  marks_after: MarkCount,
  near: Near?,
) {
  expect right_places(written, with_marks(speech, marks_after), near)
    == right_places(written, speech.map(word => word.letter.name), near)
}

test "a perfect reading has every word matched and no mark, wherever it has marks" (
  words: List<(Written, MarkCount)>,
  marks_after: MarkCount,
) {
  speech = words.map(((word, marks_before)) => Said { letter: word.letter, marks_before })
  said = with_marks(speech, marks_after)
  found = places(page_of(words.map(word => word.0)), said)
  expect found.map(place => place is none) == said.map(word => word == "[breath]")
  expect found.filter_map(place => place) == List.filled_by(words.size, at => at)
}

test "marks in the place of up to three words are misreadings, alone or beside a wrong word" {
  var said = letters("abcdefghijkl")
  start = each(2..8)
  for at in start..start + each(1..=3) { said[at] = each("[cough]", "oops") }
  expect places(alphabet, said) == straight(0, 12)
}

test "a mark beside a misread word is cut out" {
  expect places("a b c d e", ["a", "b", "[cough]", "oops", "d", "e"]) == [0, 1, none, 2, 3, 4]
}

// With so few words to choose from, many sentences begin or end alike.
const subjects: List<Text> = ["she", "he", "Mara", "no one", "the man", "the old man", "the boat"]
const verbs: List<Text> = ["went", "was", "walked", "waited", "ran", "looked", "came", "sat"]

const endings: List<Text> = [
  "home", "back", "there", "alone", "all night", "at it", "to the pier", "in the boat",
  "by the man",
]

data Sentence { start: Size, words: List<Text> }

// No two of its 30 sentences are the same.
fn story(edit rng: random.Rng) -> List<Sentence> {
  var sentences = List<Sentence>(), start: Size = 0
  while sentences.size < 30 {
    parts = [subjects, verbs, endings, endings].map(all => all[rng.below(all.size)])
    words: List<Text> = parts.join(" ").words().map(word => "{word}")
    if sentences.any(other => other.words == words) { continue }
    sentences.push(Sentence { start, words })
    start += words.size
  }

  sentences
}

// A take, and where each of its words belongs, for those that have to be matched.
data Session { said: List<Text> = [], meant: Map<Size, Int> = Map() }

fn Session.read(edit self, sentence: Sentence) {
  for at, word in sentence.words {
    @meant[@said.size] = sentence.start + at
    @said.push(word)
  }
}

fn Session.misplaced(self, sentences: [Sentence]) -> List<Text> {
  found = places(sentences.map(sentence => sentence.words.join(" ") + ".").join(" "), @said)
  @meant.filter_map((at, place) => if found[at] == place { none } else { "{@said[at]} at {at}" })
}

test "each of eight pickups in one take is matched to its own sentence" {
  var rng = random.new(u64(each(0..200)))
  sentences = story(edit rng)
  between = each("", "sorry")

  var pickups = copy sentences, session = Session {}
  rng.shuffle(edit pickups)
  pickups.truncate(8)
  if rng.below(2) == 0 { pickups.sort_by(sentence => sentence.start) }
  for sentence in pickups {
    session.read(sentence)
    if not between.is_empty() { session.said.push(between) }
  }

  expect session.misplaced(sentences) == []
}

test "a sentence that's fumbled or broken off, and then reread, has all of its good reading" {
  var rng = random.new(u64(each(0..200)))
  sentences = story(edit rng)
  breaks_off = each(false, true)

  var session = Session {}
  for sentence in sentences {
    if rng.below(4) == 0 {
      var first_try = copy sentence.words
      at = rng.below(first_try.size)
      if breaks_off { first_try.truncate(at + 1) } else { first_try[at] = "oops" }
      session.said.append(first_try)
    }

    session.read(sentence)
  }

  expect session.misplaced(sentences) == []
}

// The sentences start at 0, 5, 10, 12 and 17. A second pickup's "s" would also fit at 5 and at 10.
const s_page = "a b c d e. s f g h i. s j. s k l m n. s o."

test "a pickup keeps its first word, though it's short, flawed or broken off" {
  expect places(s_page, letters("abcdeso")) == [0, 1, 2, 3, 4, 17, 18]
  expect places(s_page, letters("abcdesklxn")) == [0, 1, 2, 3, 4, 12, 13, 14, 15, 16]
  expect places(s_page, letters("abcdesklm")) == [0, 1, 2, 3, 4, 12, 13, 14, 15]
}

test "a pickup keeps its first word after a sentence that's short enough to be skipped" {
  expect places(s_page, letters("sfghisklmn")) == [5, 6, 7, 8, 9, 12, 13, 14, 15, 16]
}

test "a pickup keeps its first words, though they're the whole of the next sentence" {
  expect places("a b c d e. s j. f g h i. s j k l.", letters("abcdesjkl"))
    == [0, 1, 2, 3, 4, 11, 12, 13, 14]
}

test "a misreading among right sentences stays there, though it makes another sentence" {
  expect places("a b c d. s f g h. i j k l. x f g h.", letters("abcdxfghijkl")) == straight(0, 12)
}

test "a pickup stays where its hint says, though its words are all of another sentence" {
  expect places("a b c d e. a b c d x.", letters("abcdx"), near: 0) == [0, 1, 2, 3, none]
}

const refrain = "abcdefgh"

// The refrain three times, with this sentence after the first. The second is followed by "uvwx".
fn song_page(between: Str) -> Text {
  [refrain, between, refrain, "uvwx", refrain, "yz"]
    .map(line => letters(line).join(" ") + ".")
    .join(" ")
}

test "every try at a repeated line goes to the hinted repeat, or else to the first" {
  between = each("m", "mno", "mnopqr")
  repeats: List<Size> = [0, 8 + between.size, 20 + between.size]
  near = each(none, some(repeats[0]), some(repeats[1]), some(repeats[2]))
  first_try = each("ab", "abcd", "abcdef0", "0bcdefgh", "abc0efgh", "abcdefg0", refrain)
  tries = "{first_try}{each("", "1", "12345")}".repeat(each(1, 2))

  found = places(song_page(between), letters("{each("", "67")}{tries}{refrain}"), near)
  start = near else 0
  expect found.last_items(8) == straight(start, start + 8)
  expect found.all(place => place is not some(at) or start <= at < start + 8)
}

// Where the two readings of the refrain in this take begin. The repeats are at 0, 14 and 26.
fn tries_at(said: Str, near: Size? = none) -> List<Int?> {
  found = places(song_page("mnopqr"), letters(said), near)
  List.filled_by(said.size, at => at).filter(at => said[at] == 'a').map(at => found[at])
}

test "the words around either try pick the repeat for both" {
  expect tries_at("opqr{refrain}1{refrain}") == [14, 14]
  expect tries_at("{refrain}1{refrain}uvwx") == [14, 14]
}

test "a try goes to another repeat if the words around it belong there" {
  expect tries_at("{refrain}1{refrain}uvwx", near: 0) == [0, 14]
  expect tries_at("opqr{refrain}1{refrain}yz") == [14, 26]
  expect tries_at("{refrain}mnopqr12345{refrain}") == [0, 14]
}

test "a line that the script has twice running is read through, unless it's started again" {
  page = "a b c d e. a b c d e."
  expect places(page, letters("abcdeabcde")) == straight(0, 10)
  expect places(page, letters("abcd1abcde"), near: 0).last_items(5) == [0, 1, 2, 3, 4]
}

test "a chant is read through if the take has the words on both sides of it, whatever it fumbles" {
  page = "m n o p. {"a b c d e. ".repeat(4)}u v w x."
  var said = letters("mnop{"abcde".repeat(4)}uvwx")
  first = each(4..20)
  said[first] = "0"
  said[each(first + 3..24)] = "0"
  expect places(page, said) == straight(0, 28)
}

test "of several pickups in a take, one that fits twice goes where it's a whole sentence" {
  page = "m n o p. u v w x y. q a b c d r. s t. a b c d."
  expect places(page, letters("mnopabcd")).last_items(4) == [17, 18, 19, 20]
}
