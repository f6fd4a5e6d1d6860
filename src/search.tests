import ./samples { chapter_of, spoken }
import ./takes { ListedTake }

// Returns the name of the take that supplies each word, or - for a missing one.
fn chosen(text: Str, listing: [ListedTake]) -> Text {
  best_path(chapter_of(text, listing).readings)
    .map(pick => if pick is some(one) { listing[one.take_index].name } else { "-" })
    .join("")
}

const page = "The cat sat down. The dog ran off."
const fumbled = "the cat sat down +400 the dog run off"

test "a clean take is left alone, though there's a newer one" {
  clean = spoken("a", "the cat sat down +400 the dog ran off")
  expect chosen(page, [clean, spoken("b", "the dog ran off")]) == "aaaaaaaa"
}

test "a retake that starts in mid-breath is joined at the next pause" {
  expect chosen(page, [spoken("a", fumbled), spoken("b", "sat down +400 the dog ran off")])
    == "aaaabbbb"
}

test "a retake from the same day beats a newer one" {
  retakes = [spoken("b", "the dog ran off"), spoken("c", "the dog ran off", day: 2)]
  expect chosen(page, [spoken("a", fumbled)] + retakes) == "aaaabbbb"
}

test "of equal takes, the newest is used" {
  retakes = [spoken("b", "the dog ran off"), spoken("c", "the dog ran off")]
  expect chosen(page, [spoken("a", fumbled)] + retakes) == "aaaacccc"
}

test "a misreading stays rather than have one word dropped in with no pause on either side" {
  retake = spoken("b", "the cat sit down +400 the dig ran of the", pace: :tight)
  expect chosen(page, [spoken("a", fumbled, pace: :tight), retake]) == "aaaaaaaa"
}

test "a word that can't be cut free of a fumble is left out" {
  expect chosen(page, [spoken("a", "the cat sat down -50 sorry")]) == "aaa-----"
}

test "a rejected take isn't used, even when there's no other" {
  expect chosen(page, [spoken("a", fumbled, rejected: true)]) == "--------"
  expect chosen(page, []) == "--------" and chosen("", []) == ""
}

test "a word that takes no time isn't cut away from the words that it touches" {
  retake = spoken("b", "we {each("do", "did")} ^not know there", pace: :tight)
  expect chosen("We did not go there.", [spoken("a", "we did go there", pace: :tight), retake])
    == "bbbbb"
}

test "a compound that takes no time isn't cut apart" {
  expect chosen("He is well and so am I.", [spoken("a", "he is +400 ^well-known +400 and so am I")])
    == "aa-aaaa"
}

test "a word that takes no time is used inside a clip, or with silence beside it" {
  expect chosen(page, [spoken("a", "^the cat ^sat down +400 the dog ran ^off", pace: :tight)])
    == "aaaaaaaa"
}

test "punctuation that takes no time is no reason to cut" {
  expect chosen("Yes, sir, I did.", [spoken("a", "yes ^, sir ^, I did ^.", pace: :tight)]) == "aaaa"
}

test "a slate doesn't supply a word of the script" {
  listing = [spoken("a", "we +400 make +400 the boats out"), spoken("b", "take three")]
  expect chosen("We take the boats out.", listing) == "aaaaa"
}
