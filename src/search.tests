import ./samples { chapter_of, spoken }
import ./takes { ListedTake }

// Returns the name of the take that supplies each word, or - for a missing one.
fn chosen(text: Str, listing: [ListedTake]) -> Text {
  best_path(chapter_of(text, listing).readings)
    .map(pick => if pick is some(one) { listing[one.take_index].name } else { "-" })
    .join("")
}

const page = "The cat sat down. The dog ran off."
const fumbled = "the cat sat down | the dog run off"

test "a clean take is left alone, though there's a newer one" {
  clean = spoken("a", "the cat sat down | the dog ran off")
  expect chosen(page, [clean, spoken("b", "the dog ran off")]) == "aaaaaaaa"
}

test "a retake that starts in mid-breath is joined at the next pause" {
  expect chosen(page, [spoken("a", fumbled), spoken("b", "sat down | the dog ran off")])
    == "aaaabbbb"
}

test "a retake from the same day beats a newer one" {
  retakes = [spoken("b", "the dog ran off"), spoken("c", "the dog ran off", day: 2)]
  expect chosen(page, [spoken("a", fumbled)] + retakes) == "aaaabbbb"
}

test "of equal takes, the newest is used" {
  retakes = [spoken("b", "the dog ran off"), spoken("c", "the dog ran off")]
  expect chosen(page, [spoken("a", fumbled)] + retakes) == "aaaacccc"
}

test "a misreading stays rather than have one word dropped in with no pause on either side" {
  retake = spoken("b", "the cat sit down | the dig ran of the")
  expect chosen(page, [spoken("a", fumbled), retake]) == "aaaaaaaa"
}

test "a word that can't be cut free of a fumble is left out" {
  expect chosen(page, [spoken("a", "the cat sat down ~ sorry")]) == "aaa-----"
}

test "a rejected take isn't used, even when there's no other" {
  expect chosen(page, [spoken("a", fumbled, rejected: true)]) == "--------"
  expect chosen(page, []) == "--------" and chosen("", []) == ""
}

test "a word that takes no time isn't cut away from the words that it touches" {
  retake = spoken("b", "we {each("do", "did")} ^not know there")
  expect chosen("We did not go there.", [spoken("a", "we did go there"), retake]) == "bbbbb"
}

test "a compound that takes no time isn't cut apart" {
  expect chosen("He is well and so am I.", [spoken("a", "he is | ^well-known | and so am I")])
    == "aa-aaaa"
}

test "a word that takes no time is used inside a clip, or with silence beside it" {
  expect chosen(page, [spoken("a", "^the cat ^sat down | the dog ran ^off")]) == "aaaaaaaa"
}

test "punctuation that takes no time is no reason to cut" {
  expect chosen("Yes, sir, I did.", [spoken("a", "yes ^, sir ^, I did ^.")]) == "aaaa"
}

test "a slate doesn't supply a word of the script" {
  listing = [spoken("a", "we | make | the boats out"), spoken("b", "take three")]
  expect chosen("We take the boats out.", listing) == "aaaaa"
}
