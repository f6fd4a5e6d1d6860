import ./samples { chapter_of, spoken }
import ./search
import ./takes { ListedTake }

fn spots_for(page: Str, listing: [ListedTake]) -> List<Spot> {
  whole = chapter_of(page, listing)
  spots_in(whole, search.best_path(whole.readings))
}

fn cut_out(at: Size, take_index: Size, start: Size, end: Size) -> Spot {
  Spot { at, finding: :cut_out(Run { take_index, start, end }) }
}

test "speech beside a gap or at either end of the chapter isn't listed" {
  listing = [spoken("a", "so one two three four um"), spoken("b", "er six seven eight nine done")]
  expect spots_for("One two three four five six seven eight nine.", listing) == []
}

test "a run stops at a matched word, even one that the edit doesn't use" {
  said = "one two three four +600 um three four er +600 five six seven eight"
  whole = chapter_of("One two three four five six seven eight.", [spoken("a", said)])
  path: List<Pick> = whole.readings.map(found => found[0])
  expect spots_in(whole, path) == [cut_out(4, 0, 4, 5), cut_out(4, 0, 7, 8)]
}

test "a run reaches to the edge of its take" {
  listing = [spoken("a", "one two three four um"), spoken("b", "a b c d um five six seven eight")]
  expect spots_for("One two three four five six seven eight.", listing)
    == [cut_out(4, 0, 4, 5), cut_out(4, 1, 0, 5)]
}

test "a splice after a title is in mid-sentence" {
  expect spots_for("We all met Dr. Ash on the pier.", [
    spoken("a", "we all met Dr um Ash on the pier"),
  ]) == [cut_out(4, 0, 4, 5)]
}

test "a long pause that the edit cuts out isn't listed" {
  said = each("one two three four +9000 [cough] five six", "+9000 one two three four five six")
  expect spots_for("One two three four five six.", [spoken("a", said)]) == []
}

test "a listed comma doesn't break up a silence" {
  silence = Silence { take_index: 0, start_ms: 800, length_ms: 3200 }
  expect spots_for("Yes, sir.", [spoken("a", "yes +1500 , +1500 sir")])
    == [Spot { at: 1, finding: :silence(silence) }]
}
