import ./samples { chapter_of, rejecting, spoken }
import ./script
import ./search
import ./takes { ListedTake }

fn pieces_for(text: Str, listing: [ListedTake]) -> List<Piece> {
  pieces_of(search.best_path(chapter_of(text, listing).readings))
}

fn clipped(words: (Size, Size), take_index: Size, first_word: Size, times: (Size, Size)) -> Piece {
  clip = Clip { take_index, first_word, from_ms: times.0, to_ms: times.1 }
  Piece { start: words.0, end: words.1, clip }
}

test "words that follow each other in a take make one clip, and missing words make one gap" {
  listing = [spoken("a", "one two", pace: :tight), spoken("b", "um +400 five six", pace: :tight)]
  expect pieces_for("One two. Three four. Five six.", listing) == [
    clipped((0, 2), 0, 0, (200, 1000)),
    Piece { start: 2, end: 4, clip: none },
    clipped((4, 6), 1, 1, (800, 1600)),
  ]
}

test "a false start is cut out of a take, at the pause" {
  restarted = spoken("a", "one two +400 three fo +400 three four five", pace: :tight)
  expect pieces_for("One two. Three four five.", [restarted])
    == [clipped((0, 2), 0, 0, (200, 1000)), clipped((2, 5), 0, 4, (1800, 2800))]
}

test "an empty path has no pieces" { expect pieces_of([]) == [] }

test "no clip plays through a rejected stretch, so going on beyond it is a splice" {
  recording = rejecting(spoken("a", "one two +400 three four", pace: :tight), [
    (each(800, 1000), each(1001, 1200)),
  ])
  whole = Chapter.matched(script.parse("One two three four."), [recording])
  path = search.best_path(whole.readings)
  expect pieces_of(path).map(piece => piece.clip?.first_word) == [0, 2]
  expect score.is_splice(path[1], path[2]) and not score.changes_day(path[1], path[2])
}
