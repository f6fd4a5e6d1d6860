// Turns a path into the clips that an editor lays end to end.
import ./chapter { Chapter }
import ./readings
import ./score { Pick }
import ./takes { Milliseconds }

pub data Clip { take_index: Size, first_word: Size, from_ms: Milliseconds, to_ms: Milliseconds }

// The script's words from `start` up to `end`. With no clip, it's a gap for a new recording.
pub data Piece { start: Size, end: Size, clip: Clip? }

// Each piece begins where the last one ended, and together they span the first `count` words.
pub spec fn spans(pieces: [Piece], count: Int) -> Bool {
  (if pieces.last() is some(last) { last.end == count } else { count == 0 })
    and every index, piece in pieces {
      piece.start < piece.end <= count
        and piece.start == if index == 0 { 0 } else { pieces[index - 1].end }
    }
}

// Between the clip's times, a take that isn't rejected has one reading of each of the piece's
// words, in order, and no part of any other word. There's something to play, and the times alone
// say which words those are.
pub spec fn supplies(whole: Chapter, piece: Piece, clip: Clip) -> Bool {
  recording = whole.takes.get(clip.take_index) else return false
  row = whole.places.get(clip.take_index) else return false
  end_word = clip.first_word + piece.end - piece.start
  not recording.is_rejected
    and end_word <= row.size
    and clip.from_ms < clip.to_ms <= recording.length_ms
    and readings.divides(recording.words, clip.first_word, clip.from_ms)
    and readings.divides(recording.words, end_word, clip.to_ms)
    and readings.has_no_word_just_at(recording.words, clip.from_ms)
    and readings.has_no_word_just_at(recording.words, clip.to_ms)
    and every at in piece.start..piece.end {
      row.get(clip.first_word + at - piece.start) is some(some(place)) and place == at
    }
}

// No part of a rejected stretch is in the clip, even in the pause that it keeps.
pub spec fn avoids_rejected(whole: Chapter, clip: Clip) -> Bool {
  recording = whole.takes.get(clip.take_index) else return false
  every stretch in recording.rejected_stretches {
    stretch.end_ms <= clip.from_ms or clip.to_ms <= stretch.start_ms
  }
}

// The piece's clip, if it has one, plays its words, and no other word or rejected stretch.
pub spec fn is_clean(whole: Chapter, piece: Piece) -> Bool {
  if piece.clip is some(clip) {
    supplies(whole, piece, clip) and avoids_rejected(whole, clip)
  }
}

// The piece has just what the path picked, so the path's score is the edit list's.
pub spec fn follows(path: [Pick], piece: Piece) -> Bool {
  every at in piece.start..piece.end {
    match (score.picked(path, at), piece.clip) {
      (some(reading), some(clip)) => reading.take_index == clip.take_index
        and reading.word_index == clip.first_word + at - piece.start
      (none, none) => true
      else => false
    }
  }
}

pub spec fn has_its_cuts(path: [Pick], piece: Piece) -> Bool {
  if piece.clip is some(clip) {
    score.picked(path, piece.start)?.cut_before?.at_ms == clip.from_ms
      and score.picked(path, piece.end - 1)?.cut_after?.at_ms == clip.to_ms
  }
}

pub spec fn is_boundary(path: [Pick], at: Int) -> Bool {
  at == 0
    or at == path.size
    or not score.continues(score.picked(path, at - 1), score.picked(path, at))
}

pub spec fn is_unbroken(path: [Pick], piece: Piece) -> Bool {
  every at in piece.start + 1..piece.end {
    score.continues(score.picked(path, at - 1), score.picked(path, at))
  }
}

// Returns the longest piece that begins at this word.
fn piece_from(path: [Pick], start: Size) -> Piece {
  require start < path.size
  claim result.start == start and start < result.end <= path.size and is_boundary(path, result.end)
  claim follows(path, result)
  claim has_its_cuts(path, result)
  claim is_unbroken(path, result)

  var end = start + 1
  while end < path.size and score.continues(path[end - 1], path[end]) { end += 1 }

  (some(first), some(last)) = (path[start], path[end - 1])
    else return Piece { start, end, clip: none }
  (some(opening), some(closing)) =
    (first.cut_before, last.cut_after) else panic("a valid path only breaks where it can be cut")
  clip = Clip {
    take_index: first.take_index,
    first_word: first.word_index,
    from_ms: opening.at_ms,
    to_ms: closing.at_ms,
  }

  Piece { start, end, clip }
}

pub fn pieces_of(path: [Pick]) -> List<Piece> {
  claim spans(result, path.size)
  claim every piece in result { follows(path, piece) and is_boundary(path, piece.end) }
  claim every piece in result { has_its_cuts(path, piece) }
  claim every piece in result { is_unbroken(path, piece) }

  var pieces = List<Piece>(), start: Size = 0
  while start < path.size {
    piece = piece_from(path, start)
    start = piece.end
    pieces.push(piece)
  }

  pieces
}

// The piece is one of a valid path's, just as `pieces_of` cuts it.
pub spec fn is_as_cut(whole: Chapter, path: [Pick], piece: Piece) -> Bool {
  score.is_valid(whole.readings, path)
    and piece.start < piece.end <= path.size
    and follows(path, piece)
    and has_its_cuts(path, piece)
    and is_unbroken(path, piece)
}

pub proof fn cut_is_clean(whole: Chapter, path: [Pick], piece: Piece) {
  require is_as_cut(whole, path, piece)
  claim is_clean(whole, piece)

  if piece.clip is some(clip)
      and path[piece.start] is some(first)
      and path[piece.end - 1] is some(last) {
    recording = whole.takes[clip.take_index]
    prove every index in first.word_index..last.word_index + 1 {
      readings.is_word_clear(recording, index)
        and (index == last.word_index or readings.is_clear_after(recording, index))
    } by {
      at = piece.start + index - first.word_index
      prove path[at] is some(reading)
        and reading.word_index == index
        and chapter.is_reading_of(whole.script, whole.takes, whole.places, at, reading)
    }

    readings.run_is_clear(recording, first.word_index, last.word_index)
    readings.kept_pause_is_clear(recording, first.word_index, :before)
    readings.kept_pause_is_clear(recording, last.word_index, :after)
  }
}
