// Starts each clip earlier, once the edit is chosen and scored.
import ./chapter { Chapter }
import ./edit_list { Clip, Piece }
import ./readings
import ./score { Pick }
import ./takes { Milliseconds, Take }

pub type LeadIn = Int where 0 <= it <= 2000

// A word that's listed as taking no time was said somewhere nearby. This is as near as a cut comes
// to one without a lead-in: half of the 300 ms that it needs.
const least_gap_after_untimed_ms = 150

// Returns how far back the clip could start, and take in no other word and no rejected stretch.
fn earliest_start_ms(recording: Take, clip: Clip) -> Milliseconds {
  require clip.first_word < recording.words.size
  claim if can_start_at(recording, clip, clip.from_ms) and clip.from_ms < clip.to_ms {
    result <= clip.from_ms and every at_ms: Int {
      if at_ms <= clip.from_ms { can_start_at(recording, clip, at_ms) == (result <= at_ms) }
    }
  }

  var earliest_ms: Milliseconds = 0
  if recording.words.get(clip.first_word - 1) is some(previous) {
    earliest_ms = previous.end_ms
    if previous.takes_no_time() { earliest_ms += least_gap_after_untimed_ms }
  }

  for stretch in recording.rejected_stretches {
    if earliest_ms < stretch.end_ms <= clip.from_ms { earliest_ms = stretch.end_ms }
  }

  earliest_ms
}

fn start_ms(recording: Take, clip: Clip, lead_in_ms: LeadIn) -> Milliseconds {
  wanted_ms = recording.words[clip.first_word].start_ms - lead_in_ms
  min(clip.from_ms, max(wanted_ms, earliest_start_ms(recording, clip)))
}

pub fn added_to(whole: Chapter, piece: Piece, lead_in_ms: LeadIn) -> Piece {
  // Nothing changes but where the clip starts.
  claim result.start == piece.start and result.end == piece.end
  claim match (piece.clip, result.clip) {
    (some(plain), some(led)) => led == Clip { ..plain, from_ms: led.from_ms }
    (none, none) => true
    else => false
  }

  clip = piece.clip else return piece
  from_ms = start_ms(whole.takes[clip.take_index], clip, lead_in_ms)
  Piece { ..piece, clip: Clip { ..clip, from_ms } }
}

// Returns the path's pieces, each with its lead-in.
pub fn pieces_of(whole: Chapter, path: [Pick], lead_in_ms: LeadIn) -> List<Piece> {
  proved require score.is_valid(whole.readings, path)
  claim edit_list.spans(result, path.size)
  claim every piece in result {
    edit_list.follows(path, piece) and edit_list.is_boundary(path, piece.end)
  }

  claim every index, piece in result {
    has_its_times(whole, path, piece, lead_in_ms) and edit_list.is_clean(whole, piece)
  } by {
    keeps_clips_clean(whole, path, edit_list.pieces_of(path)[index], lead_in_ms)
  }

  edit_list.pieces_of(path).map(piece => added_to(whole, piece, lead_in_ms))
}

// From this time on, the clip would hold no part of an earlier word or of a rejected stretch.
spec fn can_start_at(recording: Take, clip: Clip, at_ms: Int) -> Bool {
  at_ms >= 0
    and readings.divides(recording.words, clip.first_word, at_ms)
    and readings.is_clear(recording, at_ms, clip.to_ms)
    and if recording.words.get(clip.first_word - 1) is some(word) and word.start_ms == word.end_ms {
      word.end_ms + 150 <= at_ms
    }
}

// The clip starts the lead-in before its first word, or as near to that as it can. If the cut is
// that early already, it starts there.
spec fn is_led_in(whole: Chapter, clip: Clip, cut_ms: Int, lead_in_ms: Int) -> Bool {
  recording = whole.takes.get(clip.take_index) else return false
  word = recording.words.get(clip.first_word) else return false
  wanted_ms = word.start_ms - lead_in_ms
  if lead_in_ms == 0 or cut_ms <= wanted_ms { return clip.from_ms == cut_ms }
  wanted_ms <= clip.from_ms <= cut_ms
    and can_start_at(recording, clip, clip.from_ms)
    and every at_ms in wanted_ms..clip.from_ms { not can_start_at(recording, clip, at_ms) }
}

// The clip has the path's cuts, apart from its lead-in.
pub spec fn has_its_times(whole: Chapter, path: [Pick], piece: Piece, lead_in_ms: Int) -> Bool {
  if piece.clip is some(clip) {
    score.picked(path, piece.start)?.cut_before is some(cut)
      and is_led_in(whole, clip, cut.at_ms, lead_in_ms)
      and score.picked(path, piece.end - 1)?.cut_after?.at_ms == clip.to_ms
  }
}

// A lead-in that's added to one of the path's pieces lets in no other word and no rejected stretch.
proof fn keeps_clips_clean(whole: Chapter, path: [Pick], piece: Piece, lead_in_ms: LeadIn) {
  require edit_list.is_as_cut(whole, path, piece)
  claim if added_to(whole, piece, lead_in_ms) returns led {
    has_its_times(whole, path, led, lead_in_ms) and edit_list.is_clean(whole, led)
  }

  edit_list.cut_is_clean(whole, path, piece)
  if piece.clip is some(clip) and path[piece.start] is some(first) {
    recording = whole.takes[clip.take_index]
    prove readings.is_cut_before(recording, clip.first_word, first.cut_before)
  }
}

pub proof fn longer_never_starts_later(whole: Chapter, piece: Piece, short: LeadIn, long: LeadIn) {
  require short <= long
  claim if added_to(whole, piece, short) returns one
      and added_to(whole, piece, long) returns other {
    if one.clip is some(clip) {
      other.clip is some(longer) and longer.from_ms <= clip.from_ms
    }
  }
}
