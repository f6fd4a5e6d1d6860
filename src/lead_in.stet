// Starts each clip earlier, once the edit is chosen and scored.
import ./chapter { Chapter }
import ./edit_list { Clip, Piece }
import ./takes { Milliseconds, Take }

pub type LeadIn = Int where 0 <= it <= 2000

// A word that's listed as taking no time was said somewhere nearby. This is as near as a cut comes
// to one without a lead-in: half of the 300 ms that it needs.
const least_gap_after_untimed_ms = 150

// Returns how far back the clip could start, and take in no other word and no barred stretch.
fn earliest_start_ms(recording: Take, clip: Clip) -> Milliseconds {
  var earliest_ms: Milliseconds = 0
  if recording.words.get(clip.first_word - 1) is some(previous) {
    earliest_ms = previous.end_ms
    if previous.takes_no_time() { earliest_ms += least_gap_after_untimed_ms }
  }

  for stretch in recording.barred {
    if earliest_ms < stretch.end_ms <= clip.from_ms { earliest_ms = stretch.end_ms }
  }

  earliest_ms
}

fn start_ms(recording: Take, clip: Clip, lead_in_ms: LeadIn) -> Milliseconds {
  wanted_ms = recording.words[clip.first_word].start_ms - lead_in_ms
  if clip.from_ms <= wanted_ms { return clip.from_ms }
  max(wanted_ms, earliest_start_ms(recording, clip))
}

pub fn added_to(whole: Chapter, piece: Piece, lead_in_ms: LeadIn) -> Piece {
  clip = piece.clip else return piece
  from_ms = start_ms(whole.takes[clip.take_index], clip, lead_in_ms)
  Piece { ..piece, clip: Clip { ..clip, from_ms } }
}
