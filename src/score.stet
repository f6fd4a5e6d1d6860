// Says which paths through the takes are valid, and what each one costs. Lower is better.
import ./readings { Cut, Reading }

// Where one script word comes from. It's none if the word is left for rerecording.
pub type Pick = Reading?

// A missing word costs more than a misread one with the worst splice on each side.
const missing_word_points = 1000
const misread_word_points = 200
const splice_points = 10
const day_change_points = 30

// A cut costs a point for each 6 ms by which its pause is shorter than this, so 50 at most.
const clean_pause_ms = 300
const ms_per_point = 6

// The second pick carries on from the first with no splice: it's the take's very next word, with
// nothing rejected between them, or both are missing.
pub fn continues(before: Pick, after: Pick) -> Bool {
  match (before, after) {
    (some(left), some(right)) => left.take_index == right.take_index
      and left.word_index == right.word_index - 1
      and not left.precedes_rejected
    (none, none) => true
    else => false
  }
}

pub fn can_join(before: Pick, after: Pick) -> Bool {
  can_end = before is not some(left) or left.cut_after is not none
  can_begin = after is not some(right) or right.cut_before is not none
  continues(before, after) or (can_end and can_begin)
}

// A path has a pick for each script word. There's nothing beyond its ends, just as in a gap.
pub fn pick_at(path: [Pick], at: Int) -> Pick {
  if 0 <= at < path.size { path[at] } else { none }
}

pub spec fn is_valid(options: [List<Reading>], path: [Pick]) -> Bool {
  path.size == options.size
    and (every at, pick in path {
      if pick is some(reading) { options[at].has(reading) }
    })
    and (every at in 0..path.size + 1 { can_join(picked(path, at - 1), picked(path, at)) })
}

pub spec fn picked(path: [Pick], at: Int) -> Pick {
  if 0 <= at < path.size { path[at] } else { none }
}

pub fn word_cost(pick: Pick) -> Size {
  reading = pick else return missing_word_points
  if reading.is_misread { misread_word_points } else { 0 }
}

// Only an invalid edit cuts where there's no Cut. That's scored as having no pause.
fn cut_cost(cut: Cut?) -> Size {
  pause_ms = cut?.pause_ms else 0
  max(clean_pause_ms - pause_ms, 0).ceil_div(ms_per_point)
}

pub fn is_splice(before: Pick, after: Pick) -> Bool {
  before is not none and after is not none and not continues(before, after)
}

pub fn changes_day(before: Pick, after: Pick) -> Bool {
  before is some(left) and after is some(right) and left.day != right.day
}

pub fn join_cost(before: Pick, after: Pick) -> Size {
  if continues(before, after) { return 0 }

  var points = 0
  if before is some(left) { points += cut_cost(left.cut_after) }
  if after is some(right) { points += cut_cost(right.cut_before) }
  if is_splice(before, after) { points += splice_points }
  if changes_day(before, after) { points += day_change_points }
  points
}

// The cost of the path's first `count` words, and of the join before each.
pub spec fn cost_of_first(path: [Pick], count: Int) -> Int {
  if count <= 0 { return 0 }
  pick = picked(path, count - 1)
  cost_of_first(path, count - 1) + join_cost(picked(path, count - 2), pick) + word_cost(pick)
}

pub spec fn cost(path: [Pick]) -> Int {
  cost_of_first(path, path.size) + join_cost(picked(path, path.size - 1), none)
}

pub fn total(path: [Pick]) -> Int {
  claim result == cost(path)

  var points = 0
  for at, pick in path {
    invariant points == cost_of_first(path, at)

    points += join_cost(pick_at(path, at - 1), pick) + word_cost(pick)
  }

  points + join_cost(pick_at(path, path.size - 1), none)
}

// Why a path isn't valid.
pub type Flaw =
  | wrong_length
  | not_a_reading(Size)  // this script word is from a rejected take, or is some other word
  | cut_in_word(Size)    // the splice before this script word falls inside a word

pub fn find_flaw(options: [List<Reading>], path: [Pick]) -> Flaw? {
  claim (result is none) == is_valid(options, path)

  if path.size != options.size { return :wrong_length }
  for at, pick in path {
    if pick is some(reading) and not options[at].has(reading) { return :not_a_reading(at) }
  }

  for at in 0..path.size + 1 {
    if not can_join(pick_at(path, at - 1), pick_at(path, at)) { return :cut_in_word(at) }
  }

  none
}
