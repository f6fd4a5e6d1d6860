// The search and the scores work on paths through a chapter's readings. These lemmas show that
// nothing is lost by that: each edit is a path, and rules.stet judges it as score.stet does.
import ./chapter { Chapter }
import ./rules { Source }
import ./score { Pick }

pub spec fn source_of(pick: Pick) -> Source {
  reading = pick else return none
  (reading.take_index, reading.word_index)
}

pub spec fn sources_of(path: [Pick]) -> [Source] { path.map(pick => source_of(pick)) }

spec fn is_pick_for(whole: Chapter, at: Int, pick: Pick) -> Bool {
  if pick is some(reading) {
    chapter.is_reading_of(whole.script, whole.takes, whole.places, at, reading)
  }
}

// The path is this edit, and is made of the chapter's own readings.
pub spec fn is_path_of(whole: Chapter, path: [Pick], sources: [Source]) -> Bool {
  path.size == whole.readings.size and sources.size == path.size and every at, pick in path {
    source_of(pick) == sources[at] and if pick is some(reading) { whole.readings[at].has(reading) }
  }
}

proof fn joins_agree(whole: Chapter, at: Int, before: Pick, after: Pick) {
  require is_pick_for(whole, at - 1, before), is_pick_for(whole, at, after)
  claim score.can_join(before, after)
    == rules.cuts_no_word(whole, source_of(before), source_of(after))
  claim score.join_cost(before, after)
    == rules.join_points(whole, source_of(before), source_of(after))
}

proof fn starts_agree(whole: Chapter, path: [Pick], sources: [Source], count: Int) {
  require is_path_of(whole, path, sources), 0 <= count <= path.size
  claim score.cost_of_first(path, count) == rules.points_of_first(whole, sources, count)
  decreases count

  if count > 0 {
    starts_agree(whole, path, sources, count - 1)
    joins_agree(whole, count - 1, score.picked(path, count - 2), score.picked(path, count - 1))
  }
}

pub proof fn paths_agree(whole: Chapter, path: [Pick], sources: [Source]) {
  require is_path_of(whole, path, sources)
  claim rules.has_usable_words(whole, sources)
  claim score.is_valid(whole.readings, path) == rules.is_valid(whole, sources)
  claim score.cost(path) == rules.points(whole, sources)

  prove every at in 0..path.size + 1 {
    score.can_join(score.picked(path, at - 1), score.picked(path, at))
      == rules.cuts_no_word(whole, rules.source_at(sources, at - 1), rules.source_at(sources, at))
  }

  starts_agree(whole, path, sources, path.size)
  joins_agree(whole, path.size, score.picked(path, path.size - 1), none)
}

spec fn pick_of(whole: Chapter, at: Int, source: Source) -> Pick {
  found = whole.readings.get(at) else return none
  found.first_where(reading => source_of(reading) == source)
}

pub spec fn path_of(whole: Chapter, sources: [Source]) -> [Pick] {
  range_list(0, sources.size).map(at => pick_of(whole, at, rules.source_at(sources, at)))
}

pub proof fn every_edit_is_a_path(whole: Chapter, sources: [Source]) {
  require rules.has_usable_words(whole, sources)
  claim is_path_of(whole, path_of(whole, sources), sources)
}
