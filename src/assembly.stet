// Everything that the command reports, and the main claims about it. They prove some of the rules
// in NOTES.md, and README.md says which others are only tested.
part proofs/assembly

import ./agreement { sources_of }
import ./by_ear { Spot }
import ./chapter { Chapter }
import ./edit_list { Clip, Piece }
import ./lead_in { LeadIn }
import ./old_edit { OldEdit }
import ./rerecord { Passage }
import ./rules
import ./score { Pick }
import ./search
import ./spelling
import ./studio { Studio }
import ./takes { Take }

pub type Assembly {
  pub readonly chapter: Chapter,
  pub readonly lead_in_ms: LeadIn,
  pub readonly path: List<Pick>,
  pub readonly pieces: List<Piece>,
  pub readonly passages: List<Passage>,
  pub readonly spots: List<Spot>,
  pub readonly old_edit: OldEdit,
}
  // Each script word is in exactly one piece, in order, and a clip has just its piece's words.
  claim edit_list.spans(@pieces, @chapter.script.size)
  claim every piece in @pieces {
    if piece.clip is some(clip) { edit_list.supplies(@chapter, piece, clip) }
  }

  // The edit list is the path that's scored: it has the path's words and cuts, and no other cuts.
  // Each clip starts as much earlier as the lead-in asks and its take allows.
  claim every piece in @pieces {
    edit_list.follows(@path, piece)
      and lead_in.has_its_times(@chapter, @path, piece, @lead_in_ms)
      and edit_list.is_boundary(@path, piece.end)
  }

  // The listener hears the right word, or it's listed for rerecording.
  claim every piece in @pieces {
    every at in piece.start..piece.end {
      plays_right_word(@chapter, piece, at) or rerecord.is_listed(@passages, at)
    }
  }

  // A sentence is listed, as a whole and once, if and only if it has a missing or misread word.
  claim rerecord.are_apart(@passages, @chapter.script.size)
  claim every at, word in @chapter.script {
    rerecord.is_listed(@passages, at) == has_wrong_word(@chapter, @path, word.sentence)
  }

  // All that's to be checked by ear is listed, once and in order, and nothing else is.
  claim every spot: Spot {
    @spots.has(spot) == by_ear.is_due(@chapter, @path, spot.at, spot.finding)
  }

  claim by_ear.are_in_order(@path, @spots)

  // No splice falls inside a word, and no rejected take is used.
  claim every piece in @pieces {
    if piece.clip is some(clip) {
      @chapter.takes.get(clip.take_index) is some(recording)
        and splits_no_word(recording, clip)
        and not recording.is_rejected
    }
  }

  // No clip holds any part of a stretch that the editor rejected.
  claim every piece in @pieces {
    if piece.clip is some(clip) { edit_list.avoids_rejected(@chapter, clip) }
  }

  // The edit is valid and has README.md's score, and no valid edit of the takes scores better.
  claim rules.is_valid(@chapter, sources_of(@path))
  claim score.cost(@path) == rules.points(@chapter, sources_of(@path))
  claim every rival: [rules.Source] {
    if rules.is_valid(@chapter, rival) { score.cost(@path) <= rules.points(@chapter, rival) }
  }

  // The new edit never scores worse than a valid old one.
  claim if @old_edit is :valid(old_path) { score.cost(@path) <= score.cost(old_path) }

spec fn plays_right_word(whole: Chapter, piece: Piece, at: Int) -> Bool {
  clip = piece.clip else return false
  recording = whole.takes.get(clip.take_index) else return false
  heard = recording.words.get(clip.first_word + at - piece.start) else return false
  whole.script.get(at) is some(written)
    and not spelling.is_mark(heard.text)
    and spelling.key(heard.text) == written.key
}

spec fn has_wrong_word(whole: Chapter, path: [Pick], sentence: Int) -> Bool {
  any at, word in whole.script {
    word.sentence == sentence
      and not rules.is_read_right(whole, at, agreement.source_of(score.picked(path, at)))
  }
}

spec fn splits_no_word(recording: Take, clip: Clip) -> Bool {
  every word in recording.words {
    not (word.start_ms < clip.from_ms < word.end_ms)
      and not (word.start_ms < clip.to_ms < word.end_ms)
  }
}

pub fn Assembly.new(whole: Chapter, lead_in_ms: LeadIn = 0) -> Assembly {
  claim if succeeds {
    identical(result.chapter, whole) and result.lead_in_ms == lead_in_ms
  }

  // The lead-in has no say in the path, or in how that's divided into pieces.
  claim if succeeds {
    result.path == search.best_path(whole.readings)
      and result.pieces
        == edit_list.pieces_of(result.path).map(piece => lead_in.added_to(whole, piece, lead_in_ms))
  }

  // The old edit is the one that the old module chose, and if that's valid, it scores no better.
  claim Studio.latest_take_wins.calls.size <= 1
  claim before Studio.latest_take_wins(_, offered) { old_edit.is_fair_offer(whole, offered) }
  claim if succeeds {
    any Studio.latest_take_wins returned choices {
      old_edit.is_verdict_on(whole, choices, result.old_edit)
        and if rules.is_valid(whole, choices) {
          score.cost(result.path) <= rules.points(whole, choices)
        }
    }
  }

  path = search.best_path(whole.readings)
  pieces = lead_in.pieces_of(whole, path, lead_in_ms)
  passages = rerecord.passages_for(whole.script, path)
  spots = by_ear.spots_in(whole, path)

  proof cheapest_path_is_best_edit(whole, path)
  proof wrong_words_are_listed(whole, path, pieces, passages)
  Assembly {
    chapter: whole,
    lead_in_ms,
    path,
    pieces,
    passages,
    spots,
    old_edit: old_edit.of(whole),
  }
}
