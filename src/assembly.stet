// Everything that the command reports. The claims here are the rules in NOTES.md.
import ./agreement { sources_of }
import ./chapter { Chapter }
import ./edit_list { Clip, Piece }
import ./old_edit { OldEdit }
import ./rerecord { Passage }
import ./rules
import ./score { Pick }
import ./search
import ./spelling

pub type Assembly {
  pub readonly chapter: Chapter,
  pub readonly path: List<Pick>,
  pub readonly pieces: List<Piece>,
  pub readonly passages: List<Passage>,
  pub readonly old_edit: OldEdit,
}
  // Each script word is in exactly one piece, in order, and a clip has just its piece's words.
  claim edit_list.spans(@pieces, @chapter.script.size)
  claim every piece in @pieces {
    if piece.clip is some(clip) { edit_list.supplies(@chapter, piece, clip) }
  }

  // The listener hears the right word, or it's listed for rerecording.
  claim every piece in @pieces {
    every at in piece.start..piece.end {
      is_read_right(@chapter, piece, at) or rerecord.is_listed(@passages, at)
    }
  }

  // Only a sentence with a missing or misread word is listed.
  claim every at, word in @chapter.script {
    if rerecord.is_listed(@passages, at) {
      rerecord.has_fault(@chapter.script, @path, word.sentence)
    }
  }

  // No splice falls inside a word, and no rejected take is used.
  claim every piece in @pieces {
    if piece.clip is some(clip) { does_no_harm(@chapter, clip) }
  }

  // The edit is valid and has README.md's score, and no valid edit of the takes scores better.
  claim rules.is_valid(@chapter, sources_of(@path))
  claim score.cost(@path) == rules.points(@chapter, sources_of(@path))
  claim every rival: [rules.Source] {
    if rules.is_valid(@chapter, rival) { score.cost(@path) <= rules.points(@chapter, rival) }
  }

  // The new edit never scores worse than a valid old one.
  claim if @old_edit is :valid(old_path) { score.cost(@path) <= score.cost(old_path) }

spec fn is_read_right(whole: Chapter, piece: Piece, at: Int) -> Bool {
  clip = piece.clip else return false
  recording = whole.takes.get(clip.take_index) else return false
  heard = recording.words.get(clip.first_word + at - piece.start) else return false
  whole.script.get(at) is some(written) and spelling.key(heard.text) == written.key
}

spec fn does_no_harm(whole: Chapter, clip: Clip) -> Bool {
  recording = whole.takes.get(clip.take_index) else return false
  not recording.is_rejected and every word in recording.words {
    not (word.start_ms < clip.from_ms < word.end_ms)
      and not (word.start_ms < clip.to_ms < word.end_ms)
  }
}

pub fn Assembly.new(whole: Chapter) -> Assembly {
  claim if succeeds { identical(result.chapter, whole) }

  // The edit list is the path that's scored.
  claim if succeeds {
    every piece in result.pieces { edit_list.follows(result.path, piece) }
  }

  path = search.best_path(whole.readings)
  proof agreement.paths_agree(whole, path, sources_of(path))
  prove every rival: [rules.Source] {
    if rules.is_valid(whole, rival) { score.cost(path) <= rules.points(whole, rival) }
  } by {
    agreement.every_edit_is_a_path(whole, rival)
    agreement.paths_agree(whole, agreement.path_of(whole, rival), rival)
  }

  pieces = edit_list.pieces_of(path)
  prove every piece in pieces {
    if piece.clip is some(clip) { edit_list.supplies(whole, piece, clip) }
  } by {
    edit_list.clips_supply_their_words(whole, path, piece)
  }

  Assembly {
    chapter: whole,
    path,
    pieces,
    passages: rerecord.passages_for(whole.script, path),
    old_edit: old_edit.of(whole),
  }
}
