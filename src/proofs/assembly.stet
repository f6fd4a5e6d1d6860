// The search and the list of passages go by a path's readings. These lemmas restate what they give
// in rules.stet's terms, which are those of the assembly's claims.
part of assembly

proof fn cheapest_path_is_best_edit(whole: Chapter, path: [Pick]) {
  require score.is_valid(whole.readings, path)
  require every rival: [Pick] {
    if score.is_valid(whole.readings, rival) { score.cost(path) <= score.cost(rival) }
  }

  claim rules.is_valid(whole, sources_of(path))
  claim score.cost(path) == rules.points(whole, sources_of(path))
  claim every rival: [rules.Source] {
    if rules.is_valid(whole, rival) { score.cost(path) <= rules.points(whole, rival) }
  } by {
    agreement.every_edit_is_a_path(whole, rival)
    agreement.paths_agree(whole, agreement.path_of(whole, rival), rival)
  }

  agreement.paths_agree(whole, path, sources_of(path))
}

proof fn wrong_words_are_listed(
  whole: Chapter,
  path: [Pick],
  pieces: [Piece],
  passages: [Passage],
) {
  require score.is_valid(whole.readings, path)
  require every piece in pieces { piece.end <= path.size and edit_list.follows(path, piece) }
  require every at, word in whole.script {
    rerecord.is_listed(passages, at) == rerecord.has_fault(whole.script, path, word.sentence)
  }

  claim every at, word in whole.script {
    rerecord.is_listed(passages, at) == has_wrong_word(whole, path, word.sentence)
  } by {
    faults_are_wrong_words(whole, path, word.sentence)
  }

  claim every piece in pieces {
    every at in piece.start..piece.end {
      plays_right_word(whole, piece, at) or rerecord.is_listed(passages, at)
    }
  }
}

proof fn faults_are_wrong_words(whole: Chapter, path: [Pick], sentence: Int) {
  require score.is_valid(whole.readings, path)
  claim rerecord.has_fault(whole.script, path, sentence) == has_wrong_word(whole, path, sentence)
}
