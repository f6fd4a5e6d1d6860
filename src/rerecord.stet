// Finds the passages that need another recording. A narrator rereads whole sentences.
import ./score { Pick }
import ./script { Word }

// The script's words from `start` up to `end`.
pub data Passage { start: Size, end: Size }

pub fn is_faulty(pick: Pick) -> Bool { pick is not some(reading) or reading.is_misread }

pub spec fn is_listed(passages: [Passage], at: Int) -> Bool {
  any passage in passages { passage.start <= at < passage.end }
}

// The passages are in order among the first `count` words, and no two overlap or touch.
pub spec fn are_apart(passages: [Passage], count: Int) -> Bool {
  every index, passage in passages {
    passage.start < passage.end <= count and (index == 0 or passages[index - 1].end < passage.start)
  }
}

pub spec fn has_fault(words: [Word], path: [Pick], sentence: Int) -> Bool {
  any at, word in words {
    word.sentence == sentence and is_faulty(score.picked(path, at))
  }
}

fn faulty_sentences(words: [Word], path: [Pick]) -> Set<Int> {
  require path.size == words.size
  claim every sentence: Int { result.has(sentence) == has_fault(words, path, sentence) }

  var faulty = Set<Int>()
  for at, word in words {
    if is_faulty(path[at]) { _ = faulty.add(word.sentence) }
  }

  faulty
}

// Sentences that follow each other make one passage.
pub fn passages_for(words: [Word], path: [Pick]) -> List<Passage> {
  require path.size == words.size
  claim are_apart(result, words.size)
  claim every at, word in words {
    is_listed(result, at) == has_fault(words, path, word.sentence)
  }

  faulty = faulty_sentences(words, path)
  var passages = List<Passage>()
  for at, word in words {
    invariant are_apart(passages, at)

    if not faulty.has(word.sentence) { continue }
    if passages.last()?.end == at {
      passages[passages.size - 1].end = at + 1
    } else {
      passages.push(Passage { start: at, end: at + 1 })
    }
  }

  passages
}
