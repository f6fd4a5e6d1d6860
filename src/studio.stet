// Calls the studio's old Python module, studio/latest_take.py. studio.py answers the port.
import glue

pub port Studio {
  // For each word of a take, returns the index of the script word that it's a reading of, or
  // none for a fumble or an aside. `near` chooses between passages that have the same words.
  match_take(script: [Text], sentence_starts: [Size], take_words: [Text], near: Int?) readonly
    -> List<Int?> fails glue.LibraryError

  // The old rule. `takes` has each take's places, oldest first, or none for a rejected one. For
  // each script word, this returns the indexes of a take and of a word in it.
  latest_take_wins(word_count: Int, takes: [List<Int?>?]) readonly -> List<(Int, Int)?>
    fails glue.LibraryError
}
