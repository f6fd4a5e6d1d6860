// Calls the studio's old Python module, studio/latest_take.py. studio.py answers the port.
import glue

pub port Studio {
  // For each word that was heard, returns the index of the script word that it's a reading of, or
  // none for a fumble or an aside. `near` chooses between passages that have the same words.
  match_take(script: [Text], heard: [Text], near: Int?) readonly -> List<Int?>
    fails glue.LibraryError
}
