// Checks the editor's notes against the takes, and gives the takes as the editor heard them.
import ./corrections { Phrases }
import ./note { Note, Problem }
import ./script
import ./takes { Correction, Stretch, Take }

// All of the notes so far. Each list has an item for each take.
data Notes { fixes: List<List<Correction>>, barred: List<List<Stretch>>, phrases: Phrases }

pub data Refusal { line: Int, problem: Problem }

fn find_take(all: [Take], name: Str) -> Size {
  all.find_where(recording => recording.name == name) else fail Problem.unknown_take
}

fn check_within(recording: Take, stretch: Stretch) {
  if stretch.end_ms > recording.length_ms { fail Problem.late_stretch }
}

fn Notes.add(edit self, line: Str, written: [script.Word], all: [Take]) {
  heard: Note = note.parse(line) else return
  match heard {
    :fix(name, target, text) => {
      index = find_take(all, name)
      if target is :within(stretch) { check_within(all[index], stretch) }
      corrections.add_fix(edit @fixes[index], all[index].words, target, text)
    }
    :always(phrase) => corrections.add_phrase(edit @phrases, phrase, written)
    :reject(name, stretch) => {
      index = find_take(all, name)
      check_within(all[index], stretch)
      @barred[index].push(stretch)
    }
  }
}

// Nothing is changed until all of the notes have been read, so their order can't matter.
pub fn apply(text: Str, written: [script.Word], all: [Take]) -> List<Take> {
  var notes = Notes {
    fixes: List.filled(all.size, []),
    barred: List.filled(all.size, []),
    phrases: Map(),
  }

  for index, line in text.lines() {
    notes.add(line, written, all) catch problem { fail Refusal { line: index + 1, problem } }
  }

  List.filled_by(all.size, index => {
    found = corrections.all_for(all[index].words, notes.fixes[index], notes.phrases)
    all[index].corrected(found).barring(notes.barred[index])
  })
}
