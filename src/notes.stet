// Checks the editor's notes against the takes, and gives the takes as the editor heard them.
import ./corrections
import ./note { Note, Problem }
import ./takes { Correction, Stretch, Take }

// All of the notes so far. Each list has an item for each take.
data Notes { fixes: List<List<Correction>> }

pub data Refusal { line: Int, problem: Problem }

fn find_take(all: [Take], name: Str) -> Size {
  all.find_where(recording => recording.name == name) else fail Problem.unknown_take
}

fn check_within(recording: Take, stretch: Stretch) {
  if stretch.end_ms > recording.length_ms { fail Problem.late_stretch }
}

fn Notes.add(edit self, line: Str, all: [Take]) {
  heard: Note = note.parse(line) else return
  match heard {
    :fix(name, target, text) => {
      index = find_take(all, name)
      if target is :within(stretch) { check_within(all[index], stretch) }
      corrections.add_fix(edit @fixes[index], all[index].words, target, text)
    }
  }
}

// Nothing is changed until all of the notes have been read, so their order can't matter.
pub fn apply(text: Str, all: [Take]) -> List<Take> {
  var notes = Notes { fixes: List.filled(all.size, []) }
  for index, line in text.lines() {
    notes.add(line, all) catch problem { fail Refusal { line: index + 1, problem } }
  }

  List.filled_by(all.size, index => all[index].corrected(notes.fixes[index]))
}
