// Checks the editor's notes against the takes, and gives the takes as the editor heard them.
import ./corrections { Phrases }
import ./note_syntax { Note, Problem }
import ./script
import ./takes { Correction, Stretch, Take }

// All of the notes so far. Each list has an item for each take.
data Notes {
  fixes: List<List<Correction>>,
  rejected_stretches: List<List<Stretch>>,
  phrases: Phrases,
}

pub data Refusal { line: Int, problem: Problem }

fn find_take(all: [Take], name: Str) -> Size {
  all.find_where(recording => recording.name == name) else fail Problem.unknown_take
}

fn check_within(recording: Take, stretch: Stretch) {
  if stretch.end_ms > recording.length_ms { fail Problem.late_stretch }
}

// The line rejects this stretch of the take that has this name.
spec fn rejects(line: Str, name: Str, stretch: Stretch) -> Bool {
  note_syntax.parse(line) returns some(:reject(named, rejected))
    and named == name
    and rejected == stretch
}

// The line's take is the first that has its name, and a takes file has no name twice.
spec fn rejects_in_take(line: Str, all: [Take], index: Int, stretch: Stretch) -> Bool {
  all.get(index) is some(recording)
    and rejects(line, recording.name, stretch)
    and every earlier in 0..index { all[earlier].name != recording.name }
}

fn Notes.add(edit self, line: Str, written: [script.Word], all: [Take]) {
  require @rejected_stretches.size == all.size
  claim @rejected_stretches.size == all.size
  claim if succeeds {
    every index in 0..all.size {
      every stretch: Stretch {
        @rejected_stretches[index].has(stretch)
          == ((old @rejected_stretches)[index].has(stretch)
            or rejects_in_take(line, all, index, stretch))
      }
    }
  }

  note: Note = note_syntax.parse(line) else return
  match note {
    :fix(name, target, text) => {
      index = find_take(all, name)
      if target is :within(stretch) { check_within(all[index], stretch) }
      corrections.add_fix(edit @fixes[index], all[index].words, target, text)
    }
    :always(phrase) => corrections.add_phrase(edit @phrases, phrase, written)
    :reject(name, stretch) => {
      index = find_take(all, name)
      check_within(all[index], stretch)
      @rejected_stretches[index].push(stretch)
    }
  }
}

spec fn is_same_recording(listed: Take, noted: Take) -> Bool {
  noted.name == listed.name
    and noted.day == listed.day
    and noted.is_rejected == listed.is_rejected
    and noted.length_ms == listed.length_ms
    and noted.near_word == listed.near_word
}

// Nothing is changed until all of the notes have been read, so their order can't matter.
pub fn apply(text: Str, written: [script.Word], all: [Take]) -> List<Take> {
  // Only words and rejected stretches change, so a rejected take stays rejected.
  claim if succeeds {
    result.size == all.size
      and every index, noted in result { is_same_recording(all[index], noted) }
  }

  // A take has a rejected stretch wherever a line says so, and nowhere else.
  claim if succeeds {
    every index, noted in result {
      every stretch: Stretch {
        noted.rejected_stretches.has(stretch)
          == any line in text.lines() { rejects_in_take(line, all, index, stretch) }
      }
    }
  }

  var notes = Notes {
    fixes: List.filled(all.size, []),
    rejected_stretches: List.filled(all.size, []),
    phrases: Map(),
  }

  lines = text.lines()
  for index, line in lines {
    invariant notes.rejected_stretches.size == all.size
      and every take_index, stretches in notes.rejected_stretches {
        every stretch: Stretch {
          stretches.has(stretch)
            == any done in 0..index { rejects_in_take(lines[done], all, take_index, stretch) }
        }
      }

    notes.add(line, written, all) catch problem { fail Refusal { line: index + 1, problem } }
  }

  List.filled_by(all.size, index => {
    found = corrections.all_for(all[index].words, notes.fixes[index], notes.phrases)
    all[index].corrected(found).with_rejected_stretches(notes.rejected_stretches[index])
  })
}
