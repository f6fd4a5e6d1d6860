// best-takes SCRIPT TAKES [--notes FILE] [--lead-in MS]
//
// Prints an edit list, its score beside the old rule's, and the passages to rerecord.
import cli
import glue
import io
import system
import ./assembly { Assembly }
import ./chapter { Chapter }
import ./lead_in { LeadIn }
import ./notes
import ./report
import ./script
import ./takes { Take }

// Assembles an audiobook chapter from overlapping retakes.
data Options {
  script: cli.File,     // the chapter's text
  takes: cli.File,      // the takes and their timed words, as JSON
  notes: cli.File?,     // what the editor heard, which overrules the takes' words
  lead_in: LeadIn = 0,  // start each clip MS milliseconds before its first word, if there's room
}

Options is cli.Cli {
  script as "SCRIPT", takes as "TAKES", notes as "--notes FILE", lead_in as "--lead-in MS"
}

// The ways that a run can fail. Each one holds the message for the user.
type Failure = bad_input(Text) | python_failed(Text) | write_failed(Text)

fn read_script(file: cli.File) -> List<script.Word> {
  claim if succeeds {
    any io.read_text(path, _) returned text { path == file.path() and result == script.parse(text) }
  }

  text = io.read_text(file.path()) catch e { fail Failure.bad_input(e.unquoted()) }
  words = script.parse(text)
  if words.is_empty() { fail Failure.bad_input("{file}: the script has no words") }
  words
}

fn read_takes(file: cli.File) -> List<Take> {
  claim if succeeds {
    any io.read(path, _) returned source { path == file.path() and result == takes.parse(source) }
  }

  source = io.read(file.path()) catch e { fail Failure.bad_input(e.unquoted()) }
  takes.parse(source) catch e { fail Failure.bad_input("{file}: {e.message}") }
}

// Returns the takes as the editor heard them.
fn read_notes(notes_file: cli.File?, words: [script.Word], recorded: [Take]) -> List<Take> {
  claim if notes_file is none { succeeds and identical(result, recorded) }
  claim if succeeds and notes_file is some(file) {
    any io.read_text(path, _) returned text {
      path == file.path() and identical(result, notes.apply(text, words, recorded))
    }
  }

  file = notes_file else return recorded
  text = io.read_text(file.path()) catch e { fail Failure.bad_input(e.unquoted()) }
  notes.apply(text, words, recorded) catch e {
    fail Failure.bad_input("{file}: line {e.line}: {e.problem.message}")
  }
}

fn run(options: Options) {
  // What's printed is the report on all of the script's words and all of the takes, as the notes
  // leave them, with the lead-in that was asked for.
  claim if succeeds {
    any Assembly.new(whole, lead_in_ms) returned made {
      lead_in_ms == options.lead_in
        and read_script(options.script) returned whole.script
        and (any read_takes(file) returned listed {
          file == options.takes
            and read_notes(options.notes, whole.script, listed) returned whole.takes
        })
        and Chapter.matched returned whole
        and io.printed() == report.text(made).bytes
    }
  }

  words = read_script(options.script)
  recorded = read_notes(options.notes, words, read_takes(options.takes))
  made = Assembly.new(Chapter.matched(words, recorded), options.lead_in) catch e {
    fail Failure.python_failed(match e {
      chapter.BadMatch(_) => "its match doesn't fit the take or the script"
      glue.LibraryError(error) => error.message
    })
  }

  io.write_stdout(report.text(made)) catch e {
    fail Failure.write_failed("the output is incomplete: {e.text()}")
  }
}

// Prints the message on standard error, with any control characters escaped, and returns the code.
fn report_error(exit_code: u8, message: Str) -> u8 {
  io.report(exit_code, "best-takes: {system.unquoted_line(message)}")
}

fn main() -> u8 {
  options = cli.read<Options>("best-takes", reject_repeats: true) catch e { return cli.report(e) }
  run(options) catch failure {
    return match failure {
      :python_failed(message) => report_error(1, "the old module failed: {message}")
      :bad_input(message) => report_error(2, message)
      :write_failed(message) => report_error(3, message)
    }
  }

  0
}
