// Writes an assembly out for the editor. Words are numbered from 1 here.
import printf
import unicode
import ./assembly { Assembly }
import ./by_ear { Spot }
import ./chapter { Chapter }
import ./edit_list { Piece }
import ./rerecord { Passage }
import ./score { Flaw, Pick }
import ./script
import ./takes { Milliseconds }

pub fn text(made: Assembly) -> Text {
  var sections = List<Text>()
  sections.push("Edit list\n" + edit_table(made))
  sections.push("Scores (lower is better)\n" + score_table(made))
  sections.push("To rerecord\n" + passage_list(made))

  if not made.spots.is_empty() {
    lines = made.spots.map(spot => describe_spot(made.chapter, spot))
    sections.push("To check by ear\n" + lines.join(""))
  }

  strays = unmatched_takes(made.chapter)
  if not strays.is_empty() {
    sections.push("Takes that match nothing in the script\n" + strays)
  }

  sections.join("\n")
}

// Scripts and takes may hold control characters, which mustn't reach a terminal or forge a line.
fn line(content: Str) -> Text {
  printf.replace_control_chars(content.replace("\n", " ")) + "\n"
}

fn clock(ms: Milliseconds) -> Text {
  "{ms / 60_000}:{(ms / 1000 % 60).zero_pad(2)}.{(ms % 1000).zero_pad(3)}"
}

fn word_range(start: Size, end: Size) -> Text {
  if end - start == 1 { "{end}" } else { "{start + 1}-{end}" }
}

// Shows how a long passage begins and ends, which is what an editor listens for.
fn shorten<T>(words: [T], quote: fn([T]) -> Text) -> Text {
  if words.size <= 9 { return quote(words) }
  "{quote(words.first_items(4))} … {quote(words.last_items(4))}"
}

fn excerpt(words: [script.Word]) -> Text { shorten(words, script.quote) }

fn edit_table(made: Assembly) -> Text {
  header: List<Text> = ["Words", "Take", "From", "To", "Text"]
  rows = made.pieces.map(piece => edit_row(made.chapter, piece))
  unicode.format_table([header] + rows, [:left, :left, :right, :right])
}

fn edit_row(whole: Chapter, piece: Piece) -> List<Text> {
  numbers = word_range(piece.start, piece.end)
  words = excerpt(whole.script[piece.start..piece.end])
  clip = piece.clip else return [numbers, "(rerecord)", "-", "-", words]
  [numbers, whole.takes[clip.take_index].name, clock(clip.from_ms), clock(clip.to_ms), words]
}

table Measure | label: Str {
  points      | "Score"
  splices     | "Splices"
  day_changes | "Changes of day"
  misread     | "Misread words"
  missing     | "Missing words"
}

fn Measure.of(self, path: [Pick]) -> Int {
  match self {
    :points => score.total(path)
    :splices => count_joins(path, score.is_splice)
    :day_changes => count_joins(path, score.changes_day)
    :misread => path.count(pick => pick?.is_misread == true)
    :missing => path.count(pick => pick is none)
  }
}

fn count_joins(path: [Pick], is_counted: fn(Pick, Pick) -> Bool) -> Int {
  var count = 0
  for at in 1..path.size {
    if is_counted(path[at - 1], path[at]) { count += 1 }
  }

  count
}

fn score_table(made: Assembly) -> Text {
  var rows: List<List<Text>> = [["", "Old", "New"]]
  for measure in Measure.all {
    old_value = if made.old_edit.path() is some(path) { "{measure.of(path)}" } else { "-" }
    rows.push([measure.label, old_value, "{measure.of(made.path)}"])
  }

  scores = unicode.format_table(rows, [:left, :right, :right])
  :invalid(flaw, _) = made.old_edit else return scores
  scores + line("The old edit isn't valid: {describe(flaw, made.path.size)}.")
}

fn describe(flaw: Flaw, word_count: Size) -> Text {
  match flaw {
    :wrong_length => "it has more or fewer words than the script"
    :not_a_reading(at) => "word {at + 1} is from a rejected take, or isn't a reading of that word"
    :cut_in_word(at) if at == word_count => "its last cut falls inside a word"
    :cut_in_word(at) => "the cut before word {at + 1} falls inside a word"
  }
}

fn passage_list(made: Assembly) -> Text {
  if made.passages.is_empty() { return "Nothing.\n" }
  made.passages.map(passage => describe_passage(made, passage)).join("")
}

fn describe_passage(made: Assembly, passage: Passage) -> Text {
  words = made.chapter.script
  place = "Words {word_range(passage.start, passage.end)} (line {words[passage.start].line})"
  var lines = line("{place}: {script.quote(words[passage.start..passage.end])}")
  var at = passage.start
  while at < passage.end {
    start = at
    at += 1
    if made.path[start] is some(reading) {
      if not reading.is_misread { continue }
      recording = made.chapter.takes[reading.take_index]
      heard = recording.words[reading.word_index]
      found = "take {recording.name} has \"{heard.text}\" at {clock(heard.start_ms)}"
      lines.add(line("  misread: \"{excerpt(words[start..at])}\" ({found})"))
    } else {
      while at < passage.end and made.path[at] is none { at += 1 }
      lines.add(line("  missing: \"{excerpt(words[start..at])}\""))
    }
  }

  lines
}

fn describe_spot(whole: Chapter, spot: Spot) -> Text {
  (what, take_index, start_ms) = match spot.finding {
    :cut_out(run) => {
      cut_out = whole.takes[run.take_index].words[run.start..run.end]
      said = shorten(cut_out, words => words.map(word => word.text).join(" "))
      ("cut out \"{said}\"", run.take_index, cut_out[0].start_ms)
    }
    :silence(pause) => ("silence of {clock(pause.length_ms)}", pause.take_index, pause.start_ms)
  }

  place = "take {whole.takes[take_index].name} at {clock(start_ms)}"
  line("Before word {spot.at + 1}: {what} ({place})")
}

fn unmatched_takes(whole: Chapter) -> Text {
  var names = ""
  for index, recording in whole.takes {
    if not recording.is_rejected and whole.places[index].all(place => place is none) {
      names.add(line(recording.name))
    }
  }

  names
}
