import ./readings
import ./samples { chapter_of, rejecting, spoken }

// Where a clip of the take's last word starts.
fn last_start(recording: Take, lead_in_ms: LeadIn) -> Milliseconds {
  first_word = recording.words.size - 1
  cut = readings.cut_before(recording, first_word) else panic("the sample can be cut there")
  clip = Clip { take_index: 0, first_word, from_ms: cut.at_ms, to_ms: recording.length_ms }
  start_ms(recording, clip, lead_in_ms)
}

test "a clip starts the lead-in before its first word, unless it starts earlier already" {
  recording = Take.new(spoken("a", "+3200 one +600 two"))
  expect last_start(recording, 400) == 3600
  expect last_start(recording, 301) == 3699
  expect last_start(recording, each(0, 250, 300)) == 3700
}

test "a lead-in can be over a second, but stops at the take's start" {
  expect last_start(Take.new(spoken("a", "+5000 one")), 2000) == 3000
  expect last_start(Take.new(spoken("a", "+150 one")), each(150, 151, 2000)) == 0
}

test "a lead-in stops at the end of the word or the sound before it" {
  before = each("um", "[breath]", "****", "well-known")
  recording = Take.new(spoken("a", "{before} +600 one"))
  expect last_start(recording, 599) == 801
  expect last_start(recording, each(600, 601, 800, 2000)) == 800
  expect last_start(Take.new(spoken("a", "{before} one", pace: :tight)), 2000) == 600
}

test "a lead-in goes through lone punctuation" {
  expect last_start(Take.new(spoken("a", "um , one")), 2000) == 800
}

test "a lead-in stays 150 ms clear of an earlier word that takes no time" {
  recording = Take.new(spoken("a", each("^um +400 one", "^[cough] +400 ^one"), pace: :tight))
  expect last_start(recording, 249) == 551
  expect last_start(recording, each(250, 251, 400, 2000)) == 550
}

test "a lead-in stops at the nearest rejected stretch, and minds no other" {
  listed = spoken("a", "um +1200 one")
  expect last_start(rejecting(listed, [(900, 1000), (1100, 1300), (950, 1200)]), 2000) == 1300
  expect last_start(rejecting(listed, [(1100, 1300)]), 699) == 1301
  expect last_start(rejecting(listed, [(1900, 2000)]), 2000) == 2000
  expect last_start(rejecting(listed, [(0, 700), (2200, 2300)]), 2000) == 800
}

test "after a rejected word that takes no time, a lead-in keeps clear of both word and stretch" {
  listed = spoken("a", "^[cough] +400 one", pace: :tight)
  expect last_start(rejecting(listed, [(350, 450)]), 2000) == 550
  expect last_start(rejecting(listed, [(350, 600)]), 2000) == 600
}

test "a piece changes only in where its clip starts, and a gap doesn't change" {
  whole = chapter_of("One two.", [spoken("a", "one", pace: :tight)])
  clip = Clip { take_index: 0, first_word: 0, from_ms: 200, to_ms: 800 }
  expect added_to(whole, Piece { start: 0, end: 1, clip }, 300)
    == Piece { start: 0, end: 1, clip: Clip { ..clip, from_ms: 100 } }

  gap = Piece { start: 1, end: 2, clip: none }
  expect added_to(whole, gap, 300) == gap
}
