# Best Takes, Fewest Splices
A narrator rereads the passages that went wrong, so each page of an audiobook ends up with several partial takes. This command works out how to join them into one chapter, with the fewest misreadings and the cleanest splices. It reads the script and a timed list of each take's words, and prints an edit list and the passages to record again. It doesn't touch audio.

## Assembling a chapter
Build the command with Python 3.11 or later installed, and run it on the example. To use it elsewhere, copy the whole of out/.

    stet release -o out/best-takes
    out/best-takes example/script.txt example/takes.json

```text
Edit list
Words  Take            From        To  Text
1-4    mon-1       0:00.250  0:01.920  The tide was out.
5-10   mon-2       0:00.250  0:02.600  Mara walked to the old pier.
11-16  mon-1       0:04.390  0:06.660  Nobody had seen the boat since
17-19  (rerecord)         -         -  Sunday. She waited.

Scores (lower is better)
                 Old   New
Score           3231  3067
Splices            3     2
Changes of day     2     0
Misread words      0     0
Missing words      3     3

To rerecord
Words 11-19 (line 2): Nobody had seen the boat since Sunday. She waited.
  missing: "Sunday. She waited."
```

Lay the clips of the edit list end to end, and ask the narrator for what's under "To rerecord". "Old" is the score of the studio's old rule, which always uses the newest take. The command exits with 0 when it prints a report, 1 if the Python fails, 2 for bad input or an option that's given twice, and 3 if output was lost.

### The script and the takes
The script is UTF-8 text. The takes file is a JSON list of objects like this one, with each day's takes in order from the oldest to the newest.
```json
{"name": "mon-1", "day": "2027-01-04", "length_ms": 1300,
 "words": [{"text": "the", "start_ms": 500, "end_ms": 750}]}
```
An *entry* is one item of a take's `words`. A *mark* is an entry in brackets, such as "[breath]" or "(sighs)", for a sound that isn't speech. Marks are cut out wherever the take can be cut, and so is any speech that isn't matched to the script.

A take may hold several pickups, false starts and rereads. Add `"rejected": true` to a take that mustn't be used. If the script has a take's passage more than once, add `"near_word": 11` to say which one is meant, by the number that the report gives its first word. A second try at a line goes to the same repeat as the first, unless the words around it belong to another.

### The score
| For each | Points |
|-|-|
| missing word | 1000 |
| misread word | 200 |
| splice between two clips | 10, or 40 if they're from different days |
| start or end of a clip | 1 for each 6 ms, rounded up, by which the take's pause there is under 300 ms. That's 50 in mid-breath |

### To check by ear
The report has this section if there are places to listen to. They're in the script's order, and they change no edit and no score.
```text
Before word 5: cut out "to" (take a at 0:01.480)
Before word 9: silence of 1:00.000 (take a at 0:02.560)
```
It lists speech that's cut out at a splice in mid-sentence, such as the "to" of "Monday–Friday", and each pause of more than 3,000 ms within a clip.

## Correcting the takes with notes
`--notes FILE` reads what the editor heard from a UTF-8 file, which has one note to a line, in any order. Blank lines are skipped, and so are those that begin with #.
```text
fix mon-1 0:04.260 = harbour
fix mon-1 0:01.260-0:01.920 = Monday–Friday
always nineteen eighty four = 1984
reject mon-1 0:05.000-0:05.400
```
- **fix** replaces the entries that start at that time, or within that stretch, with one entry that has the new text.
- **always** does the same in every take, wherever whole entries have just those words. It's refused if the script itself has them.
- **reject** rules out a stretch of a take. Neither edit uses a word that overlaps it, and no clip plays through it.

Write times as the report prints them. A note that can't be applied stops the run, with its line's number and the reason. NOTES.md has the exact rules.

## Starting clips earlier
A clip starts halfway through the pause before its first word, and keeps a second of it at most. `--lead-in MS` starts each clip MS milliseconds before that word, unless it starts earlier already. MS is a whole number from 0 to 2000. So after a pause of 600 ms, the clip of a word at 0:04.000 starts at 0:03.700, or at 0:03.600 with `--lead-in 400`. Only the From column changes.

A lead-in stops at the take's start, at the end of a rejected stretch, and at the end of the previous word or mark, or 150 ms after that if it's listed as taking no time.

## Limits, and what to do about them
**The command trusts what it's given.**
- Nothing checks a note against the sound, so a wrong `fix` or `always` can pass a misreading as right. Listen before you write one.
- Words are compared by their spelling, so "us" passes for "US". Check such words by ear.
- A sound is only a mark if it's one entry in brackets. So "\*sighs\*", or "(clears" and "throat)", can stand in for words of the script, and a spoken "(really)" is sent back. Use `fix` to put either right.
- A blank entry that has times counts as a sound, and makes a splice. Delete it from the takes file.

**The matching can go wrong, and a doubtful placing isn't reported.** Unless a case says otherwise, list the good reading as a take of its own, with `near_word` if the script has it twice.
- With no `near_word`, a pickup of a repeated line goes to the first repeat. One `near_word` serves a whole take, and its other repeated lines go nearest to the readings beside them. A stray word, such as "again", can draw a try to a repeat that has that word beside it.
- A reading with under four right words, such as "Nobody came.", is usually left out if it shares a take with other speech.
- A short false start can make a whole take match nothing, if the good reading has a slip too. That happens with "Mara walked to, sorry, let me try again, Mara walked to, um, the old pier".
- A pickup can be taken for the sentence that follows the reading before it, if it's the same as that sentence's first words or one word different. A fumble that makes exactly another sentence can be taken for a pickup of that one.
- Where the script has a line twice running, a second try can be taken for the second line, and a slip between the two lines for a second try.
- Chatter after a take's last line, such as "How was that?", can get into the edit as a misreading of the next sentence. A false start or a fumbled pickup can likewise give a word or two to its neighbor. `reject` those words.
- If a few words are said twice and only the second time is rejected, they can be called missing. Also `fix` the second time to a mark, such as "[fumble]".

**The report can ask for too much or too little.**
- A tightly trimmed pickup can lose to the misreading that it mends, since its two splices can cost over 200 points. The sentence is then sent back again. `reject` the misread word, or leave 300 ms of silence at each end of a pickup.
- A dialogue tag after "?" or "!", such as "she asked.", is sent back by itself. Ask the narrator for the whole line.
- Speech that's cut out between sentences, beside a gap or at either end of the chapter isn't listed under "To check by ear". The stop of "Prof. Smith" counts as a sentence's end. Listen to those cuts if the script has abbreviations or signs there.

**A note can do more or less than you meant.**
- A fix replaces all that starts at its time, which may be the whole of "well-noun", or a word before it that takes no time. Give the new text for all of it, as in "= well-known".
- A comment after a fix becomes part of its text. Put comments on lines of their own.
- A carriage return alone doesn't end a line of the notes or the script, so notes that begin with a comment are then all skipped. Save both files with LF or CR LF.

**A lead-in can be shorter or longer than you'd want.**
- It's shorter where there's no room, as after a "[breath]", and the report doesn't say so. Move such a start by hand.
- It can come within 150 ms of a word that takes no time, if a short entry such as "[click]" follows that word. `reject` the stretch that should stay out.

**The matching is slow on a long chapter.** It takes about 10 seconds for 20,000 words in 470 takes, and its time grows with the square of the chapter's length. Split a much longer text into chapters.

## What's proved
These hold for every run that prints a report, whatever the Python answers. They go by the takes' word lists as the notes correct them, and by the words that the Python matched. So they can't know of a sound that a list leaves out, or of a good reading that the matching missed. Reading the files and printing the report are only tested, and so is what counts as the same word.

**The edit**
- The clips and gaps cover each script word exactly once and in order. A clip holds one reading of each of its words, and no part of any other word.
- Each word is either read as it's written or listed for rerecording. A sentence is listed, whole and once, if and only if the edit has a word of it missing or misread.
- No clip is from a rejected take, or holds any part of a rejected stretch, even in the pause that it keeps.
- "To check by ear" has each run of unmatched words beside a splice in mid-sentence, unless it's all marks, and each pause of over 3,000 ms in a clip. Each is there once for its place, in order, and nothing else is.

**The cuts**
- No cut falls inside a word, and no clip lasts 0 ms.
- A take can be cut wherever two words don't overlap, but needs a pause of 300 ms beside a word that's listed as taking no time. If that word is in the clip, those 300 ms have to be clear of rejected stretches.
- Without a lead-in, a clip keeps half of the pause at each end, up to a second. A pause stops at a rejected stretch.
- With one, each clip starts where "Starting clips earlier" says, and nothing else in the edit changes. A lead-in of 0 moves no clip, and a longer one never starts a clip later.

**The scores.** An edit is valid if it uses only matched words, plays nothing that's rejected, and cuts only where a take can be cut.
- Both scores follow the table above, from the takes' own times and days. No valid edit scores better than the new one.
- The old edit is the one that the old module chose, from all the matched words that aren't rejected. It's called valid if and only if it is.

**The takes and the notes**
- A takes file of the right form is accepted if its names differ, and each take's words are in order and end within it.
- Each take keeps its name, day, length, `near_word` and `rejected` flag, whatever the notes say.
- Before any notes, each entry keeps its times. The only entries that are left out are a lone `, . ; : ! ?`, and other punctuation that takes no time.
- A stretch is rejected wherever a `reject` says, and nowhere else.
- The old module is asked about every take, and its matches are used as it gave them.

Two things are checked on every run. A match that doesn't fit the take or the script stops the run, and so does a failed index or sum, since it isn't proved that the program never panics.

## What's only tested
- Reading the options and the files is only tested, and so is keeping one day's takes in the file's order.
- It's only tested what counts as a word, a mark or a sentence, how a compound is split, and which spellings are the same word.
- It's only tested which notes are refused, which entries a `fix` or an `always` replaces, and that the notes' order doesn't matter. test/noted_chapters.py corrects 330 short chapters by hand, and expects the same reports.
- The Python's matching and its old rule are only tested, by src/studio.tests. That includes the rule that marks never move a right word.
- A tie goes to the newer take. A slow model in src/assembly.tests checks that by trying every edit of small chapters.
- The printed report is checked by test/playback.py, which plays back its edit list and works out every other line again. It runs on chapters of 20,000 words and on 330 short ones, all of plain words and marks.

## Changing the program
NOTES.md has the rules that must always hold, and the details that are left out here. The main claims are in src/assembly.stet, and src/rules.stet says what a valid edit and its score are. Check a change with `stet prove --thorough` and `stet test --thorough --scripts`.

**studio/latest_take.py stands in for the studio's own module,** so the matching and the old score are the stand-in's. Its first lines describe its passes. To use another module, list it in requirements.txt and call it from the two functions in src/studio.py. It runs in a sandbox, with no access to your files or the network.
