# Best Takes, Fewest Splices
Assembles an audiobook chapter from overlapping retakes. Python matches each take's timed words to the script, and the command searches for the edit with the fewest misreadings and the cleanest joins. It prints the edit list, its score beside that of the old latest-take-wins rule, the passages to record again, and the places to check by ear. It doesn't touch audio.

Build it with Python 3.11 or later installed, and ship the whole of out/.

    stet release -o out/best-takes
    out/best-takes example/script.txt example/takes.json

```text
Edit list
Words  Take            From        To  Text
1-4    mon-1       0:00.250  0:01.920  The tide was out.
5-10   mon-2       0:00.250  0:02.600  Mara walked to the old pier.
11-16  mon-1       0:04.390  0:06.660  Nobody had seen the boat since
17-19  (rerecord)         -         -  Sunday. She waited.

Scores (lower is better)
                 Old   New
Score           3231  3067
Splices            3     2
Changes of day     2     0
Misread words      0     0
Missing words      3     3

To rerecord
Words 11-19 (line 2): Nobody had seen the boat since Sunday. She waited.
  missing: "Sunday. She waited."
```

It exits with 0 when it prints a report, 1 if the Python fails, 2 for bad input or an option that's given twice, and 3 if output was lost.

## Input
The script is UTF-8 text. The takes are a JSON list of objects like this one:
```json
{"name": "mon-1", "day": "2027-01-04", "length_ms": 1300,
 "words": [{"text": "the", "start_ms": 500, "end_ms": 750}]}
```
A take may also have `"rejected": true`. If the script has its passage more than once, add `"near_word": 11` to say which one is meant, by the number that the report gives its first word. A doubtful placing isn't reported, so with no `near_word` a pickup of "He nodded." goes to the first place that has those words. List one day's takes from the oldest to the newest.

Each listed word is judged alone, so a mark for a sound that isn't speech has to be one entry, in brackets, such as "[a door slams shut]" or "(sighs)". Otherwise it counts as speech and can stand in for a word of the script, as "\*sighs\*", both of "(clears" and "throat)", and the middle of "[a", "door", "slams", "shut]" do. A spoken word that's listed as "(really)" counts as a mark.

Right words are matched just as they would be with no marks, and the marks are cut out wherever the take can be cut. One that fills the place of a word that wasn't said is a misreading. Silent punctuation in an entry doesn't count, with or without spaces, so "out —" is "out".

## Several readings in one take
A take may hold several pickups, false starts and rereads. A word that fits both the end of one reading and the start of the next goes where it makes whole sentences. A line that's started again, or said twice running, goes to the same repeat each time, unless the words around it belong to another.

The matching goes by the words alone, and **a doubtful placing isn't reported.** It can go wrong in these cases. For each, list the good reading as a take of its own, with `near_word` if the script has it twice.
- A reading with under four right words, such as "Nobody came.", is usually left out if it shares a take with other speech, since it could be chatter.
- A pickup can be taken for the sentence that follows the reading before it. That happens if it's the same as that sentence's first words, or if it's one word different and the take then reads on from there.
- A fumble that makes exactly another sentence of the script can be taken for a pickup of that one.
- A fumbled pickup, or a false start, can still give a word or two to a neighbor that it doesn't belong to. If those get into the edit, `reject` them.
- One `near_word` serves a whole take. Any other repeated line in it goes to the repeat that's nearest to the readings beside it.
- A stray word, such as "then" or "again", draws a try to another repeat if the script has that word beside it.
- Where the script has a line twice running, a second try that comes straight after the first is taken for the second line. A slip between the two lines can be taken for a second try, unless the take has the words on both sides of them.

## The editor's notes
`--notes FILE` takes a UTF-8 text of what the editor heard, one note to a line, in any order. Blank lines, and those that begin with #, are skipped.
```text
fix mon-1 0:04.260 = harbour
fix mon-1 0:01.260-0:01.920 = Monday–Friday
always nineteen eighty four = 1984
reject mon-1 0:05.000-0:05.400
```
**Notes are trusted.** Nothing checks them against the sound, so a wrong `fix` or `always` can pass a misreading as right, and it won't be listed for rerecording.

Times are written as the report prints them, and a take's name may have spaces. The new text is all that follows the first " = ". An entry is one item of a take's `words`.
- **fix** replaces the entries that start at that time, or at or after a stretch's start and before its end. They become one entry with the new text, from the first one's start to the last one's end. That's matched like any other, and if it has several words they can't be cut apart.
- **always** does the same in every take, to each run of whole entries that has just those words, so it also finds "Eighty-four". It goes from the take's start, and uses the longest run that begins at each entry. Every fix goes first. A run has no mark, no entry that another note replaced, and no pause of over 3,000 ms. It's fine if there's none.
- **reject** rules out a stretch of a take, and changes no matching. Neither edit uses a word that overlaps it after the corrections, though one may touch it. No clip plays through it, so going on beyond it is a splice. For a cut beside it, the pause is only the silence between the word and the stretch. Stretches may overlap.

Both edits use the corrected takes. Notes on a rejected take are checked, and never bring it back. The notes are refused, with exit 2 and the line's number, for:
- a line in none of these forms, an unknown take, or new text with no word or mark
- a stretch that doesn't end after it starts, or ends after its take
- a fix that finds no entry, spans a pause of over 3,000 ms, or shares an entry with an earlier fix
- an always whose left side has no words, has a mark, has the same words as an earlier one's, or is in the script

## A lead-in
A clip starts halfway through the pause before its first word, and keeps a second of it at most. `--lead-in MS` starts each clip MS milliseconds before that word, as the notes correct it, unless the clip starts earlier already. MS is a whole number from 0 to 2000, and any other value is refused with exit 2. So after a pause of 600 ms, a word at 0:04.000 has From 0:03.700, or 0:03.600 with `--lead-in 400`, and still 0:03.700 with `--lead-in 250`.

**A lead-in is shorter if there's no room for it,** and the report doesn't say so. It stops at the nearest of these:
- the take's start
- the end of the take's previous word, or of a mark such as "[breath]", or 150 ms after one that's listed as taking no time
- the end of a rejected stretch

Only the From column changes. The takes are chosen, and both edits are scored, by the takes' own pauses.

## The score
| For each | Points |
|-|-|
| missing word | 1000 |
| misread word | 200 |
| splice between two clips | 10, or 40 if they're from different days |
| start or end of a clip | 1 for each 6 ms, rounded up, by which the take's pause there is under 300 ms. That's 50 in mid-breath |

## To check by ear
This section follows "To rerecord" if it has any lines. They're in the script's order.
```text
Before word 5: cut out "to" (take a at 0:01.480)
Before word 9: silence of 1:00.000 (take a at 0:02.560)
```
Whatever isn't matched to the script is cut out, even the "to" of "Monday–Friday". So at a splice between two words of one sentence, the report quotes the unmatched words that directly follow the first clip in its take, and then those that directly precede the second. Each run reaches to the next matched word or the take's edge, and has the time when it starts. One that's all marks isn't listed, and one that's on both sides is listed once.

**Nothing is listed for a splice between sentences, or for a cut beside a gap** or at either end of the chapter. Speech that's cut out there goes without a warning.

Each pause of more than 3,000 ms between two words of one clip is listed with its length and its start, whether or not a sentence ends there. It stays in the edit, and costs no points.

## The old module
**studio/latest_take.py stands in for the studio's own module,** so the matching and the old score are the stand-in's. To use another, list it in requirements.txt and call it from the two functions in src/studio.py. The matching is also told where each sentence starts. It runs in a sandbox, with no access to your files or the network. The stand-in takes about 10 seconds to match a 20,000-word chapter with 470 takes, or 3 if it's all one take, and its time grows with the square of the chapter's length. The rest takes 0.2 seconds.

## What's proved
These hold for every run that prints a report, with or without a lead-in, whatever the Python answers. They share three limits:
- They go by the takes' word lists, as the notes correct them, and can't know of a sound that a list leaves out or mistimes.
- They go by the words that the Python matched. It isn't proved to find a good reading, or to put one in the right scene, so a sentence that was read well can still be listed for rerecording. "Several readings in one take" and REVIEWS.md have such cases.
- Reading the files and printing the report are only tested. So is what counts as a word, a mark, a sentence or the same spelling.

**The edit**
- The clips and gaps cover each script word exactly once and in order. A clip holds one reading of each of its words, and no part of any other word.
- Each word is either read as it's written or listed for rerecording. A sentence is listed, whole and once, if and only if the edit has a word of it missing or misread.
- No clip is from a rejected take, or holds any part of a rejected stretch, even in the pause that it keeps.
- "To check by ear" has each run of unmatched words beside a splice in mid-sentence, unless it's all marks, and each pause of over 3,000 ms in a clip. Each is there once for its place, in order, and nothing else is.

**The cuts**
- No cut falls inside a word, and no clip lasts 0 ms.
- A take can be cut wherever two words don't overlap, but needs a pause of 300 ms beside a word that's listed as taking no time. If that word is in the clip, those 300 ms have to be clear of rejected stretches.
- Without a lead-in, a clip keeps half of the pause at each end, up to a second. A pause stops at a rejected stretch.
- With one, each clip starts where "A lead-in" says. The 150 ms after a word that takes no time are only proved if it's the last entry before the clip.
- A lead-in changes nothing in the edit but where clips start. One of 0 moves none, and a longer one never starts a clip later.

**The scores.** An edit is valid if it uses only matched words, plays nothing that's rejected, and cuts only where a take can be cut.
- Both scores follow the table above, from the takes' own times and days. No valid edit scores better than the new one.
- The old edit is the one that the old module chose. It chooses from all the matched words, less those that are in a rejected take or overlap a rejected stretch. Its edit is called valid if and only if it is, and then it scores no better than the new one.

**The takes and the notes**
- A takes file of the right form is accepted if its names differ, and each take's words are in order and end within it.
- Each take keeps its name, day, length, `near_word` and `rejected` flag, whatever the notes say.
- Before any notes, each entry keeps its times. The only entries that are left out are a lone `, . ; : ! ?`, and other punctuation that takes no time. The parts of a compound all get its times, but it's only tested that no part is lost.
- A stretch is rejected wherever a `reject` says, and nowhere else. It's only tested that `fix` and `always` change the right words and leave the others alone.
- The old module is asked about every take, and its matches are used as it gave them.

The main claims are in src/assembly.stet. src/rules.stet says what a valid edit and its score are, and src/by_ear.stet says what's to be checked by ear.

## What's checked on every run
- A match that doesn't fit the take or the script stops the run.
- It isn't proved that the program never panics. A failed index or sum stops it before anything is printed.

## What's only tested
- Reading the options, and refusing a bad `--lead-in` or an option that's given twice.
- Decoding the JSON, which takes any times for a lone `, . ; : ! ?`, and that one day's takes keep the file's order.
- Parsing the notes, which of them are refused, which entries a `fix` or an `always` replaces, and that their order doesn't matter. test/noted_chapters.py corrects 330 short chapters by hand, expects the same reports from the notes in two orders, and plays them back.
- What counts as a word, a mark or a sentence, how a compound is split, and which spellings are the same word. src/spelling.tests has a table of those, and tries every silent mark of punctuation beside a word, with and without spaces.
- The Python's matching and its old rule. A word that it fails to match is listed for rerecording, though the narrator may have read it well. A word that it matches in the wrong scene is used there, if it's the same word. src/studio.tests checks that marks move no right word in generated takes, that 200 chapters' pickups and rereads keep their own words, and that each kind of second try goes to its repeat.
- That a tie goes to the newer take. A slow model tries every edit of small chapters and compares.
- Printing, including the counts and the reason that an old edit is invalid. test/playback.py plays back the printed edit list, and works out every other line of the report from that and the old module's choices. It runs on a 20,000-word chapter and on 330 short ones, all of plain words and marks. It also checks that a lead-in changes just the From column, and by how much.
