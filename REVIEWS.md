# Reviews
Bugs 1, 2, 4, 6 and 7 have been fixed since, and 5, 8 and 9 are open. Bug 3's take is now placed, but not if it has "um" for its "[breath]". Of the owner's points, a second `--notes` is now refused, a listed mark is meant to stop a lead-in, a line that's read twice supplies one repeat, and marks no longer lose a short pickup. A timed blank entry is now matched as a mark is, but still makes a splice.

## 2027-01-09, of c7929dd
I ran the built program on about 80 pairs of spellings, on marks, false starts and repeated passages, on notes with lead-ins, and on bad options, odd files and a full disk. I also ran 250 generated chapters with restarts, and a dozen large ones. Those of 20,000 words took at most 8 s, and one of 100,000 took 17 s. Nothing panicked, and I found no cut inside a word and no wrong score.

### Bugs, worst first
Unless times are given, a take's first entry starts at 500 ms, each lasts 300 ms, and the pauses are 400 ms.

**1. A pickup with a false start goes to the wrong repeat, despite `near_word`.**
- Script: `Row the boat home before the dark comes down. Mara sang it again, more softly. Row the boat home before the dark comes down. Then she slept.`
- Takes: `main` reads it all, with "dog" for the first "dark". `p`, a day later and with `"near_word": 1`, says `Row the boat home before the dog sorry Row the boat home before the dark comes down.`
- Right: words 1-9 come from p's good reading, and nothing is to be rerecorded. README.md says that `near_word` picks the repeat. That's the report if p has no false start.
- Seen: the edit keeps "dog", and lists words 1-9 for rerecording, with no word about p. With p as the only take, its good reading is used for words 16-24, which is the other scene. In generated pickups with a false start and one sentence between the repeats, 45 of 649 were misplaced.

**2. A word between two marks is called missing, though it was read right.**
- Script: `The tide was out. No. Mara walked to the old pier.`
- Take: `The tide was out. [breath] No. [breath] Mara walked to the old pier.`
- Right: three clips, and nothing to rerecord. Every word was read right and in order, and NOTES.md says that marks are cut out and that slips of up to three words are followed. Without the second mark, "No." is used.
- Seen: word 5 is a gap, with `missing: "No."`. The same goes for `[breath] Yes, [breath] Mara walked`. A list with a "[breath]" after each of `apples, pears, plums, figs, dates,` loses its last four items.

**3. A short false start makes a whole take match nothing.**
- Script: `The tide was out. Mara walked to the old pier.`
- Take: `Mara walked to sorry let me try again Mara walked to [breath] the old pier.`
- Right: the take supplies words 5-10. NOTES.md says that a passage is placed if four of its words are right, and this has six. It is placed if the first three entries are taken away, or the mark is.
- Seen: all ten words are missing, and the take is under "Takes that match nothing in the script". `"near_word": 5` doesn't help.

**4. An entry with a space before or after its punctuation is called a misreading.**
- Script: `The tide was out — Mara walked to the old pier.`
- Take: the same words, with `out —` as one entry.
- Right: nothing to rerecord, as with `out—`. NOTES.md says that words are compared without silent punctuation, and rule 5 that a right sentence is never sent back.
- Seen: 200 points, the sentence is listed, and `misread: "out —" (take a has "out —" at 0:02.600)`. The same goes for `— hello`, `hello . . .`, `quoi ?` and the new text of a `fix`.

**5. A lead-in can start 20 ms after a word that takes no time.** This is minor.
- Script: as in 3, with `--lead-in 800`.
- Take: `sorry` at 1000-1000 ms, `[click]` at 1000-1020, `The` at 1700-2300, and then the rest.
- Right: From is 0:01.150. NOTES.md says that a lead-in stays 150 ms clear of such a word.
- Seen: From is 0:01.020. With no lead-in it's 0:01.360.

### For the owner to decide
I saw each of these. They may be meant, but each could hurt, and most come with no warning.
- **A second `--notes` replaces the first.** With `reject mon-2 0:00.000-0:02.000` in the first of two files, the example's edit still plays that stretch. Should both be read, or the second refused?
- **A listed "[breath]" all but cancels a lead-in,** though breaths are why it was asked for. With one that ends 100 ms before the word, `--lead-in 800` moves From by 50 ms. This is the open question in NOTES.md.
- **A lead-in comes much nearer to a fumble that takes no time.** With an untimed "sorry" 900 ms before the clip's first word, the clip starts 450 ms after it, but 150 ms after it with `--lead-in 800`.
- **Speech that's cut out after a full stop isn't listed.** `The wall was 6'.` read as "6 feet" loses "feet". The stop of "Prof. Smith" hides a splice in the same way.
- **A wrong sound can pass as right.** "us" passes for "US", and "\*sighs\*" for the spoken word. A spoken "(really)" is sent back, though it's just as the script has it.
- **A pickup of a repeated line can land in another scene.** With no `near_word` it goes to the first. Even with one, a line that's read twice can supply both repeats, as `Row … down. Row … down.` does in bug 1's script.
- **A pickup of two words is easily lost.** `She waited.` matches nothing if it's said three times, or has three marks around it. The report does name the take.
- **A carriage return alone doesn't end a line.** If notes with such line ends begin with a comment, all of them are skipped.

## 2027-01-09, a second review, of 0daddf0
The code is the same as above, so I looked elsewhere: at takes with several pickups or a reread, repeated words, chatter, blank entries and fixes that take in too much. I ran 1,200 generated chapters of 30 sentences of technical prose, each with a right reading of every sentence. I also ran a released copy from a moved folder, through links and pipes, with no environment, 16 at once, and on files that were cut short, doubled or swapped, and found nothing wrong there. Seven large inputs, among them 3,000 pickups, ten whole takes of 20,000 words and a litany of 1,000 lines, took at most 21 s. Nothing panicked.

### Bugs, worst first
The times are as in the first review.

**6. When one take has two readings in a row, words of one go to the wrong sentence, sometimes with no warning.**
- Script: `Mara walked to the old pier. She waited there all night. Nobody came. She went back home alone.`
- Takes: `main` reads it all, with "talked" for "walked" and "hone" for "home". `p`, a day later, has both pickups: `Mara walked to the old pier. She went back home alone.`
- Right: words 1-6 and 14-18 come from p, and 7-13 from main, with both splices between sentences. That's the edit if the pickups are two takes.
- Seen: 1-7 from p, 8-14 from main and 15-18 from p. The "She" of the last sentence is played in the second, and both are spliced after their first word. Nothing is listed to rerecord or to check by ear. If main also says "He waited", that sentence isn't listed either, though it was never read right.
- It also sends good readings back. If main has "talked" and "He went", words 14-18 are listed, though p has them right. With the script `She walked to the old pier. She waited there all night.` and the take `He walked to the old pier. She walked to the old pier.`, word 1 is called missing.
- With eight pickups in one take, 16 of 200 chapters had a good sentence sent back, or 10 with a "[breath]" between the pickups. With a take for each pickup, none did. With eight sentences reread on the spot, 11 did.

**7. A mark beside a repeated word is kept in the edit, and a right reading is called a misreading.**
- Script: `Mara walked to the old pier and looked down. No, no, no! She ran.`
- Take: the same, with `[breath]` before "No,".
- Right: the breath is cut out, and nothing is to be rerecorded. Every word was read right and in order. That's the report with `No, no!` in both.
- Seen: the edit plays the breath and cuts out one "no". It lists words 10-12, with `misread: "No," (take a has "[breath]" at 0:06.800)`. Rejecting the breath makes the word missing. At either end of the script two of a word are enough, as in `Knock, knock. [breath] Mara went to the door.` and `The tide was out. [breath] Run, run!`

**8. Words that were said twice can be called missing when only the second time is rejected.**
- Script: `Mara walked to the old pier and waited there all night.`
- Take: `Mara walked to the old um the old pier and waited there all night.`, with the note `reject a 0:05.400-0:05.700`, which is the second "old".
- Right: words 1-5 come from the first "the old", and nothing is to be rerecorded. Rule 8 asks for the best edit that avoids the stretch. That's what happens if `The tide was out.` is put before both, and the note is moved to suit.
- Seen: "old" is missing and the sentence is listed, while "To check by ear" says that "the old um" was cut out.

**9. Chatter after a take's last line gets into the edit.** This is minor, since the sentence is listed.
- Script: `The tide was out. Nobody knew that the boat had gone.`
- Take: `The tide was out. How was that?`
- Right: the clip ends after word 4, and words 5-11 are missing, as they are with "How was it?". Rule 1 lets in nothing else that the narrator said.
- Seen: the clip runs to 0:05.250 and plays the question as words 5-7, with "How" and "was" as misreadings.

### For the owner to decide
- **A good pickup can lose to the misreading that it mends.** If all pauses are 100 ms, those at the pickup's ends too, another day's pickup of one sentence costs 216 points and the misreading 200. The sentence is sent back again, and nothing says that a right reading is there.
- **A blank entry that has times counts as speech.** A list with " " in each pause matches nothing. One "" that fills a pause makes a splice of 110 points, with `cut out ""` to check by ear. Should it be ignored, as a lone comma is?
- **A fix can replace more than the editor meant.** For "well-noun", the report says `take a has "noun" at 0:02.600`, and a fix of that time to "known" loses "well". A fix of "talked" to "walked" also swallows an untimed "never" that starts with it, and then "never walked" plays with no warning.
- **A dialogue tag is sent back by itself.** A misread "asked" in `“Where are you going?” she asked.` lists just `she asked.`, so the narrator is to record half of the line.
- **A comment after a fix becomes its text.** `fix a 0:01.200 = tide # not tied` isn't refused, and "tide" is then missing.
