# Reviews

## 2027-01-09, of c7929dd
I ran the built program on about 80 pairs of spellings, on marks, false starts and repeated passages, on notes with lead-ins, and on bad options, odd files and a full disk. I also ran 250 generated chapters with restarts, and a dozen large ones. Those of 20,000 words took at most 8 s, and one of 100,000 took 17 s. Nothing panicked, and I found no cut inside a word and no wrong score.

### Bugs, worst first
Unless times are given, a take's first entry starts at 500 ms, each lasts 300 ms, and the pauses are 400 ms.

**1. A pickup with a false start goes to the wrong repeat, despite `near_word`.**
- Script: `Row the boat home before the dark comes down. Mara sang it again, more softly. Row the boat home before the dark comes down. Then she slept.`
- Takes: `main` reads it all, with "dog" for the first "dark". `p`, a day later and with `"near_word": 1`, says `Row the boat home before the dog sorry Row the boat home before the dark comes down.`
- Right: words 1-9 come from p's good reading, and nothing is to be rerecorded. README.md says that `near_word` picks the repeat. That's the report if p has no false start.
- Seen: the edit keeps "dog", and lists words 1-9 for rerecording, with no word about p. With p as the only take, its good reading is used for words 16-24, which is the other scene. In generated pickups with a false start and one sentence between the repeats, 45 of 649 were misplaced.

**2. A word between two marks is called missing, though it was read right.**
- Script: `The tide was out. No. Mara walked to the old pier.`
- Take: `The tide was out. [breath] No. [breath] Mara walked to the old pier.`
- Right: three clips, and nothing to rerecord. Every word was read right and in order, and NOTES.md says that marks are cut out and that slips of up to three words are followed. Without the second mark, "No." is used.
- Seen: word 5 is a gap, with `missing: "No."`. The same goes for `[breath] Yes, [breath] Mara walked`. A list with a "[breath]" after each of `apples, pears, plums, figs, dates,` loses its last four items.

**3. A short false start makes a whole take match nothing.**
- Script: `The tide was out. Mara walked to the old pier.`
- Take: `Mara walked to sorry let me try again Mara walked to [breath] the old pier.`
- Right: the take supplies words 5-10. NOTES.md says that a passage is placed if four of its words are right, and this has six. It is placed if the first three entries are taken away, or the mark is.
- Seen: all ten words are missing, and the take is under "Takes that match nothing in the script". `"near_word": 5` doesn't help.

**4. An entry with a space before or after its punctuation is called a misreading.**
- Script: `The tide was out — Mara walked to the old pier.`
- Take: the same words, with `out —` as one entry.
- Right: nothing to rerecord, as with `out—`. NOTES.md says that words are compared without silent punctuation, and rule 5 that a right sentence is never sent back.
- Seen: 200 points, the sentence is listed, and `misread: "out —" (take a has "out —" at 0:02.600)`. The same goes for `— hello`, `hello . . .`, `quoi ?` and the new text of a `fix`.

**5. A lead-in can start 20 ms after a word that takes no time.** This is minor.
- Script: as in 3, with `--lead-in 800`.
- Take: `sorry` at 1000-1000 ms, `[click]` at 1000-1020, `The` at 1700-2300, and then the rest.
- Right: From is 0:01.150. NOTES.md says that a lead-in stays 150 ms clear of such a word.
- Seen: From is 0:01.020. With no lead-in it's 0:01.360.

### For the owner to decide
I saw each of these. They may be meant, but each could hurt, and most come with no warning.
- **A second `--notes` replaces the first.** With `reject mon-2 0:00.000-0:02.000` in the first of two files, the example's edit still plays that stretch. Should both be read, or the second refused?
- **A listed "[breath]" all but cancels a lead-in,** though breaths are why it was asked for. With one that ends 100 ms before the word, `--lead-in 800` moves From by 50 ms. This is the open question in NOTES.md.
- **A lead-in comes much nearer to a fumble that takes no time.** With an untimed "sorry" 900 ms before the clip's first word, the clip starts 450 ms after it, but 150 ms after it with `--lead-in 800`.
- **Speech that's cut out after a full stop isn't listed.** `The wall was 6'.` read as "6 feet" loses "feet". The stop of "Prof. Smith" hides a splice in the same way.
- **A wrong sound can pass as right.** "us" passes for "US", and "\*sighs\*" for the spoken word. A spoken "(really)" is sent back, though it's just as the script has it.
- **A pickup of a repeated line can land in another scene.** With no `near_word` it goes to the first. Even with one, a line that's read twice can supply both repeats, as `Row … down. Row … down.` does in bug 1's script.
- **A pickup of two words is easily lost.** `She waited.` matches nothing if it's said three times, or has three marks around it. The report does name the take.
- **A carriage return alone doesn't end a line.** If notes with such line ends begin with a comment, all of them are skipped.
