# Notes

## Open questions
None.

## Rules that must always hold
1. Every word of the script is in the edit exactly once and in order, or is listed for rerecording. Nothing else that the narrator said gets in.
2. No splice falls inside a word.
3. Nothing that's rejected is used. No clip is from a rejected take, whatever the editor's notes say of it, or holds any part of a rejected stretch, even in the pause that it keeps.
4. The new edit is the best that the takes allow, so it never scores worse than a valid old one.
5. A misreading may stay in the edit, but only if it's listed for rerecording. The narrator is never asked to reread a sentence that the edit has right.
6. Unmatched speech beside a splice in mid-sentence, and a silence of over three seconds in a clip, are always listed under "To check by ear", and nothing else is.
7. The order of the editor's notes never changes the report. `fix` and `always` give the same one as a takes file that's corrected that way by hand, and all of these rules hold of the corrected takes.
8. A lead-in changes nothing but where clips start, and a longer one never starts a clip later. It stops at the take's previous word, at a mark and at a rejected stretch.
9. Marks never change where a take's right words are matched.
10. Silent punctuation never makes a word a misreading, with or without spaces. A take gives the same report with or without its lone punctuation, which is any entry that's just one of `, . ; : ! ?`, spaces aside.

## Other rules
**Words and sentences**
- Words are compared without case or silent punctuation, and "&" is "and". Numbers aren't spelled out, so "42" differs from "forty-two".
- In doubt, a word is listed for rerecording. So "$5", "3-5" and "≠" are listed whenever a take has them in words, unless the script is spelled out too. But "US" passes for "us", and "won't" for "wont".
- A number's minus, its point, a range's dash and any punctuation between its digits count, so "3.5" isn't "35". A thousands comma doesn't.
- An apostrophe counts between a letter and d, l or r. So "we'll" isn't "well", but "it's" is "its".
- A currency or mathematical symbol, any of `% ‰ ‱ ° ℃ ℉ ′ ″ @ § ¶ © №`, and the # of "C#" or "#1" count. But `|` doesn't, nor does a `~` with no number after it. A sign that stands alone is a word, unless its line has nothing but signs and punctuation.
- Angle brackets around words are silent, and so is a `>` in the margin. A `>` that closes a `<` belongs to the word before it. After a space it's still a sign if a number follows, or if a later `>` could close the same `<`.
- Words are split at spaces, dashes, slashes and ellipses, but not at a minus, a range's dash or a slash between digits.
- A sentence ends at `.`, `!` or `?`, apart from Mr., Mrs., Ms., Dr. and St., or at a line with no words. It goes on if a comma, a colon or a semicolon follows, and in "U.S.-based".
- A script with no words is refused.

**Takes**
- The takes file is refused for an unknown or repeated field, two takes with one name, words out of order, or a word that ends after its take.
- A take's word is a mark if it has one of `[ ] < > { }`, or is wholly in parentheses. A mark never passes for a script word. Words that the script has in brackets are to be spoken.
- Lone punctuation counts as pause. Its times can be any whole numbers, even ones that would be refused for a word. Other punctuation, such as "..." or "****", is only ignored if it takes no time. Otherwise it's a sound, and is matched as a mark is.

**Matching**
- The stand-in places a passage of a take if four of its words are right, or half of the take's, marks aside. One word is only enough if the take says nothing else. It follows slips of up to three words.
- Between two right words, wrong ones are misreadings if they're as many as the script has there, up to three. Marks are among them only if that makes up the number. A wrong word at a passage's very start or end counts as missing, and not as misread.
- A word that fits both the end of one reading and the start of the next goes where it makes whole sentences. A sentence of two or three words is placed in a longer take if another reading had run on into it, and it makes both whole.
- A repeated passage goes where more of the words around it are right, and of equals to the one that's nearest to `near_word`. But a take that misses its `near_word` is moved there if it has the first few words right. A `near_word` past the script's end picks the last repeat. In a take of several readings, one that fits twice goes where it's whole sentences.
- Where the script has a line several times running, a slip between them isn't taken for a second try if the take has the words on both sides of them.

**Cuts**
- The silence at a take's start or end counts as a pause. "Mid-breath" is judged only by the length of the pause.
- The parts of one timed compound, such as "well-known", can't be cut apart.
- If a word that's listed as taking no time is outside the clip, the 300 ms that a cut needs are measured to the word, even through a rejected stretch. So rejecting an untimed "[cough]" doesn't cost its neighbors.
- A lead-in may use all of the pause before its clip, even the part that another clip of that take ends with.
- Among equally good edits, the newer take is preferred, from the first word on.

**The report**
- An old edit that cuts where a take can't be cut is still scored, as if there were no pause there, and may then beat the new one.
- Neighboring sentences are listed together for rerecording.
- At a splice, "To check by ear" quotes the unmatched words that directly follow the first clip in its take, and then those that directly precede the second. Each run reaches to the next matched word or the take's edge, and has the time when it starts. A long pause is listed with its length and its start, whether or not a sentence ends there.
- Where speech that's cut out is quoted, each part of a compound is a word, so "uh-oh" is shown as "uh- oh".
- A take that isn't rejected and matches nothing is named at the end of the report.

**The editor's notes**
- The new text is all that follows the first " = ". A fix's stretch takes the entries that start at or after its start and before its end. The new entry lasts from the first one's start to the last one's end, and is matched like any other. If it has several words, they can't be cut apart.
- Every fix goes before any `always`. An `always` goes from the take's start, and uses the longest run that begins at each entry, so it also finds "Eighty-four". A run has no mark, no entry that another note replaced, and no pause of over 3,000 ms. It's fine if there's none.
- A `reject` changes no matching, so rejected speech can be listed under "To check by ear", and a take whose words are all rejected isn't said to match nothing. It goes by the corrected words, and one that only touches it can be used. Going on beyond it is a splice. Stretches may overlap.
- Notes are checked even on a rejected take. They're refused for:
  - a line in none of the forms, an unknown take, or new text with no word or mark
  - a stretch that doesn't end after it starts, or ends after its take
  - a fix that finds no entry, spans a pause of over 3,000 ms, or shares an entry with an earlier fix
  - an `always` whose left side has no words, has a mark, has the same words as an earlier one's, or is in the script, even across the end of a sentence or a paragraph
- If several notes are wrong, the first is reported. Of two that clash, that's the later one.
- The notes don't see punctuation that's ignored. A `fix` doesn't find it or take its times, and it doesn't break up a run or a pause. Punctuation that is a sound, such as a timed "****", can be fixed, and breaks up a run.
- A fix finds its entries in the takes file as it's written, and that file has to be acceptable before any correction.
- Space around a line of the notes, and a byte-order mark, are ignored. A take's name may have spaces, and has to be exact, with one space on each side. A time has to be just as the report would print it, so "00:04.260" and "0:04.26" are refused.
