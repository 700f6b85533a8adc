# Notes

## Open questions
- Invisible characters are shown inside quotes, but a copy's name that's all letters isn't quoted.
  Four invisible characters count as letters (the Hangul fillers, such as U+3164), so they stay
  hidden in such a name. Should that name be quoted too?
- The spec asks for the cheapest alignment of the whole texts. For a fragment that has slips, that
  pairs its words with chance matches in the part that it lacks. A leaf of 100 words can then be
  listed as one reading for 20,000 words of the base, and its own slips aren't shown. Should a
  fragment be aligned with just its own part of the base?

## Rules that must always hold
1. A copy's distance is the one that the slow, full table gives, even when its scribe skipped a long
   passage.
2. Applying a copy's listed variants to the base gives that copy's words exactly.
3. A reading is listed once, under its passage, and names all the copies that have it and no others.
4. A dozen copies of a fifty-thousand-word saga collate in seconds, and the full table is never held
   in memory.
5. None of my manuscripts is ever changed or overwritten.

## Other rules
- A passage is a paragraph of the base. Words match only if they're spelled exactly alike, with the
  same capitals and punctuation.
- A line ends at a line feed, a carriage return, or a carriage return and a line feed together, which
  count once. U+2029 ends a passage by itself. All other white space only separates words.
- The band may be one diagonal wide wherever every cheapest path is certain to be on it.
- Changing, leaving out or adding a word each costs 1. Two words that are swapped cost 2.
- Ties are broken from the end of the text backward. A gap goes on for as long as that's as cheap as
  anything else. Otherwise two words are paired if they can be, and a word of the base is left out
  before one of the copy is added. So of a doubled word, the first is the added one.
- Neighboring words that differ make one variant. Copies share a reading only if all of it is the
  same, so one that also changes the next word gets an entry of its own, even beside a skipped
  passage.
- Gaps of 20 words or more that have fewer than 20 words between them also make one variant, whose
  reading is those stray words. A cheapest alignment often breaks up a skipped passage in that way.
- A variant is listed under the passage where it starts. An addition goes with the word before it,
  even at the start of a passage. A copy's own line and paragraph breaks are ignored.
- If two copies' files have the same name, all the copies are known by their paths. Naming one path
  twice is refused, but the base may be among the copies. One file under two names, such as `A.txt`
  and `./A.txt`, counts as two copies.
- A pipe can only be read once, so one that's named twice is refused, whatever its names, and even if
  one of them is the base.
- A base or a copy that changes while it's read is read again from its start. If it changes during
  ten reads in a row, it counts as a file that can't be read.
- If several files can't be read, the first on the command line is named, and nothing is printed.
- If `invent` is interrupted, it leaves whole files but not all of them. Run it in a fresh folder.
