# Notes

## Rules that must always hold
1. A copy's distance is the one that the slow, full table gives, even when its scribe skipped a long
   passage.
2. Applying a copy's listed variants to the base gives that copy's words exactly.
3. A reading is listed once, under its passage, and names all the copies that have it and no others.
4. A dozen copies of a fifty-thousand-word saga, fragments among them, collate in seconds, and the
   full table is never held in memory. That holds with 500 spelling lines too, and each copy spelled
   its own way.
5. None of my manuscripts is ever changed or overwritten, whether or not the run reads it. For one
   that it doesn't read, README.md's test of FILE's first line is enough.
6. No listed long gap has 8 words in a row that are in both its base words and its reading.
7. With `--loose` or `--spelling`, rules 1, 2, 3 and 6 hold of the words' regular forms, without the
   marks. Changing a copy's spelling or marks while keeping those forms never changes its distance,
   its variants' places, or who shares them.
8. With `--out FILE`, FILE never has just a part of a report, even if the run is interrupted. After a
   run that succeeds, it has exactly the bytes that the same command would print without `--out`.

## Variants
- Ties are broken from the end of the text backward. A gap goes on for as long as that's as cheap as
  anything else. Otherwise two words are paired if they can be, and a word of the base is left out
  before one of the copy is added. So of a doubled word, the first is the added one.
- Neighboring words that differ make one variant. Copies share a reading only if all of it is the
  same, so one that also changes the next word gets an entry of its own, even beside a skipped
  passage.
- A variant is listed under the passage where it starts. An addition goes with the word before it,
  even at the start of a passage.

## Long gaps
- First, long gaps that have fewer than 20 words between them are joined into one variant, whose
  reading has those stray words.
- A long gap that has several runs of 8 or more words is then split around the longest. Of equally
  long runs, it's the one that leaves the smallest gap on either one of its sides, then the first in
  the base, and then the first in the copy. A side's gap is the difference between its numbers of base
  and copy words.
- A side that's a long gap with such a run is split in the same way. Any other is collated afresh by
  the rules above, as if it were the whole of both texts, and isn't joined to anything outside it.
- Gaps reach the edges last, and just once, for the whole texts. A gap that reaches back to the start
  of both takes in any variants there. Words that agree at its end are left out of it, and after that
  those at its start. If it's still a long gap, with a run of 8, it's split as above. Otherwise what's
  left, if anything, is one variant. Then the same is done in mirror image, for what's now the last
  long gap and the end of the texts.

## Files and the command line
- In the base and in the spelling file, a line ends at a line feed, a carriage return, or the two
  together, which count once. U+2029 ends one line of the spelling file. All other white space only
  separates words, and so do a copy's own line and paragraph breaks.
- If two copies would have the same name, all the copies are known by their paths. Naming one path
  twice is refused, but the base may be among the copies. One file under two names, such as `A.txt`
  and `./A.txt`, counts as two copies.
- A pipe can only be read once, so one that's named twice is refused, whatever its names, and even if
  one of them is the base or the spelling file.
- A base, a copy or a spelling file that changes during ten reads in a row counts as a file that can't
  be read.
- If several files are at fault, just one is named, and nothing is printed. A FILE for `--out` that's
  a folder, a pipe or a device comes first. Then comes the spelling file, wherever it stands, and then
  the manuscripts in their order on the command line. What's in FILE is judged last, just before the
  save.
- An option that's given twice is refused even if it has the same value, or none, like `--loose`. But
  `--help` prints the help, however often it's given.
- If `invent` is interrupted, it leaves whole files but not all of them. Run it in a fresh folder.

## With `--loose` or `--spelling`
- Marks don't count toward a gap's 20 words, a run's 8 or an edge's 8. They do count among the ten
  words that a lemma may have before it's cut short, and among the three at each of its ends.
- A variant's base words, and its reading, have the marks between their words but none outside. An
  addition follows the last base word before it that isn't a mark, or is at `start`.
- Each spelling of a reading is given once, in order of first copy.
- In the spelling file, `letters` and `words` are in small letters, and a byte-order mark at the start
  is ignored. One line may repeat a spelling.
- If several of its lines are at fault, the first with a wrong shape or wrong letters is named, and
  otherwise the first `words` line.

## With `report --out FILE`
- If FILE has no line feed, all of it is its first line. A byte-order mark or a carriage return is
  part of that line, so a report that an editor has saved with either is refused.
- If FILE is a symbolic link, the file that it leads to is replaced or made, and the link stays. If
  that file's folder is missing, the reason is "no such file or folder", as it is without a link. It's
  the same for another user's link to nothing in a folder such as /tmp, which is never followed.
- FILE keeps its permissions. It's refused if the user may not write it or its folder.
- Once FILE has been replaced, the run succeeds, even if the disk then fails to sync its folder. A
  power cut after such a failure can put FILE back as it was.
