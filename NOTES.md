# Notes

## Rules that must always hold
1. A copy's distance is the one that the slow, full table gives, even when its scribe skipped a long
   passage.
2. Applying a copy's listed variants to the base gives that copy's words exactly.
3. A reading is listed once, under its passage, and names all the copies that have it and no others.
4. A dozen copies of a fifty-thousand-word saga, fragments among them, collate in seconds, and the
   full table is never held in memory.
5. None of my manuscripts is ever changed or overwritten, whether or not the run reads it. For one
   that it doesn't read, README.md's test of FILE's first line is enough.
6. No listed long gap has 8 words in a row that are in both its base words and its reading.
7. With `--loose` or `--spelling`, rules 1, 2, 3 and 6 hold of the words' regular forms, without the
   marks. Rule 4 holds with 500 spelling lines, and each copy spelled its own way.
8. With either option, changing a copy's spelling or marks while keeping its regular forms never
   changes its distance, its variants' places, or who shares them.
9. After a run with `--out FILE` that succeeds, FILE has exactly the bytes that the same command would
   print without `--out`.
10. FILE never has just a part of a report, even if the run is interrupted.

## Other rules
- A passage is a paragraph of the base. Without `--loose` or `--spelling`, words match only if
  they're spelled exactly alike, with the same capitals and punctuation.
- A line ends at a line feed, a carriage return, or a carriage return and a line feed together, which
  count once. U+2029 ends a passage by itself. All other white space only separates words.
- The band may be one diagonal wide wherever every cheapest path is certain to be on it.
- Changing, leaving out or adding a word each costs 1. Two words that are swapped cost 2.
- Ties are broken from the end of the text backward. A gap goes on for as long as that's as cheap as
  anything else. Otherwise two words are paired if they can be, and a word of the base is left out
  before one of the copy is added. So of a doubled word, the first is the added one.
- Neighboring words that differ make one variant. Copies share a reading only if all of it is the
  same, so one that also changes the next word gets an entry of its own, even beside a skipped
  passage.
- A long gap is a variant whose base words and reading differ in number by 20 or more, either way.
  Those that have fewer than 20 words between them are joined into one variant, whose reading has
  those stray words. A cheapest alignment often breaks up a skipped passage in that way.
- After that, a long gap is split around the longest run of words that both texts have in it, if that
  has 8 or more. Of equally long runs, it's the one that leaves the smallest gap on either one of its
  sides, then the first in the base, and then the first in the copy. A side's gap is the difference
  between its numbers of base and copy words.
- A side that's a long gap with such a run is split in the same way. Any other is collated afresh by
  the rules above, as if it were the whole of both texts, and isn't joined to anything outside it.
- Last, and just once, for the whole texts: if the base or the copy has fewer than 8 words before the
  first long gap, that gap reaches back to the start of both, and takes in any variants there. Words
  that agree at its end are left out of it, and after that those at its start. If it's still a long
  gap, with a run of 8, it's split as above. Otherwise what's left, if anything, is one variant. Then
  the same is done in mirror image, for what's now the last long gap and the end of the texts.
- The distance is that of the whole texts, even where the variants add up to more.
- A variant is listed under the passage where it starts. An addition goes with the word before it,
  even at the start of a passage. A copy's own line and paragraph breaks are ignored.
- If two copies' files have the same name, all the copies are known by their paths. Naming one path
  twice is refused, but the base may be among the copies. One file under two names, such as `A.txt`
  and `./A.txt`, counts as two copies.
- A file's name is always quoted if it has an invisible character.
- A pipe can only be read once, so one that's named twice is refused, whatever its names, and even if
  one of them is the base or the spelling file.
- A base, a copy or a spelling file that changes while it's read is read again from its start. If it
  changes during ten reads in a row, it counts as a file that can't be read.
- If several files can't be read, the first on the command line is named, and nothing is printed.
  The spelling file counts as the first, wherever it stands.
- An option that's given twice is refused even if it has the same value, or none, like `--loose`. But
  `--help` prints the help, however often it's given.
- If `invent` is interrupted, it leaves whole files but not all of them. Run it in a fresh folder.

## With `--loose` or `--spelling`
- Words match if their regular forms do. A word whose form is empty is a mark. Ties and long gaps go
  by the forms alone, so marks don't count toward a gap's 20 words, a run's 8 or an edge's 8.
- Marks count in places and in every printed number of words. So they're among the ten words that a
  lemma may have before it's cut short, and among the three at each of its ends.
- A variant's base words, and its reading, have the marks between their words but none outside. An
  addition follows the last base word before it that isn't a mark, or is at `start`.
- Copies share a reading if its regular forms are the same. Each spelling of it is given once, as the
  manuscripts have it, in order of first copy.
- A form isn't composed again after its letters are replaced or its punctuation is dropped.
- In the spelling file, `letters` and `words` are in small letters, and a byte-order mark at the start
  is ignored. One line may repeat a spelling.
- U+2029 ends one line of the spelling file.
- If several of its lines are at fault, the first with a wrong shape or wrong letters is named, and
  otherwise the first `words` line.

## With `report --out FILE`
- A FILE that's refused gives exit code 1. A pipe or a device is, since it could be left with part of
  a report.
- What's in FILE is judged just before the save, so an input that's at fault is named first.
- If FILE has no line feed, all of it is its first line. A byte-order mark or a carriage return is
  part of that line, so a report that an editor has saved with either is refused.
- If FILE is a symbolic link, the file that it leads to is replaced or made, and the link stays. If
  that file's folder is missing, the reason is "no such file or folder", as it is without a link. It's
  the same for another user's link to nothing in a folder such as /tmp, which is never followed.
- FILE keeps its permissions. It's refused if the user may not write it or its folder.
- Once FILE has been replaced, the run succeeds, even if the disk then fails to sync its folder. A
  power cut after such a failure can put FILE back as it was.
