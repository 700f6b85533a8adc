# Saga Manuscript Collator

`collate` aligns scribes' copies of a saga with a base text, word by word, and lists every place
where they differ, with the manuscripts that share each reading. It can also make up a saga and its
scribes' mistakes, to give you something to collate.

    stet build -o tmp/collate
    tmp/collate invent --out tmp/saga
    tmp/collate report tmp/saga/base.txt tmp/saga/copies/*.txt

`invent` writes a saga of 50,000 words and a dozen copies, in a new or empty folder. `--words`,
`--copies` and `--seed` change that. `report` takes any UTF-8 files. White space separates words, and
a blank line in the base starts a new passage. The exit code is 1 if a file can't be read or written,
and 2 for a wrong command line.

## Reading the report
These lines are from the report above.

    Copy   Words  Distance  Variants
    A     50,149     1,743     1,198

    Passage 1
      1.14            "and"] omitted A B C
      after 1.29      "Bergar"] added "of" J K L
      1.35            "a"] "so" A

    Passage 200
      200.6           "Thorolf"] omitted A B C; "his" D E F

    Passage 514
      514.14-563.41   "hot tempers, and" … "and ruled the" (2,001 words)] omitted D

A copy is known by its file's name. Its distance is the fewest words that must be changed, left out
or added to turn the base into it. `1.14` is the fourteenth word of the base's first passage. The
base's words come before the bracket, and each reading after it, with the copies that have it. A
copy that isn't named agrees with the base there, unless another entry of its own covers the place.
Inside quotes, `"` and `\` follow a backslash, and a control character is written like `\u{1b}`.

## How it works
- src/manuscript.stet numbers the base's words, and src/survey.stet finds its distinctive places.
- src/draft.stet compares a copy's bytes with the base's, and guesses at the slips between the runs
  that agree.
- src/anchors.stet and src/wide_gaps.stet find the runs that every cheapest path has to follow. The
  band is one diagonal wide along those, and only the windows between them are left to align. A lone
  slip of a word or two needs no table.
- src/myers.stet works out 64 cells of a window's edit-distance table in a few word operations.
- src/band.stet chains four of those into a strip of 256 rows, and runs it across just the cells
  from which the last corner could still be reached within a limit. src/thin.stet does the same for
  a window that's too narrow to need a band.
- src/align.stet widens that limit until a path fits, and traces the path back from a few saved rows.
- src/collation.stet, src/apparatus.stet, src/entries.stet and src/report.stet turn the paths into
  the report.

These were measured on four cores.

| Texts | Time | Memory |
|-|-|-|
| The dozen copies above | 9 ms | 6 MB |
| 72 copies of 200,000 words, with slips, skipped passages and fragments | 36 ms | 15 MB |
| A dozen texts of 50,000 words, unrelated to the base | 0.6 s | 17 MB |
| Two unrelated texts of a million words | 47 s | 58 MB |

Where a copy has anchors, time grows with its length. There are few near a long addition, near a
long gap in a text that has no rare words, or in an unrelated text. There time grows with the length
times the distance, but memory still only with the length.

## What's proved, checked and tested
**Proved**
- One bit-parallel step gives each of its 64 cells what the slow table's rule gives it, and hands the
  right carry to the next machine word.
- `report` only reads files. `invent` only writes by calls that make a folder or a new file, and so
  replaces nothing.

**Checked on every run.** In each window that's aligned, the path's edits add up to the distance. If
they didn't, the program would stop and print no report.

**Only tested**
- That the distance is the full table's, and that ties are broken as NOTES.md says. Windows are
  compared with a plain table on every short pair, and whole copies on generated pairs with long gaps.
  The distance is also compared at 50,000 words, for copies that skip 2,000 and 25,000 of them.
- That no cheapest path misses an anchor, on generated texts that are built to tempt one.
- That applying a copy's variants to the base gives exactly its words.
- That gathering the variants loses none, lists none twice, and credits each to exactly the copies
  that have it.
- Splitting words and passages, and printing. The report is compared with a plain version's on
  generated texts, and for the 72 copies with the one that aligning each copy whole gave. A separate
  reader rebuilds every copy from the printed report, both for awkward words and at 50,000 words.
- The invented saga, and a loose limit on the time at full size. The table above was measured by hand.
