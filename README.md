# Saga Manuscript Collator

An editor of an old text needs to know everywhere its surviving copies disagree. `collate` compares
each copy word by word with the one that you choose as the base. It lists every place where they
differ, which is called a variant, and names the copies that share each reading there.

## Trying it
Run these commands at the top of the project. They build the program, make up a saga with a dozen
scribes' copies, and print the report on those copies.

    stet build -o tmp/collate
    tmp/collate invent --out tmp/saga
    tmp/collate report tmp/saga/base.txt tmp/saga/copies/*.txt

To collate your own manuscripts, give `report` the base and then the copies, as UTF-8 text files.
White space separates words, and a blank line or U+2029 in the base starts a new passage. Words match
only if they're spelled exactly alike, with the same capitals and punctuation, unless you ask for
`--loose` or `--spelling`.

`invent` needs a new or empty folder. Its saga has at least 50,000 words, and `--words`, `--copies`
and `--seed` change what it makes.

The exit code is 1 if a file can't be read, written or replaced, or a spelling file is at fault. It's
2 for a wrong command line, such as one that gives an option twice.

## Reading the report
These are some of the lines that the example prints.

    Copy   Words  Distance  Variants
    A     50,149     1,743     1,198

    Passage 1
      1.14            "and"] omitted A B C
      after 1.29      "Bergar"] added "of" J K L
      1.35            "a"] "so" A

    Passage 200
      200.6           "Thorolf"] omitted A B C; "his" D E F

    Passage 514
      514.14-563.41   "hot tempers, and" … "and ruled the" (2,001 words)] omitted D

A copy is known by its file's name. Its distance is the fewest words that must be changed, left out
or added to turn the base into it, so two words that are swapped count as 2. `1.14` is the fourteenth
word of the base's first passage. The base's words come before the bracket, and each reading after
it, with the copies that have it. A copy that isn't named agrees with the base there, unless another
entry of its own covers the place.

Inside quotes, `"` and `\` follow a backslash, and a control character is written like `\u{1b}`. So is
an invisible one, which is any that Unicode calls default ignorable: `"Ke\u{ad}til"` has a soft
hyphen. A name that has an invisible character is always quoted.

A fragment, or a copy that skips or adds a long passage, has a long gap: a variant whose base words
and reading differ in number by 20 or more. Wherever both have the same 8 words in a row, the copy is
taken to agree with the base, and the gap is split there. So a leaf is listed as two omissions, with
its own slips between them. If either text has fewer than 8 words before the first long gap, or after
the last, those may be chance matches. So the gap reaches to that edge, and only the words that agree
at its two ends are left out of it. The distance is still that of the whole texts, so a copy's
variants may add up to more.

## Looking past capitals, punctuation and spelling
`report --loose` compares words by their regular forms. `report --spelling FILE` does too, and adds
your own rules, from a UTF-8 file like this:

    # Old Norse
    letters th þ ð  # thorn and eth
    letters ok ⁊
    words ok og

A word gets its regular form in four steps.
1. Its invisible characters are dropped. It's decomposed (NFD), case folded in full, and composed (NFC).
2. Once, from left to right, the longest spelling that's on a `letters` line becomes that line's first.
3. Its punctuation (Unicode's category P) is dropped.
4. If it's now on a `words` line, it becomes that line's first.

A word that starts with `#` begins a remark, which runs to the line's end. A `#` later in a word is an
ordinary character. Apart from its remark, a line is blank, or else it's `letters` or `words`, and
then two or more spellings. Those on a `letters` line go through step 1, and those on a `words` line
through steps 1 to 3, wherever the lines stand. A line is at fault if it has another shape, or if one
of its spellings comes to nothing or is on an earlier line of the same kind. Then that line is named,
and there's no report.

Words are still quoted as their manuscripts have them. Copies share a reading if its regular forms
are the same, and its spellings are joined by `=`:

      1.3             "west,"] "North" A D = "north," C; "east." B

A word whose form is empty, such as `·`, is a mark. Marks play no part in aligning, but they count in
places and in numbers of words, so a place means the same with or without the options.

## Saving the report
`report --out FILE` saves the report in FILE, and prints nothing. It works with the other options too.

    tmp/collate report --out tmp/latest.txt tmp/saga/base.txt tmp/saga/copies/*.txt

FILE is replaced without asking, and all at once, so it never has just a part of a report. A run that
fails leaves it as it was. Its folder has to exist.

A FILE that exists is only replaced if it's empty, or its first line starts with `Base: ` and ends
with ` passage` or ` passages`, as a report's does. Any other is refused, and so is one that can't be
read, a pipe or a device. For a link, that goes by the file that it leads to. FILE can't be the base,
a copy or the spelling file, by any name, whatever they start with.

## Limits
**Gaps and moved text**
- Two neighboring leaves that are swapped give dozens of false variants, with no sign of a move.
- A formula that recurs can be put in the wrong place, and can take part or all of a leaf with it.
- Fewer than 8 words in a row can stay inside a gap's reading, though the base has them too.
- A few true words at a text's edge can land in a gap's reading.
- Elsewhere, a chance match beside a long gap can make words that the copy has be listed as omitted,
  and then again in another variant's reading.

**Words and spelling**
- Accents are printed as they are, so two words can differ and look alike if theirs are encoded
  differently. `--loose` looks past that.
- With `--loose` or `--spelling`, an unreadable word that's transcribed as `[…]` is a mark, so the
  copy is said to omit the base's word.
- `&` and `⁊` are punctuation, and so they're marks too, unless a `letters` line has them.
- A `letters` line can miss an accented letter, since a form isn't composed again after its letters
  are replaced or its punctuation is dropped. So `letters o ǫ` leaves "fǫ́r" apart from "fór".
  Adding `letters ó ǫ́` mends that.
- Words that are divided differently, such as `to day` and `today`, differ even with those options.

**Files**
- A copy's name loses all from its last dot on, so `GKS.1005` is called GKS, and it can be the same
  as the base's.
- A file that's cut short or half saved passes for a fragment.
- A file that's edited while it's read is read again. But the edit is noticed by the file's size and
  times, so one that's within a tick of the disk's clock can be missed.
- `--out` replaces a manuscript that the run doesn't read if it's empty, or if its first line is like
  a report's, as `Base: AM 132, first passage` is.
- If FILE is a link into another folder, a power cut soon after a good run can bring back the old
  report.
- A run that's interrupted may leave a hidden file beside FILE.

**Time**
- A text of a million words can take a minute or more if its copy is unrelated, much changed or has
  long gaps. The last section has some measurements.

## What's proved and what's only tested
The compiler proves some things for every input. The rest is tested, which only tries some inputs.

**These are proved** of the results that a report is made from, starting from the bytes of the files.
- A copy's distance is the true one, which comparing every word with every other in a slow, full
  table would give.
- Applying a copy's variants to the base gives exactly the copy's words, and its word count is right.
- So a copy whose words differ from the base's always gets a distance above 0, and a variant.
- No long gap has 8 words in a row that are in both its own base words and its reading.
- Each variant is listed once, with all the copies that have it and no others, and no copy twice.
  Variants go by where they start, then by where they end, and then by their first copy.
- With `--loose` or `--spelling`, all of that holds of the words' regular forms. Marks are left out,
  except from the word count.
- With either option, respelling a copy can't change its distance or its variants, as long as its
  regular forms stay the same.
- With either option, a variant's place leads back to the right words of the base as it's written.
  The words that are chosen for its reading are a stretch of the copy that has the right forms.

**These are proved** of your files.
- `report` saves no file but the one that `--out` names, and only once the system has said that it's
  neither the base nor a copy in that run.
- It only saves there if the system has said that no file is there, or the file is empty, or its first
  line is like a report's.
- `invent` only makes folders and new files, so it replaces nothing.

**The proofs stop at these points.**
- They don't say that a variant is where the scribe slipped, or is as small as it could be.
- They take a word's regular form to be whatever the program gives it.
- They suppose that a file doesn't change while it's read, and that nobody moves, replaces or makes a
  manuscript while the report's FILE is checked and saved.
- They rely on a few checks that the program makes of its own work on every run, which the last
  section lists. If one of those failed, it would stop and print no report.
- They don't say that a run ends, or that it passes those checks. Code that refused every copy would
  satisfy them, so it's the tests that show that a report comes out.

**These are only tested.**
- The files that you named as copies are the ones read, and each result goes under the right name.
- The report's text is right, with its summary, headings, places, escapes and names, and no entry is
  left out of it.
- A word gets its regular form by the four steps, and a spelling file's faults are found.
- With either option, a reading's words are copied from the right place in the copy, the marks outside
  a variant are left out of it, and its spellings are grouped as they should be.
- Ties are broken, and long gaps are joined, split and taken to an edge, as NOTES.md says. A copy's
  variants add up to just its distance, unless a gap is split.
- A file's text is refused just if it isn't UTF-8, a pipe just if it's named twice, and an option if
  it's given twice.
- A base or a copy that's edited while it's read is read again, so that its versions aren't mixed.
- `--out` saves just the bytes that would be printed, and all of them or none, and it spares the
  spelling file. It does replace an empty file or a report, and gives the right reason for a FILE that
  it refuses, even through a link.
- A dozen copies of 50,000 words take under 20 s and 80 MB, even if they're fragments or are each
  spelled their own way, with 500 spelling lines.
- `invent` makes a saga and its copies, and the same seed gives the same ones.

## For programmers
`stet prove` runs the proofs, and `stet test --scripts` runs the tests. NOTES.md has the rules that
must always hold, and the finer ones that this page leaves out.

### How it works
- src/sources.stet guards against a file that changes while it's read, and a pipe that's read twice.
- With either option, src/spelling.stet and src/replacer.stet give each word its regular form.
  src/loose.stet rewrites the texts in those, has them collated as below, and finds the written words
  for each variant.
- src/manuscript.stet numbers the base's words, and src/survey.stet finds its distinctive places.
- src/draft.stet compares a copy's bytes with the base's, and guesses at the slips between the runs
  that agree.
- src/anchors.stet and src/wide_gaps.stet find the runs that every cheapest path has to follow. The
  band is one diagonal wide along those, and only the windows between them are left to align. A lone
  slip of a word or two needs no table.
- src/walks.stet goes from anchor to anchor. src/windows.stet loads each window, and src/listing.stet
  lists the variants that are found in it.
- src/myers.stet works out 64 cells of a window's edit-distance table in a few word operations.
- src/band.stet chains four of those into a strip of 256 rows, and runs it across just the cells
  from which the last corner could still be reached within a limit. src/thin.stet does the same for
  a window that's too narrow to need a band.
- src/align.stet widens that limit until a path fits, and traces the path back from a few saved rows.
- src/long_gaps.stet joins a path's long gaps, and splits them around the runs that src/runs.stet
  finds. src/edges.stet has the first and last of them reach the texts' edges.
- src/collation.stet puts a copy's results together, and src/placing.stet finds a variant's words in
  the copy again.
- src/apparatus.stet, src/entries.stet and src/report.stet turn the collations into the report, in
  sections that each have the entries for 1,024 words of the base.
- src/output.stet prints it, or writes it to a hidden file that then takes FILE's place.
- src/proofs/ has all that's only for proofs, and none of it is compiled.

### The claims
The claims to read are on `collate_file` and `collate_file_loosely` in src/copies.stet, `collate` and
`written_place` in src/loose.stet, `gather` in src/apparatus.stet, `read_manuscript` in
src/sources.stet, and `make_report`, `collate_files` and `invent` in src/main.stet. They rest on the
definitions of a file's words in src/proofs/words.stet, of the slow table in
src/proofs/levenshtein.stet, of applying variants and swallowing a run in src/proofs/applying.stet,
and of a file that may be replaced in src/output.stet.

These are checked on every run.
- Each of a copy's variants starts at least a word after the one before it ends. The proofs that the
  variants reproduce the copy, and that no reading names it twice, rely on this check. To pass it, a
  cheapest path has to match a whole word of each anchor, and the proof only shows that it touches
  one. That's tested on generated texts that are built to tempt a false anchor.
- Each window's path reaches the edge of its table, and the last window reaches the end of the copy.
  The proofs rely on those too.
- No regular form has white space. The proofs about forms rely on this check. Each of Unicode's
  characters is tested against it, apart from those for private use.
- In each window that's aligned, the path's edits add up to the distance, so it's a cheapest path.

### The tests
- Windows are compared with a plain table on every short pair. Whole copies and reports are compared
  with a plain version's on generated texts, with long gaps, excerpts, recurring formulas, chance
  matches at their edges and new spellings, and at the edge of a section.
- A separate reader rebuilds every copy, or its forms, from the printed report. That's done for
  awkward words, and without the options at 50,000 words. The report on 72 copies is compared with a
  saved hash.
- Regular forms are compared with a plain version's on generated rules, and remarks are added to
  generated lines. Every invisible character is tried, and every kind of white space between two
  passages.
- src/scenes/ runs the whole command on a simulated machine. There an input is edited before each file
  operation in turn. A save is killed, loses power or meets a failing disk at each, and two runs save
  at once.
- test/ tries the built program with links, pipes, a write that fails partway and kills. It has the
  time limit, and the memory limit for copies that are close to the base, skip half of it, are
  excerpts, have its halves swapped, are unrelated or are respelled.

### Speed
These were measured by hand, on four cores.

| Texts | Time | Memory |
|-|-|-|
| The example's dozen copies | 9 ms | 6 MB |
| 72 copies of 200,000 words, with slips, skipped passages and fragments | 53 ms | 19 MB |
| A dozen copies that keep 8 of every 28 words, of 50,000 | 0.4 s | 21 MB |
| A dozen texts of 50,000 words, unrelated to the base | 0.6 s | 17 MB |
| Two unrelated texts of a million words | 47 s | 58 MB |
| The example's dozen copies, with `--loose` | 40 ms | 17 MB |
| A dozen of 50,000 words, each spelled its own way, with 500 spelling lines | 0.2 s | 20 MB |
| The 72 copies, with `--loose` | 0.9 s | 88 MB |

Where a copy has anchors, time grows with its length. There are few near a long addition, near a
long gap in a text that has no rare words, or in a text that's unrelated or much changed. There time
grows with the length times the distance, but memory still only with the length. A copy that skips
400,000 words of an invented saga of a million takes 40 s. Splitting a gap can take its length times
the number of its runs, so a copy that keeps 8 of every 28 words of a million takes a minute.
