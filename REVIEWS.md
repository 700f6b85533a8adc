# Reviews

## 2027-01-07, of cd190aa
Two bugs were found. No distance was wrong, nothing panicked, and no saved report was partial.

### What was tried
- Whole reports against a separate full-table model of NOTES.md's rules: 17,000 generated sets of up
  to 5,000 words, with gaps, repeats, moved passages and odd white space, and some with `--loose`.
  Also 7,000 spelling files, good and faulty, and 13,000 files with bytes cut or added. All agreed.
- Leaves and skipped passages whose true place is known, in the invented saga and in English prose.
- Time at 50,000 words, for shuffled, glossed, excerpted, doubled and very repetitive copies. Four
  copies never took more than 2 s. Also a million words, 3,000 copies, and a pipe that stalls for 70 s.
- `--out` with links, odd names, standard output, a dozen runs at once, signals during the write, and
  failing system calls. `invent` with 300 seeds and its smallest sizes.
- Not tried: a real power cut, or an ordinary user's permissions, since the review ran as root.

### Bug 1. One slip makes words that a copy has, in their right place, be listed as omitted
    s='his two sons stayed at home that winter'
    { echo "Ketil rode west, but $s and"; for w in $s; do seq 20; echo $w; done; seq 20; } > base.txt
    echo "Ketil rode west, and $s" > L.txt
    collate report base.txt L.txt

L is the base's first 12 words, with "and" for "but". The right answer is `1.4 "but"] "and" L`, and
then 1.13-1.201 omitted, just as it is if L has "so" there. README.md says that a leaf is listed as
omissions with its own slips between them, within two limits. Neither applies, since these are 8
words in a row, and the base has them in a row only once. The program exits 0 with:

      1.4-1.12        "but his two sons stayed at home that winter"] omitted L
      1.14-1.201      "1 2 3" … "18 19 20" (188 words)] "his two sons stayed at home that winter" L

So the slip isn't listed, and the editor is told that L lacks the words that it has. A copy that
skips a passage and then goes on gets the same two entries: add `seq 100 200` to both files.

It happens in ordinary prose too. Take version 3 of the GPL as the base, and as the copy its
paragraph "You may convey verbatim copies…", with "warranty; the give" for "warranty; and give".
39.64-39.74 is listed as omitted, and the same words are in the reading for 39.76-122.59. That was
rare, at 2 of 1,292 such leaves.

These reports keep rule 6 and NOTES.md's rules for joining and splitting gaps, which are the owner's.
So a mend needs one of those rules changed, or else a third limit in README.md.

### Bug 2. The wrong reason is given when FILE is a link into a missing folder (minor)
    ln -s reports/latest.txt latest     # There's no folder named reports.
    collate report --out latest base.txt L.txt

The ticket asks for a message that says why, so it should say "no such file or folder", as it does
for `--out reports/latest.txt`. It exits 1 and loses nothing, but says `"latest": access is denied`.
Before that it prints "A save was denied, because the path is a link that this program can't follow.
Remove the link, … (said once an hour)". Neither the permissions nor the link are at fault.

### For the owner to decide
These gaps are already named in README.md or NOTES.md. Each was tried, and the worst is first.
1. **Forgetting the report's name destroys a manuscript.** `report base.txt --out copies/*.txt`
   replaces copies/A.txt with a report on the others, and `report --out base.txt A.txt B.txt` replaces
   the base. Both print nothing and exit 0. The ticket says to replace FILE without asking, but rule 5
   says that no manuscript is ever overwritten. This is NOTES.md's second open question.
2. **A formula often pulls a leaf to the wrong place.** Take each passage of the default saga as a
   copy, with "and" for its middle word, or "the" if it's "and" already. Of the 1,196, 159 are put
   partly or wholly in another passage. Passage 622 is put in passage 119, though 18 words in a row
   are its own, and it's then said to be omitted.
3. **With `--loose`, a copy that has `⁊` for "ok" is said to omit it.** It's listed with the copies
   that really do: `"ok"] omitted A B`. If the base has `⁊` and a copy leaves it out, "Every copy
   agrees with the base." A `letters` line mends both, but the report gives no warning.
4. **A file that's cut short passes for a fragment.** Half a word becomes its last reading.
5. **Accents that are encoded differently give an entry that looks like a mistake:** `"Þórr"] "Þórr"`.
6. **A million words can take minutes.** With 3% slips, a copy that has the saga twice took 149 s, and
   one with its chapters shuffled took 75 s. That's twenty times the size in SPEC.md.

Two more aren't named there.
- If FILE is a link into another folder, the link's folder is synced, and not the one where the report
  was replaced. That was seen in a trace. A power cut soon after a good run might bring back the old
  report.
- If `--spelling` or `--out` is given twice, the first is ignored without a word.

## 2027-01-07, of b92ff78
A second look at the same code, where the first review didn't go. One more bug was found. No distance
was wrong, and nothing panicked or was lost.

### What was tried
- Five million generated copies of up to about 6,000 words, to try to trip the checks that stop a run.
  They had repetitive texts, crowded slips, and gaps near 20 and 128 words. For 900,000 of them, the
  distance and every variant were compared with a separate full-table model. All agreed.
- Leaves of 40 to 30,000 words that start and end anywhere, with no slips or with 3%, and copies with
  up to six lost leaves. The bases were the default saga and 50,000 words of Newton's Opticks.
- `--loose` on each character of Unicode 14 that isn't white space, and on 200,000 words with stacked
  accents, against Python's tables. All agreed.
- Files and folders that may not be read, written or listed. That was as root without its power to
  ignore permissions. Each run saved the report, or was refused and left FILE as it was.
- A base, a copy or a spelling file that's replaced over and over during 1,400 runs. No report mixed
  two versions.
- Odd command lines, names that aren't UTF-8, a full or non-blocking standard output, one core, named
  pipes, a word of 60 MB, 120,000 passages, and a report as the base.
- 36 arrangements of excerpts, refrains and reversed blocks at 50,000 words, each as the copy and as
  the base. A dozen copies never took more than 1.1 s.
- Not tried: a real power cut, or files that belong to another user.

### Bug 3. A leaf's first word is moved to the saga's opening, which the leaf lacks
    collate invent --out saga
    tr -s ' \n' '\n' < saga/base.txt | sed -n 9905,9944p > L.txt
    collate report saga/base.txt L.txt

L is the 40 words from 237.41 to 238.35, with no slip, and the base has them in a row only once. They
start "and that was his death." README.md says that a leaf is listed as two omissions, so the right
answer is 1.1-237.40 and 238.36-1196.44. Neither of its limits applies, since no word is inside a gap's
reading, and one "and" isn't a formula. The program exits 0 with three:

      1.1-1.13        "Ingvald took land" … "skilled in law" (13 words)] omitted L
      1.15-237.41     "open-handed, and he" … "his shield, and" (9,891 words)] omitted L
      238.36-1196.44  "a walrus tusk." … "ruled the house." (40,088 words)] omitted L

So the editor is told that L is a witness to word 1.14, and that it lacks the "and" at 237.41. Unlike
Bug 1, this needs no slip, and with slips it's common. Of 1,000 leaves of 400 words with 3% slips, 47
were said to have some of the default saga's first 20 words. In the Opticks, from "My Design" on, 53
were.

The same happens at the other end, though that was under 1% of leaves:

    s='Ketil and his two sons took their horses and rode home.'
    { echo "$s"; echo; seq 30; echo; echo 'So all went home.'; } > base.txt
    echo "$s" > E.txt
    collate report base.txt E.txt

E is just passage 1, so 2.1-3.4 should be omitted. The report has 1.11-3.3, and so gives E the saga's
last word in place of its own.

These reports keep NOTES.md's rules for ties and for joining gaps. So, as with Bug 1, a mend needs one
of those rules changed, or else another limit in README.md.

### For the owner to decide
These follow rules in NOTES.md or README.md. Each was tried, and the worst is first.
1. **A comment at the end of a `letters` line silently becomes spellings.** With
   `letters th þ ð # thorn and eth`, a copy that has "thorn" for "and" is said to agree, and "teeþ" is
   listed as a variant of "teeth". A `words` line with a comment is refused, but the message is "a
   spelling comes to nothing".
2. **Two neighboring leaves that are bound in the wrong order give dozens of false variants.** Swap
   words 10,001-10,400 of the default saga with the next 400. There are 34 entries, and none shows that
   anything moved. Over 400 such swaps there were 26 to 85. The lengths match, so no gap is long, and
   the rule of 8 words doesn't apply. README.md doesn't warn of it.
3. **With `--loose`, a word that's transcribed as `[…]`, because it can't be read, is listed as
   omitted.** It looks just like a word that the scribe left out.
4. **A `letters` line can miss an accented letter.** With `letters o ǫ`, "fǫ́r" is still a variant of
   "fór", as the form isn't composed again. Adding `letters ó ǫ́` mends it.
5. **A shelfmark as a file's name can mislead.** `AM 132.txt` gives `"rode"] omitted "AM 132"`, where
   the name looks like a reading. Files named `GKS.1005` and `AM.556a` are called GKS and AM.
