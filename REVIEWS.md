# Reviews

## 2027-01-07, of cd190aa
Two bugs were found. No distance was wrong, nothing panicked, and no saved report was partial.

### What was tried
- Whole reports against a separate full-table model of NOTES.md's rules: 17,000 generated sets of up
  to 5,000 words, with gaps, repeats, moved passages and odd white space, and some with `--loose`.
  Also 7,000 spelling files, good and faulty, and 13,000 files with bytes cut or added. All agreed.
- Leaves and skipped passages whose true place is known, in the invented saga and in English prose.
- Time at 50,000 words, for shuffled, glossed, excerpted, doubled and very repetitive copies. Four
  copies never took more than 2 s. Also a million words, 3,000 copies, and a pipe that stalls for 70 s.
- `--out` with links, odd names, standard output, a dozen runs at once, signals during the write, and
  failing system calls. `invent` with 300 seeds and its smallest sizes.
- Not tried: a real power cut, or an ordinary user's permissions, since the review ran as root.

### Bug 1. One slip makes words that a copy has, in their right place, be listed as omitted
    s='his two sons stayed at home that winter'
    { echo "Ketil rode west, but $s and"; for w in $s; do seq 20; echo $w; done; seq 20; } > base.txt
    echo "Ketil rode west, and $s" > L.txt
    collate report base.txt L.txt

L is the base's first 12 words, with "and" for "but". The right answer is `1.4 "but"] "and" L`, and
then 1.13-1.201 omitted, just as it is if L has "so" there. README.md says that a leaf is listed as
omissions with its own slips between them, within two limits. Neither applies, since these are 8
words in a row, and the base has them in a row only once. The program exits 0 with:

      1.4-1.12        "but his two sons stayed at home that winter"] omitted L
      1.14-1.201      "1 2 3" … "18 19 20" (188 words)] "his two sons stayed at home that winter" L

So the slip isn't listed, and the editor is told that L lacks the words that it has. A copy that
skips a passage and then goes on gets the same two entries: add `seq 100 200` to both files.

It happens in ordinary prose too. Take version 3 of the GPL as the base, and as the copy its
paragraph "You may convey verbatim copies…", with "warranty; the give" for "warranty; and give".
39.64-39.74 is listed as omitted, and the same words are in the reading for 39.76-122.59. That was
rare, at 2 of 1,292 such leaves.

These reports keep rule 6 and NOTES.md's rules for joining and splitting gaps, which are the owner's.
So a mend needs one of those rules changed, or else a third limit in README.md.

### Bug 2. The wrong reason is given when FILE is a link into a missing folder (minor)
    ln -s reports/latest.txt latest     # There's no folder named reports.
    collate report --out latest base.txt L.txt

The ticket asks for a message that says why, so it should say "no such file or folder", as it does
for `--out reports/latest.txt`. It exits 1 and loses nothing, but says `"latest": access is denied`.
Before that it prints "A save was denied, because the path is a link that this program can't follow.
Remove the link, … (said once an hour)". Neither the permissions nor the link are at fault.

### For the owner to decide
These gaps are already named in README.md or NOTES.md. Each was tried, and the worst is first.
1. **Forgetting the report's name destroys a manuscript.** `report base.txt --out copies/*.txt`
   replaces copies/A.txt with a report on the others, and `report --out base.txt A.txt B.txt` replaces
   the base. Both print nothing and exit 0. The ticket says to replace FILE without asking, but rule 5
   says that no manuscript is ever overwritten. This is NOTES.md's second open question.
2. **A formula often pulls a leaf to the wrong place.** Take each passage of the default saga as a
   copy, with "and" for its middle word, or "the" if it's "and" already. Of the 1,196, 159 are put
   partly or wholly in another passage. Passage 622 is put in passage 119, though 18 words in a row
   are its own, and it's then said to be omitted.
3. **With `--loose`, a copy that has `⁊` for "ok" is said to omit it.** It's listed with the copies
   that really do: `"ok"] omitted A B`. If the base has `⁊` and a copy leaves it out, "Every copy
   agrees with the base." A `letters` line mends both, but the report gives no warning.
4. **A file that's cut short passes for a fragment.** Half a word becomes its last reading.
5. **Accents that are encoded differently give an entry that looks like a mistake:** `"Þórr"] "Þórr"`.
6. **A million words can take minutes.** With 3% slips, a copy that has the saga twice took 149 s, and
   one with its chapters shuffled took 75 s. That's twenty times the size in SPEC.md.

Two more aren't named there.
- If FILE is a link into another folder, the link's folder is synced, and not the one where the report
  was replaced. That was seen in a trace. A power cut soon after a good run might bring back the old
  report.
- If `--spelling` or `--out` is given twice, the first is ignored without a word.
