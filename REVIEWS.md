# Reviews

## 2027-01-09, of f3d99d2

### What I tried
- 6,000 drawn tables and sheets, with and without `--tolerance`, against a model written from
  README.md and NOTES.md. No row differed. 20 were refused, since their names held separators: 19
  with a file divided by bars, and one with a single marker and a `;` in every row.
- Encodings, line endings, quotes, odd names, doubled and cut files, links, pipes, a full disk, the
  report as its own sheet, and the edges of `--tolerance`.
- The screen on a real terminal: changing and deleting results, labels, switching samples, pasting,
  resizing down to 3 by 2, and Ctrl-C. Nothing panicked, and no work was lost.
- Reports on up to 100,000 varieties, 50,000 markers or 100,000 samples.

### Bugs, worst first
1. **A full-width dash isn't a blank, so it rules out the true variety and a rival wins.** The dash
   here is U+FF0D, as in Japanese and Chinese tables. U+FE63, U+FE58 and U+2E3A aren't blanks
   either.

       variety,M1,M2        sample,label,M1,M2
       Ash,－,－            S1,Ash,A,C
       Oak,G,T
       Elm,A,C

   - Right: `S1,2,Ash,possible,,Ash; Elm,Oak,`, as with `-`. NOTES.md says that "any dash is `-`",
     and README.md lists `-` as a blank, which never eliminates a variety (rule 1).
   - Seen: `--report` gives `S1,2,Ash,contradicted,,Elm,,`. On the screen, picking A and C gives
     "Only Elm matches.", with Ash ruled out. Likewise, the label `K-12` is `not in table` where the
     table has `K－12`.

2. **A Turkish name in another case is `not in table`.**

       variety,M1           sample,label,M1
       Kızıltan,A           S1,KIZILTAN,A
       İkizce,G             S2,ikizce,G

   - Right: both are `confirmed`. README.md says that labels match in any case, and these are those
     names in Turkish capitals and small letters. The `/` key does find Kızıltan from `KIZILTAN`.
   - Seen: `S1,1,KIZILTAN,not in table,,Kızıltan,,İkizce` and
     `S2,1,ikizce,not in table,,İkizce,,Kızıltan`.

3. **Under a long headline and label, names are cut, and different markers look the same.** Name six
   markers `Triticum_aestivum_chr3B_scaffold_pos_1` to `_6`, and six varieties `Triticum aestivum
   Chinese Spring accession 1` to `6`. The first variety is G everywhere, and the rest are A. A
   sheet's one sample is labeled as the first, and is A at markers 1 to 4. At 80 by 24, press `+++`.
   - Right: each name can be read to its end. NOTES.md says "Long names and values wrap, and only a
     box's title is cut."
   - Seen: the two upper lists have one line each. Both tests read `Triticum_aestivum_chr3B_` and
     every result reads `Triticum_aestivum_chr3`, with no `…`, and Down, Page Down and End don't
     show the rest. So she can't see which result `d` would delete. In a similar table, the result
     `174/180/196/204` was shown as `174/180/196/20`.

### For the owner to decide
These follow README.md or NOTES.md, or are left open by them. I saw each, and none gives a warning.
- **One odd cell in a column of the table contradicts true labels.** Where Ash is `A,C` and another
  row is `0,0` or `R,Y`, or is a row named `Price`, a sample of Ash that's `AA,CC` is
  `contradicted`. Should such a table be refused, or warned of?
- **A marker that failed for every variety counts against them all.** If a column has only `NN`,
  that is a value. With two such columns, a sample that has calls there matches nothing.
- **A failed call in a sheet that isn't a listed blank is a conflict.** Two cells of `0` or
  `Undetermined` contradict a true label. `174.0` for `174`, and `aa` for `AA`, also conflict.
- **Some real results are read as blanks.** `-:-` for a deletion, and `--` beside `++` and `+-`, are
  blanks, so a sample with the deletion still confirms a variety that hasn't got it. `+-` also
  differs from `-+`.
- **`confirmed` only means told apart from the rest of the table.** One result can be enough, so a
  variety that isn't in the table may be confirmed as one that is. The report also confirms a
  variety that's blank at three of four tested markers, without the screen's warning about blanks.
- **A variety named like `Cost Saver` becomes the costs,** if its cells are numbers and there's no
  other row of costs.
- **Two ditto marks (`"`) typed into one column swallow a row.** They're read as one quoted cell, so
  a variety or a sample disappears. A file that's cut inside its last cell is accepted too, with
  `17` for `174`.
- **The report's lists are ambiguous if a name has `; ` in it.**
- **Large ties and very long sheets are slow.** 384 samples of 10,000 varieties by 300 markers take
  12 s, but 37 s if each ends in a tie of 500, and 123 s in a tie of 5,000. With 200 varieties by 24
  markers, 5,000 samples take 0.6 s, 20,000 take 7 s and 100,000 take 129 s. I doubt that a lab has
  the inputs that take minutes, so I don't count this as a bug.
