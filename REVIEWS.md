# Reviews

## 2027-01-09, of f3d99d2

### What I tried
- 6,000 drawn tables and sheets, with and without `--tolerance`, against a model written from
  README.md and NOTES.md. No row differed. 20 were refused, since their names held separators: 19
  with a file divided by bars, and one with a single marker and a `;` in every row.
- Encodings, line endings, quotes, odd names, doubled and cut files, links, pipes, a full disk, the
  report as its own sheet, and the edges of `--tolerance`.
- The screen on a real terminal: changing and deleting results, labels, switching samples, pasting,
  resizing down to 3 by 2, and Ctrl-C. Nothing panicked, and no work was lost.
- Reports on up to 100,000 varieties, 50,000 markers or 100,000 samples.

### Bugs, worst first
1. **A full-width dash isn't a blank, so it rules out the true variety and a rival wins.** The dash
   here is U+FF0D, as in Japanese and Chinese tables. U+FE63, U+FE58 and U+2E3A aren't blanks
   either.

       variety,M1,M2        sample,label,M1,M2
       Ash,－,－            S1,Ash,A,C
       Oak,G,T
       Elm,A,C

   - Right: `S1,2,Ash,possible,,Ash; Elm,Oak,`, as with `-`. NOTES.md says that "any dash is `-`",
     and README.md lists `-` as a blank, which never eliminates a variety (rule 1).
   - Seen: `--report` gives `S1,2,Ash,contradicted,,Elm,,`. On the screen, picking A and C gives
     "Only Elm matches.", with Ash ruled out. Likewise, the label `K-12` is `not in table` where the
     table has `K－12`.

2. **A Turkish name in another case is `not in table`.**

       variety,M1           sample,label,M1
       Kızıltan,A           S1,KIZILTAN,A
       İkizce,G             S2,ikizce,G

   - Right: both are `confirmed`. README.md says that labels match in any case, and these are those
     names in Turkish capitals and small letters. The `/` key does find Kızıltan from `KIZILTAN`.
   - Seen: `S1,1,KIZILTAN,not in table,,Kızıltan,,İkizce` and
     `S2,1,ikizce,not in table,,İkizce,,Kızıltan`.

3. **Under a long headline and label, names are cut, and different markers look the same.** Name six
   markers `Triticum_aestivum_chr3B_scaffold_pos_1` to `_6`, and six varieties `Triticum aestivum
   Chinese Spring accession 1` to `6`. The first variety is G everywhere, and the rest are A. A
   sheet's one sample is labeled as the first, and is A at markers 1 to 4. At 80 by 24, press `+++`.
   - Right: each name can be read to its end. NOTES.md says "Long names and values wrap, and only a
     box's title is cut."
   - Seen: the two upper lists have one line each. Both tests read `Triticum_aestivum_chr3B_` and
     every result reads `Triticum_aestivum_chr3`, with no `…`, and Down, Page Down and End don't
     show the rest. So she can't see which result `d` would delete. In a similar table, the result
     `174/180/196/204` was shown as `174/180/196/20`.

### For the owner to decide
These follow README.md or NOTES.md, or are left open by them. I saw each, and none gives a warning.
- **One odd cell in a column of the table contradicts true labels.** Where Ash is `A,C` and another
  row is `0,0` or `R,Y`, or is a row named `Price`, a sample of Ash that's `AA,CC` is
  `contradicted`. Should such a table be refused, or warned of?
- **A marker that failed for every variety counts against them all.** If a column has only `NN`,
  that is a value. With two such columns, a sample that has calls there matches nothing.
- **A failed call in a sheet that isn't a listed blank is a conflict.** Two cells of `0` or
  `Undetermined` contradict a true label. `174.0` for `174`, and `aa` for `AA`, also conflict.
- **Some real results are read as blanks.** `-:-` for a deletion, and `--` beside `++` and `+-`, are
  blanks, so a sample with the deletion still confirms a variety that hasn't got it. `+-` also
  differs from `-+`.
- **`confirmed` only means told apart from the rest of the table.** One result can be enough, so a
  variety that isn't in the table may be confirmed as one that is. The report also confirms a
  variety that's blank at three of four tested markers, without the screen's warning about blanks.
- **A variety named like `Cost Saver` becomes the costs,** if its cells are numbers and there's no
  other row of costs.
- **Two ditto marks (`"`) typed into one column swallow a row.** They're read as one quoted cell, so
  a variety or a sample disappears. A file that's cut inside its last cell is accepted too, with
  `17` for `174`.
- **The report's lists are ambiguous if a name has `; ` in it.**
- **Large ties and very long sheets are slow.** 384 samples of 10,000 varieties by 300 markers take
  12 s, but 37 s if each ends in a tie of 500, and 123 s in a tie of 5,000. With 200 varieties by 24
  markers, 5,000 samples take 0.6 s, 20,000 take 7 s and 100,000 take 129 s. I doubt that a lab has
  the inputs that take minutes, so I don't count this as a bug.

## 2027-01-09, second review, of f0ad312

The code is as it was in the review above, whose findings aren't repeated here.

### What I tried
- 1,000 drawn actions on a real terminal, typed in bursts, on 25 tables of 20 to 45 varieties and 12
  to 22 markers with up to 30 samples, so that the lists scroll. Each opened variety, the final
  order of the tests and the candidates, and the summaries' results, matches and near misses agreed
  with a model of my own.
- The finder, the picker and an opened variety, with long lists, long names and other scripts.
- Ctrl-Z and `fg`, SIGTERM, SIGHUP, SIGQUIT, SIGINT, and a table replaced while in use. No work was
  lost.
- Files joined together, missing and extra headers, empty rows, odd costs, and separators in cells.
- The screen, the summaries and the report on wide and sparse tables, up to 200 by 90,000 and 10,000
  by 300. A key took 0.4 s at most, a report 14 s, and printing the summaries 23 s. Nothing
  panicked.

### Bugs, worst first
Both are small. I found no new answer about a variety or a label that breaks the stated rules.

1. **The report respells names, so a program can't match its rows to the sheet or the table.** The
   long dashes here are U+2013, and `Lot  3` has two spaces.

       variety,M1           sample,label,M1
       K–12,A               Lot 1–2,K–12,A
       Oak,G                Lot  3,K–99,G

   - Right: the rows have `Lot 1–2`, `Lot  3`, `K–12` and `K–99`. README.md says that "Names are
     written as they are, since programs read the report too", and NOTES.md that a label that isn't
     in the table "is spelled as the sheet has it". NOTES.md has cells *read* as they look, but the
     only change that it lists for the report is to control characters.
   - Seen: `Lot 1-2,1,K-12,confirmed,,K-12,,Oak` and `Lot 3,1,K-99,not in table,,Oak,,K-12`. A
     Persian name also loses its U+200C, which changes how it's spelled.

2. **A candidate's remarks are cut with no mark, and look-alikes go missing from them.** This is
   like bug 3 above, but it's in the lower list, and needs no long headline or label. The markers
   are `SNP-1A`, `SNP-2B`, `SNP-3D` and `SNP-4A`. Six varieties named `Triticum aestivum Chinese
   Spring accession 1` to `6` are A at all four. Ash, and a sheet's one sample, are G at all four. At
   80 by 24, press Tab, Tab, Down.
   - Right: the remarks can be read to their end, which is `accession 5 and 1 more`. NOTES.md says
     "Long names and values wrap, and only a box's title is cut."
   - Seen: they end at `accession 4, Triticum aestivum Chinese Spring`, with no `…`. Down, Page Down
     and End go to other rows, and never show the rest.

### For the owner to decide
These follow README.md or NOTES.md, or are left open by them. I saw each.
- **Two plates joined into one sheet can confirm a wrong label.** The second header is read as a
  sample named `sample`, and the rows under it by the first header's order. Below, S2 is really Elm,
  but gets `S2,2,Oak,confirmed,,Oak,,Ash`. The only sign is a row for `sample` that's `not in table`.
  In two joined tables, the second header becomes a variety. Should a repeated header be refused?

      variety,M1,M2        sample,label,M1,M2
      Ash,A,A              S1,Ash,A,A
      Oak,A,G              sample,label,M2,M1
      Elm,G,A              S2,Oak,A,G

- **One `l` replaces the sheet's label, and the record doesn't say so.** With `Label Ash:
  contradicted.`, press `l` on the match, Oak. The summary then has `Label Oak: confirmed.`, and no
  word of Ash. A label that's `not in table` can't be put back at all. Likewise, Enter twice on a
  sheet's `176`, which no variety has, turns it into "another value" for good.
- **One row with only a name keeps every label from being confirmed.** That may be a variety that's
  not yet typed, or a heading such as `Winter wheats,,`. It matches every sample, so "No variety
  matches" never appears. After a mistaken result it's the only survivor, and a test that would
  divide the near misses is said to tell apart "nothing".
- **The first row and the first column are never checked.** A table with no header loses its first
  variety. A sheet with no column of names loses its first marker, or with `label,M1,M2`, checks no
  label. None of those gives a warning.
- **The failed call `NC` is a blank in some columns and a value in others.** Among `AA`, `AB` and
  `BB` it's a blank. If no variety is `AA` there, it's a value, and two such cells contradict a true
  label.
- **Some cells that look the same differ.** A Cyrillic `А` or `С` conflicts with the Latin letter,
  and the label `Cox's` is `not in table` where the table has `Cox’s`. `098` also conflicts with
  `98`.
- **A percentage counts results where the label's variety is blank.** At 2% of 150 results, a
  variety that's known at three markers and conflicts at all three is only `doubtful`.
- **Ignoring dose can confirm a wrong label.** A sample that's `A/G/G/G` confirms a variety that's
  `A/A/A/G`, if no other in the table has both alleles.
- **Work done on the screen can't be sent to a file.** With `> out.txt` or `| tee`, the program says
  that there's no terminal, and `--report` doesn't know of results picked by hand. Without a sheet,
  a sample that's cleared by `n` is never printed, though README.md says that `q` prints "each
  sample's results".
