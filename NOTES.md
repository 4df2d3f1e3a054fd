# Notes

## Rules that must always hold
1. A blank in the reference table never eliminates a variety, in any spelling that README.md lists.
2. The order in which I enter my results never changes the candidates.
3. Varieties that no available marker can separate are reported together, and none of them is
   named the winner.
4. One mistaken result never loses the true variety. At worst it becomes a near miss.
5. The test at the top of the list is one that I can run and haven't, and no other divides the
   survivors better for its cost.
6. A marker that's shown as separating two varieties really does, and none that does is left out.
7. Two spellings that README.md lists for one genotype never separate two varieties, and the order
   of the table's rows never changes how a cell is read.
8. When the key ends in a tie or a lone match, the summary names every variety that can't be
   separated from a match.
9. A label is never confirmed unless the results themselves tell its variety from every other.
10. One mistaken result never makes a true label `contradicted`.
11. A sample's candidates are those that picking its results by hand gives. Neither its label, nor
    another sample, nor the sheet's order changes them.
12. `--tolerance` never changes a sample's matches or look-alikes, or whether its label is
    `confirmed`.
13. Raising the percentage of `--tolerance` never drops a near miss.
14. At 80 by 24 or larger, the three lists never show part of a name, a value or a remark as if it
    were the whole. The selected row can always be read whole, and that changes no result or label.

## Other rules
- Every marker is available, unless the table or the technician says that the lab can't run it. One
  that already has a result counts as available.
- A blank separates nothing. So A may be inseparable from B, and B from C, while A and C differ.
  Each variety is reported with its own look-alikes, and not in a group that would also tie A to C.
- Case matters in a value, since `R` and `r` are often different alleles. A table that has both
  `Red` and `red` offers them as two results.
- The dose of an allele doesn't matter, so varieties that differ only in dose are inseparable.
- A cell or a search is read as it looks. Invisible characters are dropped, spaces and line breaks
  count as one space, signs are made plain, and it doesn't matter how an accent was typed.
- Only the point and its zeros are dropped from a whole number, so `098.0` is `098`. `174.` and
  `174,0` stay as written.
- `A/G` conflicts with `A`.
- A cell's bases are counted as written, so a column with `A/A/G` or `AT/AT` has no bare pairs.
- Bars may divide a table's cells, but not if commas, semicolons or tabs divide every row alike.
- A table is refused, with the line and exit code 1, if a name is missing or repeated in any case, a
  row has the wrong number of cells, or a cost is blank, negative or has more than four decimals.
- Under a header whose first cell is empty, a row with no name may be a repeated header, and the
  message that refuses it gives both reasons.
- The row of costs may be anywhere below the header, and a table with two is refused.
- Between semicolons, a cost may have a decimal comma. There it's refused as ambiguous if it has one
  to three digits, the first not 0, and then a point and exactly three digits.
- A result may be "another value", which no variety has. It conflicts with all but the blanks.
- The tolerance is at least 1, even where `--tolerance` rounds down to 0. Varieties beyond it stay at
  the bottom of the list, and can be opened.
- The percentage of `--tolerance` is written in digits alone, so `02%` is 2% and `+2%` is refused.
- Varieties with as many conflicts as each other stay in the table's order, which implies no ranking.
- The survivors are the matches, or if there are none, the near misses with the fewest conflicts.
- A free test that divides the survivors at all comes first. Between equal scores, more pairs wins,
  and then the test that best sets the survivors apart from the near misses for its cost.
- A marker that the table calls unavailable can't be switched on, since it has no cost. Any
  unavailable marker can still be given a result, as from another lab.
- The only match isn't named the winner if it outlasted a look-alike just by having a blank.
- An opened variety's rivals start with its look-alikes. The rest go by fewest conflicts with the
  results, and then by fewest available markers that separate them from it.
- A sentence names four varieties or markers at most, and counts the rest. That includes a doubtful
  label's markers to repeat. The report's lists are whole.
- Long names and values wrap. A list scrolls by whole rows, so only the last one in view is ever
  cut. A box's title may be cut too. The dialogs' lists also have `…` and `r`, except the finder's,
  which scrolls by lines.
- Where two varieties are compared, one with a name of over 16 columns is headed "This variety" or
  "Rival".
- A new sample keeps the tolerance and the unavailable markers, and has no label.
- For a tie or a lone match, the summary has one `Look-alike:` line for each variety that isn't a
  match, and that no available marker separates from at least one match. These follow the `Match:`
  lines, in the table's order. A near miss keeps its own line too.
- The summary is printed if there's any result or a sheet, even after Ctrl-C, which exits with 130.
  A label alone isn't a result.
- Taking a label back leaves none, even if the sample had another before. In an opened variety, `l`
  acts on that variety and not on the selected rival, and the label's line is shown there too.
- Only an empty label means none, so `NA` and `?` are names. One that isn't in the table keeps the
  sheet's capitals.
- A sheet may have no markers, and has no row of costs. Its separator needn't be the table's. Only
  its second column can hold the labels, so a marker that's called `label` has to come later.
- In a sheet, only two bases are a bare pair, so `98` and `AB` stay whole in any column.
- A sheet's value that no variety has is spelled as the table's values are, so `TT` may be shown as
  `T`. Picking a result for that marker replaces it, even if "another value" is picked.
- The list of samples starts at the one that's open.
- Names are matched, and found to be repeated, as they look. The screen, the summaries and the
  messages spell them that way too, and only the report has them as they're written.
- The report's lines end in LF. The marks U+061C, U+200E and U+200F stay in its names. The codes
  that embed, override or isolate a direction count as control characters, since they could turn the
  rest of a row around.
