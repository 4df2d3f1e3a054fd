# Notes

## Rules that must always hold
1. A blank in the reference table never eliminates a variety, in any spelling that README.md lists.
2. The order in which I enter my results never changes the candidates.
3. Varieties that no available marker can separate are reported together, and none of them is
   named the winner. When the key ends in a tie or a lone match, the summary names every variety
   that can't be separated from a match.
4. One mistaken result never loses the true variety. At worst it becomes a near miss, so a true
   label is never `contradicted`.
5. The test at the top of the list is one that I can run and haven't, and no other divides the
   survivors better for its cost.
6. A marker that's shown as separating two varieties really does, and none that does is left out.
7. Two spellings that README.md lists for one genotype never separate two varieties, and the order
   of the table's rows never changes how a cell is read.
8. A label is never confirmed unless the results themselves tell its variety from every other.
9. A sample's candidates are those that picking its results by hand gives. Neither its label, nor
   another sample, nor the sheet's order changes them.
10. `--tolerance` never changes a sample's matches or look-alikes, or whether its label is
    `confirmed`, and raising it never drops a near miss.
11. At 80 by 24 or larger, the three lists never show part of a name, a value or a remark as if it
    were the whole. The selected row can always be read whole, and that changes no result or label.

## Other rules

### Reading the files
- A cell, a name or a search is read as it looks. Invisible characters are dropped, spaces and line
  breaks count as one space, and it doesn't matter how an accent was typed. Names are matched, found
  to be repeated and shown that way, except that the report has them as they're written.
- Case matters in a value, since `R` and `r` are often different alleles. So `Red` and `red` are two
  results.
- Bases are counted as written, so a column with `A/A/G` or `AT/AT` has no bare pairs. In a sheet,
  only two bases are a bare pair, so `98` and `AB` stay whole in any column.
- Each file has its own separator. Bars may divide its cells, but not if commas, semicolons or tabs
  divide every row alike.
- Under a header whose first cell is empty, a row with no name may be a repeated header, and the
  message that refuses it gives both reasons.
- The row of costs may be anywhere below a table's header. Between semicolons, a cost may have a
  decimal comma, and is ambiguous if it has one to three digits, the first not 0, and then a point
  and exactly three digits.
- A sheet may have no markers, and has no row of costs. Only its second column can hold the labels,
  so a marker that's called `label` has to come later. `NA` and `?` are names there, and not blanks.

### Candidates and tests
- `A/G` conflicts with `A`.
- Through a blank, A may be inseparable from B, and B from C, while A and C differ. Each variety is
  reported with its own look-alikes, and not in a group that would also tie A to C.
- Varieties with as many conflicts as each other stay in the table's order, which implies no
  ranking. Those that are ruled out stay at the bottom of the list, and can be opened.
- The tolerance on the screen is at least 1. The percentage of `--tolerance` is written in digits
  alone, so `02%` is 2% and `+2%` is refused.
- A free test that divides the survivors at all comes first. Between equal scores, more pairs wins,
  and then the test that best sets the survivors apart from the near misses for its cost.
- A marker that the table calls unavailable can't be switched on, since it has no cost. Any
  unavailable marker can still be given a result, as from another lab.
- An opened variety's rivals start with its look-alikes. The rest go by fewest conflicts with the
  results, and then by fewest available markers that separate them from it.

### The screen
- A sentence names four varieties or markers at most, and counts the rest. That includes a doubtful
  label's markers to repeat. The report's lists are whole.
- Long names and values wrap. A list scrolls by whole rows, so only the last one in view is ever
  cut. A box's title may be cut too. The dialogs' lists also have `…` and `r`, except the finder's.
- Where two varieties are compared, one with a name of over 16 columns is headed "This variety" or
  "Rival".
- `q` closes a dialog that fills the screen. It does nothing in the picker or at the question that
  `n` asks, and in the finder it's typed.
- A new sample keeps the tolerance and the unavailable markers.
- Taking a label back leaves none, even if the sample had another before. In an opened variety, `l`
  acts on that variety and not on the selected rival, and the label's line is shown there too.
- A label that isn't in the table keeps the sheet's capitals. A sheet's value that no variety has is
  spelled as the table's values are, so `TT` may be shown as `T`. Picking a result for that marker
  replaces it, even if "another value" is picked.
- The list of samples starts at the one that's open.

### The summary and the report
- The summary is printed if there's any result or a sheet, even after Ctrl-C, which exits with 130.
  A label alone isn't a result.
- For a tie or a lone match, the summary has one `Look-alike:` line for each look-alike of a match
  that isn't a match itself. These follow the `Match:` lines, in the table's order. A near miss
  keeps its own line too.
- The report's lines end in LF. The marks U+061C, U+200E and U+200F stay in its names. The codes
  that embed, override or isolate a direction count as control characters, since they could turn the
  rest of a row around.
