# Notes

## Rules that must always hold
1. With any options, every row of my table appears exactly once, under my header, and each cell has its own text and its own quotes.
2. Each cluster of the old tree still has the same rows, side by side, and joins at the same height.
3. The sum of the differences between neighboring rows is never greater than in the old order, even with `--top`.
4. No other way of flipping the branches has a smaller sum, apart from rounding. With `--top`, the row that I named is the first under the header, and no other way that puts it there has a smaller sum.
5. The saved files all describe the same table in the same order. Each row of the compared file is worked out from the same row of the saved table, and the heights and both scores are those of the compared numbers.
6. None of my files is ever overwritten, and a run that's refused saves nothing.
7. With `--scale`, every row that isn't flat gets z-scores with mean 0 and standard deviation 1, to within 1e-9, however large, small or close together its values are.
8. A table with R's header, or a plain one, gets the same order, tree and scores as the same numbers in an ordinary table.
9. When a table has two readings, the ordinary one wins. Quotes that all follow CSV's rules are read as quoting. A table is never read as R's or as plain if semicolons, bars or commas make every row as wide as the header and end in a number.
10. No table is accepted with semicolons, bars or commas if its header and every label hold another of the four separators, outside quotes, at least as many times as it has columns of measurements.

## Other rules

### Reading a table
- Labels may be empty.
- A number that's too small to be told from zero, such as -1e-400, is zero, and so isn't negative.
- A CR with no LF after it is refused, unless it's inside CSV's quotes. So a plain table can't hold one.
- Blank lines are skipped, but a line of spaces or tabs isn't blank.
- A number with commas, such as 1,5 or 1,234.5, counts in choosing the separator, and is then refused. So `symbol|id,level` over `TP53|7157,1` is refused, since that could be a decimal comma. Tabs or quoted labels settle it.

### Which mistake is reported
- A row's width is checked before its cells. Having too few columns for `--scale` counts as a mistake in the header, so it comes before any in the rows.
- How far a separator reads goes by rows and then by columns, and the options make no difference to it. A tie goes to the tab for a table that looks like R's or a plain one, and otherwise to the csv library's guess.
- Rule 10's message is only for a table that would otherwise be accepted, with the options given. The header's separators are counted over all of its unquoted cells.
- The table is checked first, then the label for `--top`, and then the results' folder, whose parent has to exist. All three come before the clustering.
- The exit code is 2 for a wrong command line or a missing heatorder.foreign, 102 if the command itself is refused memory, and 1 for any other failure, even if Python is killed.

### Ordering
- The old module puts the branch with the lower average on top.
- With `--log2`, a tiny value such as 1e-200 keeps a logarithm of its own, and isn't lost in adding the 1.
- An order ties with its mirror image, so the root's two branches stay as the old module put them, unless `--top` names a row in the lower one.
- `--top` accepts an order that ties with the old one.
- Whatever follows `--top` is the label, even if it's empty or begins with a dash. If `--top` is given twice, the last one counts.

### What's saved
- A saved table keeps its separator and its byte-order mark, and its lines end in LF. Cells keep their exact text, even one that a spreadsheet would take for a formula.
- One blank line is kept if the header came after it and begins with a byte-order mark, outside quotes, in a table that isn't plain. A reader would otherwise take that mark for the file's.
- Scores are shown to 8 significant digits, and coordinates and compared values in full.
- A line break in the `Top row:` label is shown as `\n` or `\r`, so that it stays one line.
