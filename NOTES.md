# Notes

## Rules that must always hold
1. With any options, every row of my table appears exactly once, under my header, and each cell has its own text and its own quotes.
2. Each cluster of the old tree still has the same rows, side by side, and joins at the same height.
3. The sum of the differences between neighboring rows is never greater than in the old order, even with `--top`.
4. No other way of flipping the branches has a smaller sum, apart from rounding. With `--top`, the row that I named is the first under the header, and no other way that puts it there has a smaller sum.
5. The saved files all describe the same table in the same order. Each row of the compared file is worked out from the same row of the saved table, and the heights and both scores are those of the compared numbers.
6. None of my files is ever overwritten, and a run that's refused saves nothing.
7. With `--scale`, every row that isn't flat gets z-scores with mean 0 and standard deviation 1, to within 1e-9, however large, small or close together its values are.
8. A table with R's header, or a plain one, gets the same order, tree and scores as the same numbers in an ordinary table.
9. When a table has two readings, the ordinary one wins. Quotes that all follow CSV's rules are read as quoting. A table is never read as R's or as plain if semicolons, bars or commas make every row as wide as the header and end in a number.
10. No table is accepted with semicolons, bars or commas if its header and every label hold another of the four separators, outside quotes, at least as many times as it has columns of measurements.

## Other rules

### Reading a table
- The separator is the first of tab, semicolon, bar and comma with which at least half of the rows have the right width and end in a number.
- A table with tabs has R's header if more than half of its rows have exactly one cell more than the header, and every row then needs that width. With any other separator a short header is refused, since `a,1,5` may hold a decimal comma.
- In a plain table each line is a row, only tabs divide it, and a number in quotes is refused. It may have R's header. With any other separator, stray quotes are refused.
- Labels may repeat or be empty.
- `-0` is zero, and so is a number too small to be told from it, such as -1e-400. `--log2` accepts both.
- A CR with no LF after it is refused, unless it's inside CSV's quotes. So a plain table can't hold one.
- Blank lines are skipped, but a line of spaces or tabs isn't blank.
- A number with commas, such as 1,5 or 1,234.5, counts in choosing the separator, and is then refused. So `symbol|id,level` over `TP53|7157,1` is refused, since that could be a decimal comma. Tabs or quoted labels settle it.

### Which mistake is reported
- It's the first one in the file, with the chosen separator. A row's width is checked before its cells. Having too few columns for `--scale` counts as a mistake in the header, so it comes before any in the rows.
- If no separator suits the table, it's the first with the one that reads furthest, by rows and then by columns. A number that's too large or negative doesn't stop that reading, and the options make no difference. A tie goes to the tab for a table that looks like R's or a plain one, and otherwise to the csv library's guess.
- So a good line can be blamed, if a wrong separator suits the table or reads further. `symbol|id,a` over `TP53|7157,1` and `MYC|4609,NA` is refused for line 2, and `gene;level, mean` over `a;1,5`, `b;NA` and `c;NA` for line 3's width.
- Rule 10's message is only for a table that would otherwise be accepted, with the options given. It names the first other separator that qualifies, of tab, semicolon, bar and comma, and gives the first mistake with that one. The header's separators are counted over all of its unquoted cells.
- The table is checked first, then the label for `--top`, and then the results' folder, whose parent has to exist. All three come before the clustering.
- The exit code is 2 for a wrong command line or a missing heatorder.foreign, 102 if the command itself is refused memory, and 1 for any other failure, even if Python is killed.

### Ordering
- The old order's averages are taken after any logarithm, but before scaling.
- With `--log2`, a tiny value such as 1e-200 keeps a logarithm of its own, and isn't lost in adding the 1.
- An order ties with its mirror image, so the root's two branches stay as the old module put them, unless `--top` names a row in the lower one.
- If the order without `--top` already begins with the named row, it's kept exactly. The old score never depends on `--top`, and an order that ties with the old one is accepted.
- `--top`'s label has to equal the whole label of exactly one row, without CSV's quotes. Case and spaces count, and the header isn't a row. If a plain table has the label between two quotes, the refusal shows what to give, such as `--top '"TP53"'`.
- Whatever follows `--top` is the label, even if it's empty or begins with a dash. If `--top` is given twice, the last one counts.

### What's saved
- A saved table keeps its separator, its byte-order mark and any short header, and its lines end in LF. Cells keep their exact text, even one that a spreadsheet would take for a formula.
- One blank line is kept if the header came after it and begins with a byte-order mark, outside quotes, in a table that isn't plain. A reader would otherwise take that mark for the file's.
- The compared file has the saved table's form. Its header and labels keep their quotes, and its numbers have none.
- Scores are shown to 8 significant digits, and coordinates and compared values in full.
- After `Rows:`, the summary has a `Values:` line with `--log2` or `--scale`, `Flat rows:` with `--scale`, and `Top row:` with `--top`. A line break in that row's label is shown as `\n` or `\r`, so that it stays one line.
