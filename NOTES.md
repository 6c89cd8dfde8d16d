# Notes

## Open questions about the spec
None.

## Rules that must always hold
1. With any options, every row of my table appears exactly once, under my header, and each cell has its own text and its own quotes.
2. Each cluster of the old tree still has the same rows, and they're side by side.
3. Each cluster joins at the same height as before.
4. The sum of the differences between neighboring rows is never greater than in the old order, even with `--top`.
5. No other way of flipping the branches has a smaller sum, apart from rounding. With `--top`, that's among the ways that put my row first.
6. The tree's coordinates and the scores describe the table that they came with.
7. None of my files is ever overwritten.
8. A table with R's header, or a plain one, gets the same order, tree and scores as the same numbers in an ordinary table.
9. A table that can be accepted without those two forms gives the same three files as it would without them.
10. Each row of the compared file is worked out from the same row of the saved table. The heights and both scores are those of the compared numbers.
11. With `--scale`, every row that isn't flat gets z-scores with mean 0 and standard deviation 1, to within 1e-9, however large, small or close together its values are.
12. In a table saved with `--top`, the row that I named is the first under the header.
13. No table is accepted with semicolons, bars or commas if its header and every label hold another of the four separators, outside quotes, at least as many times as it has columns of measurements.

## Other rules
- The difference between two rows is the Euclidean distance between their compared values, both for clustering and for the scores. Those are the values as given, or log2(x + 1) with `--log2`, and then each row's z-scores with `--scale`.
- A row is flat if its values, after any logarithm, are all equal, even if only rounding makes them so. It's kept, and its z-scores are exactly 0.
- A tiny value, such as 1e-200, keeps a logarithm of its own, and isn't lost in adding the 1.
- The old module clusters by average linkage, and puts the branch with the lower average on top. The averages are taken after any logarithm, but before scaling.
- A missing value is refused, and so is a negative one with `--log2`. `-0` is zero, and so is a number too small to be told from it, such as -1e-400.
- With `--scale`, a table with only one column of measurements is refused. That counts as a mistake in the header, so it's reported before any in the rows.
- With either option the folder also gets compared.csv or compared.tsv, and the summary gets a `Values:` line. With `--scale` it also gets `Flat rows:`.
- The first line is always the header, even if it holds numbers.
- A huge outlier is accepted. README.md has to say what rounding can then hide.
- If no flips lower the score, the old order is kept exactly, unless `--top` needs another row first.
- An order ties with its mirror image, so the root's two branches stay as the old module put them, unless `--top` names a row in the lower one.
- If the order without `--top` already begins with the named row, it's kept exactly. The old score never depends on `--top`.
- `--top` is refused if its order would score higher than the old one, by however little, and even by rounding alone. A tie is accepted.
- `--top`'s label has to equal the whole label of exactly one row, as it's read, and the header isn't a row. That's checked after the table, and before the results' folder and the clustering.
- Whatever follows `--top` is the label, even if it's empty or begins with a dash. If `--top` is given twice, the last one counts.
- With `--top` the summary gets a `Top row:` line, just before `Clustering:`. A line break in the label is shown there as `\n` or `\r`, so that it stays one line.
- Labels may repeat or be empty. Every row needs as many cells as the header, or one more under R's header. The first mistake in the file is the one that's reported.
- The separator is the first of tab, semicolon, bar and comma with which at least half of the rows have the right width and end in a number. It's kept, and so is a byte-order mark.
- If no separator does that, the mistake reported is that of the one which reads furthest, by rows and then by columns. A row's width is checked before its cells, and the options make no difference. A tie goes to the tab for a table that looks like R's or a plain one, and otherwise to the csv library's guess.
- A table with R's header, or a plain one, gives way to a semicolon, bar or comma with which every row is as wide as the header and ends in a number. So `gene,level` over `a,→1`, with → for a tab, is a CSV file, and so is `level, mean` over `a→1,5`.
- A number with commas, such as 1,5 or 1,234.5, counts in choosing the separator, and is then refused. So `symbol|id,level` over `TP53|7157,1` is refused, since that could be a decimal comma. Tabs or quoted labels settle it.
- Rule 13's message is only for a table that would otherwise be accepted, with the options given. One with a mistake of its own is refused for that mistake. The header's separators are counted over all of its unquoted cells.
- Cells keep their exact text, even one that a spreadsheet would take for a formula. Lines end in LF, and blank lines are dropped. A line of spaces or tabs isn't blank.
- One blank line is kept if the header came after it and begins with a byte-order mark, outside quotes, in a table that isn't plain. A reader would otherwise take that mark for the file's.
- A CR with no LF after it is refused, unless it's inside CSV's quotes. So a plain table can't hold one.
- A value outside -1e100 to 1e100 is refused, so that distances can't overflow.
- Python's tree is refused unless its heights are finite, never negative, and in order from the lowest join to the root.
- Scores are shown to 8 significant digits, and coordinates and compared values in full.
- The results' folder mustn't exist, and its parent must. Both are checked before the clustering.
- The exit code is 2 for a wrong command line or a missing heatorder.foreign, 102 if the command itself is refused memory, and 1 for any other failure, even if Python is killed.
