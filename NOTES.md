# Notes

## Open questions about the spec
- **Should R's header win over a CSV reading that also works?** With → for a tab, `level, mean` over `a→1,5` is R's form with a decimal comma, which would be refused. But it's also a CSV file with the label `a→1` and the value 5, and rule 9 keeps it so, with no warning. This takes one unquoted comma in the header and in every row.

## Rules that must always hold
1. Every row of my table appears exactly once, under my header, with its label and values unchanged.
2. Each cluster of the old tree still has the same rows, and they're side by side.
3. Each cluster joins at the same height as before.
4. The sum of the differences between neighboring rows is never greater than in the old order.
5. No other way of flipping the branches has a smaller sum, apart from rounding.
6. The tree's coordinates and the scores describe the table that they came with.
7. None of my files is ever overwritten.
8. A table with R's header, or a plain one, gets the same order, tree and scores as the same numbers in an ordinary table.
9. A table that can be accepted without those two forms gives the same three files as it would without them.

## Other rules
- The difference between two rows is the Euclidean distance between their values as given, both for clustering and for the scores.
- The old module clusters by average linkage, and puts the branch with the lower average on top.
- A missing value is refused.
- The first line is always the header, even if it holds numbers.
- A huge outlier is accepted. README.md has to say what rounding can then hide.
- If no flips lower the score, the old order is kept exactly.
- An order ties with its mirror image, so the root's two branches stay as the old module put them.
- Labels may repeat or be empty. Every row needs as many cells as the header, or one more under R's header. The first mistake in the file is the one that's reported.
- The separator is the first of tab, semicolon, bar and comma with which at least half of the rows have the right width and end in a number. It's kept, and so is a byte-order mark.
- A table with R's header, or a plain one, gives way to a semicolon, bar or comma with which every row is as wide as the header and ends in a number. So `gene,level` over `a,→1`, with → for a tab, is a CSV file.
- A number with commas, such as 1,5 or 1,234.5, counts in choosing the separator, and is then refused. So an ambiguous table, such as `symbol|id,level` over `TP53|7157,1`, is refused, since that could be a decimal comma. Tabs or quoted labels settle it.
- Cells keep their exact text, even one that a spreadsheet would take for a formula. They're only quoted where needed, and never in a plain table. Lines end in LF, and blank lines are dropped. A line of spaces or tabs isn't blank.
- A CR with no LF after it is refused, unless it's inside CSV's quotes. So a plain table can't hold one.
- A value outside -1e100 to 1e100 is refused, so that distances can't overflow.
- Python's tree is refused unless its heights are finite, never negative, and in order from the lowest join to the root.
- Scores are shown to 8 significant digits, and coordinates in full.
- The results' folder mustn't exist, and its parent must. Both are checked before the clustering.
- The exit code is 2 for a wrong command line or a missing heatorder.foreign, 102 if the command itself is refused memory, and 1 for any other failure, even if Python is killed.
