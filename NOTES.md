# Notes

## Open questions about the spec
- **What is the "difference" between two rows?** The spec doesn't say. It's the Euclidean distance between their values as given, both for clustering and for the scores. Someone who wants to compare shapes and not levels has to scale her rows first.
- **How does the old module cluster?** The spec doesn't say. It uses average linkage, and puts the branch with the lower average on top.
- **What about missing values?** They're refused, since any way of filling them in would belong in her methods section.
- **What if the table has no header?** Its first gene is taken as the header, so it stays on top and is left out of the tree and the scores, with no warning. Refusing a header of numbers would catch that, but would also refuse time points such as `gene,0,2,4`.
- **Should a huge outlier be refused?** A value some 1e16 times the other differences, such as 1e20 in place of a missing one, rounds them out of the sum. The other rows may then keep their old order, with no warning.

## Rules that must always hold
1. Every row of my table appears exactly once, with its label and values unchanged.
2. Each cluster of the old tree still has the same rows, and they're side by side.
3. Each cluster joins at the same height as before.
4. The sum of the differences between neighboring rows is never greater than in the old order.
5. No other way of flipping the branches has a smaller sum, apart from rounding.
6. The tree's coordinates and the scores describe the table that they came with.
7. None of my files is ever overwritten.

## Other rules
- If no flips lower the score, the old order is kept exactly.
- An order ties with its mirror image, so the root's two branches stay as the old module put them.
- Labels may repeat or be empty. Every row needs as many cells as the header, or one more under R's header. The first mistake in the file is the one that's reported.
- The separator is the first of tab, semicolon, bar and comma with which at least half of the rows have the right width and end in a number. It's kept, and so is a byte-order mark.
- A table with R's header, or a plain one, gives way to a semicolon, bar or comma with which every row is as wide as the header and ends in a number. So `gene,level` over `a,→1`, with → for a tab, is a CSV file.
- A number with commas, such as 1,5 or 1,234.5, counts in choosing the separator, and is then refused. So the header `symbol|id,level` over rows like `TP53|7157,1` is refused, since that could be a decimal comma. Tabs or quoted labels settle it.
- Cells keep their exact text, even one that a spreadsheet would take for a formula. They're only quoted where needed, and never in a plain table. Lines end in LF, and blank lines are dropped. A line of spaces or tabs isn't blank.
- A CR with no LF after it is refused, unless it's inside CSV's quotes. So a plain table can't hold one.
- A value outside -1e100 to 1e100 is refused, so that distances can't overflow.
- Python's tree is refused unless its heights are finite, never negative, and in order from the lowest join to the root.
- Scores are shown to 8 significant digits, and coordinates in full.
- The results' folder mustn't exist, and its parent must. Both are checked before the clustering.
- The exit code is 2 for a wrong command line or a missing heatorder.foreign, 102 if the command itself is refused memory, and 1 for any other failure, even if Python is killed.
