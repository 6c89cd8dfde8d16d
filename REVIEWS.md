# Reviews

## 2027-01-08, of 9dc56f6

One bug was found, and it needs an unusual table. Below, → is a tab.

### What was tried
- 1,000 random tables of up to 8 rows, with ties, tiny values, awkward labels, each separator and each choice of options. Each was run without `--top` and with each row on top. The orders and refusals matched a search of every flip, and the coordinates with `--top` matched the old module's tree.
- Odd numbers, labels, headers, encodings, line ends and command lines.
- Links, pipes, a table cut short or replaced during a run, a folder made during a run, six runs into one folder, and a run that's killed. Nothing was overwritten or half saved, and Python didn't go on running.
- 25,000 rows with every option, 5,000 equal rows, a tree 4,000 deep, and rows of over a million columns. All finished.

### Bug: a decimal comma is cut in two if the number also has a space in it
Run `heatorder genes.csv out` on this, which is how a French spreadsheet shows thousands:

    gene;level, mean
    a;1 234,5
    b;20 000,1
    c;1 235,9

- **Right:** refuse it at line 2, column 2, as happens with `1234,5`, or with the header `gene;level`. NOTES.md says that a number with commas counts in choosing the separator and is then refused, and README.md says that it isn't cut in two. The limit that the owner accepted is only for R's header.
- **Seen:** it exits with 0 and no warning, and gives both scores as 8. It takes the labels to be `a;1 234` and so on, and the values to be 5, 1 and 9. So it saves the order b, a, c, and a tree of the digits after the comma.
- The same happens with tabs for the semicolons, with a narrow no-break space (U+202F) for the space, and with a typeset minus (U+2212), as in `a→−1,5`. It was only seen with one column of measurements, and one comma in the header and in every row.

### For the owner to decide
These follow README.md and NOTES.md, but could hurt.

1. **`--top` can refuse most of a table's genes.** This is the open question in NOTES.md, and it isn't rare. On made-up counts in 6 columns, with `--log2`, it refused 115 of a table's 200 genes, and 27 of another's 30. With `--scale` too it refused none of 200, and on 1,000 rows none of the 40 that were tried. Should `--top` be allowed to score worse than the old order?
2. **Rounding alone can get a row refused.** Take the rows `a,2,4,7`, `b,0.2,0.4,0.7`, `c,0.6,1.2,2.1`, `d,20,40,70` and `e,9,5,1`. The first four have the same shape, and with `--scale`, a, c or d can be on top. But b is refused, for scoring 2.823755844827087 against 2.8237558448270867. Should so small a difference count as a tie?
3. **With a huge outlier, `--top` can save an order that's worse than the old one.** Add `z,1e20,0` to README.md's genes.csv, and use `--top c`. It's accepted with both scores 1e+20, though the true sum is about 20 greater. With `z,1e6,0` it's refused. The owner accepted outliers before there was a `--top`. README.md now gives this case. Is that enough?
4. **One stray quote changes what `--top` has to be given.** In R's table with the header `"x"` and the rows `"TP53"→1` and `"subunit B\""→4`, every label keeps its quotes. So `--top TP53` says that no row has the label. Only `--top '"TP53"'` works, and the methods line is then `Top row: "TP53"`. Should the plain name match, or the message mention the quotes?

The limits that the owner has already settled are as README.md says: stray quotes that pair up swallow the rows between them, a first line of numbers is the header, and `level, mean` over `a→1,5` is CSV.

## 2027-01-08, a second review, of 987208d

One new bug was found. It's a wrong message for a table that's rightly refused, so no result is harmed. The first review's bug is still there, and is wider than it says.

### What was tried
- 4,000 random tables with separators in their labels and headers, most with one kind of mistake planted, to see which line is reported. Ten showed the bug below, and one met the known ambiguity of `symbol|id,level`. No bad table was accepted.
- 600 tables of 17 to 130 rows, with each choice of options, without `--top` and with a random row on top. The saved files were checked by a separate program that doesn't use the old module: the compared numbers, that each join is of nearest clusters and at their average distance, the coordinates, the new score, and that no flips are better. All agreed, as did the nine refusals.
- The time for other shapes of data. 4,000 rows of zeros and ones, half zeros, a steep ramp or values near 1e-310 took 6 to 30 seconds. 2,000 rows of 1,000 columns took 22 seconds, and 100 rows of 300,000 took 36 seconds and 4.2 GB.
- The command's surroundings: an empty or odd environment, Python files in the working folder, a moved or linked program, closed or full output, a group's shared folder, odd folder names, and limits on a file's size and Python's memory. Also Ctrl-C, a pause, and a hang-up with and without ignoring it. Nothing was half saved.
- Giving the command its own saved files, and labels for `--top` that look like options or hold control characters.

### Bug: a good line is blamed, and the real mistake isn't named
Run `heatorder genes.csv out` on this table, which was cut short in its last label:

    protein,liver;0 h,liver;6 h
    P1;P2,1,2
    P3;P4,3,4
    "kinase, put

- **Right:** `line 4: a quote isn't closed`, as it says if the header has no semicolons. NOTES.md says that the first mistake in the file is the one that's reported. Lines 1 to 3 have none: with the last line whole, as `"kinase, putative",5,6`, the table is accepted.
- **Seen:** it exits with 1 and says `line 2: the row has 2 cells, but the header has 3`. Line 2 has three cells.
- That header gets the same message for 100 good rows like `P1;P2,1,2` and then the label `subunit B"`, and for `NA` at the end of two rows in three. It was only seen where the header and the labels both hold another separator: semicolons in a table with commas, and semicolons or commas in one with bars.

### More on the first review's bug
It doesn't need a table with one column of measurements. `gene;t0;t1, mean` over `a;1;1 234,5`, `b;900;20 000,1` and `c;2;1 235,9` is also split at its commas, with exit 0 and both scores 8. Column t0 is then ignored. A Swiss thousands mark, as in `a;1'234,5` under `gene;level, mean`, is cut in two as well.

### For the owner to decide
These follow README.md and NOTES.md, but could hurt.

1. **A last column of names can be clustered in place of all the measurements.** Take `gene,t0,t1,symbol|id` over `a,1,2,TP53|7157`, `b,50,60,MYC|4609` and `c,1,3,EGFR|1956`. It's split at its bars, so the rows are ordered by their gene numbers, with exit 0 and both scores 5201. The saved table looks normal, but b lies between the similar rows a and c. Tabs for the commas do the same, and `--log2` writes `TP53|12.805340828416384` in the compared file. With `symbol` as the last heading, the table is refused for that column. Should this one be too?
2. **Nothing that's printed shows how the table was read.** In that case and in the first review's bug, `Rows:` is right. It's also right for a table with row numbers and then numeric gene IDs, such as `"","gene","t0","t1"` over `"1",7157,1,2`, where the IDs count as a measurement and drown the rest. Should the summary give the count of columns that were compared, or the separator?
3. **The command can refuse a table that it saved.** NOTES.md says that quoted labels settle an ambiguous table, but those quotes aren't saved. `"symbol|id",level` over `"TP53|7157",1` and `"MYC|4609",5` is accepted, and its table.csv is then refused with `expected a number, but found "7157,1"`. R's labels `"5'UTR"` and `"clone #2"` lose their quotes too, which may matter to `read.table`, though R wasn't tried. Should a cell that came in quotes keep them?
