# Reviews

## 2027-01-08, of 9dc56f6

One bug was found, and it needs an unusual table. Below, → is a tab.

### What was tried
- 1,000 random tables of up to 8 rows, with ties, tiny values, awkward labels, each separator and each choice of options. Each was run without `--top` and with each row on top. The orders and refusals matched a search of every flip, and the coordinates with `--top` matched the old module's tree.
- Odd numbers, labels, headers, encodings, line ends and command lines.
- Links, pipes, a table cut short or replaced during a run, a folder made during a run, six runs into one folder, and a run that's killed. Nothing was overwritten or half saved, and Python didn't go on running.
- 25,000 rows with every option, 5,000 equal rows, a tree 4,000 deep, and rows of over a million columns. All finished.

### Bug: a decimal comma is cut in two if the number also has a space in it
Run `heatorder genes.csv out` on this, which is how a French spreadsheet shows thousands:

    gene;level, mean
    a;1 234,5
    b;20 000,1
    c;1 235,9

- **Right:** refuse it at line 2, column 2, as happens with `1234,5`, or with the header `gene;level`. NOTES.md says that a number with commas counts in choosing the separator and is then refused, and README.md says that it isn't cut in two. The limit that the owner accepted is only for R's header.
- **Seen:** it exits with 0 and no warning, and gives both scores as 8. It takes the labels to be `a;1 234` and so on, and the values to be 5, 1 and 9. So it saves the order b, a, c, and a tree of the digits after the comma.
- The same happens with tabs for the semicolons, with a narrow no-break space (U+202F) for the space, and with a typeset minus (U+2212), as in `a→−1,5`. It was only seen with one column of measurements, and one comma in the header and in every row.

### For the owner to decide
These follow README.md and NOTES.md, but could hurt.

1. **`--top` can refuse most of a table's genes.** This is the open question in NOTES.md, and it isn't rare. On made-up counts in 6 columns, with `--log2`, it refused 115 of a table's 200 genes, and 27 of another's 30. With `--scale` too it refused none of 200, and on 1,000 rows none of the 40 that were tried. Should `--top` be allowed to score worse than the old order?
2. **Rounding alone can get a row refused.** Take the rows `a,2,4,7`, `b,0.2,0.4,0.7`, `c,0.6,1.2,2.1`, `d,20,40,70` and `e,9,5,1`. The first four have the same shape, and with `--scale`, a, c or d can be on top. But b is refused, for scoring 2.823755844827087 against 2.8237558448270867. Should so small a difference count as a tie?
3. **With a huge outlier, `--top` can save an order that's worse than the old one.** Add `z,1e20,0` to README.md's genes.csv, and use `--top c`. It's accepted with both scores 1e+20, though the true sum is about 20 greater. With `z,1e6,0` it's refused. The owner accepted outliers before there was a `--top`. README.md now gives this case. Is that enough?
4. **One stray quote changes what `--top` has to be given.** In R's table with the header `"x"` and the rows `"TP53"→1` and `"subunit B\""→4`, every label keeps its quotes. So `--top TP53` says that no row has the label. Only `--top '"TP53"'` works, and the methods line is then `Top row: "TP53"`. Should the plain name match, or the message mention the quotes?

The limits that the owner has already settled are as README.md says: stray quotes that pair up swallow the rows between them, a first line of numbers is the header, and `level, mean` over `a→1,5` is CSV.
