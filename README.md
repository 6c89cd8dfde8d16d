# heatorder

A heat map looks striped when similar genes sit far apart. heatorder reorders the rows of your table so that similar ones are side by side, and gives you a tree to draw beside them and two scores for your methods section.

It starts from an old Python module, legacy/heatmap_cluster.py, which clusters the rows into a tree. Each cluster has two branches, and either of them can be drawn on top. Swapping them is called a *flip*, and it moves rows without changing any cluster. The module always puts the branch with the lower average on top, which gives *the old order*.

An order's *score* is the sum of the distances between neighboring rows, so lower is better. heatorder keeps the module's tree and finds the flips with the lowest score. This is known as optimal leaf ordering (Bar-Joseph, Gifford and Jaakkola, Bioinformatics 17:S22–S29, 2001).

## Running it

You need Stet, a C compiler and Python 3.11 or later. These commands build the program and order a small table:

    stet release -o out/heatorder
    printf 'gene,early,late\nd,16,0\nb,-3,4.0\nc,12,0\na,0,0\n' > genes.csv
    out/heatorder genes.csv ordered

The last one prints:

    Rows: 4
    Clustering: average linkage of Euclidean distances
    Score: sum of the Euclidean distances between neighboring rows
    Old score, with branches ordered by average value: 24.524175
    New score, with optimal leaf ordering: 21

The results go in the folder that you named, which must not exist yet.

| File | What it holds |
|-|-|
| table.csv, or table.tsv | Your table with its rows reordered, here as b, a, c, d |
| tree.csv | A line for each cluster, from the lowest to the root |
| scores.txt | What was printed |
| compared.csv, or compared.tsv | Only with `--log2` or `--scale`: the same table with the numbers that were compared, to color the heat map from |

In tree.csv, the rows are at positions 1, 2, 3 and so on from the top, and at height 0. A cluster holds the rows from `first_row` to `last_row`. Draw it as one line through these four points:

    (upper_height, upper_position)  (height, upper_position)  (height, lower_position)  (lower_height, lower_position)

With 24 columns on four cores, 2,000 rows take 2 seconds, 10,000 take about a minute, and 20,000 take six minutes and a little over 3 GB. If you move the program, keep the folder heatorder.foreign beside it.

## Your table

The table is UTF-8 text. Its first line is the header, and every other line has a label and then numbers between -1e100 and 1e100. The cells may be separated by tabs, commas, semicolons or bars, and the program works out which. A table with a missing value or a row of the wrong width is refused, with the number of the line.

Tabs are the safest separator, and they allow two more forms of table:

- A table with *R's header* has no cell above the labels, as R's `write.table` saves it.
- A *plain* table has quotes that break CSV's rules, as the label `subunit B"` does. Every quote in such a table is read as an ordinary character.

A table without tabs is *ambiguous* if its header and all of its labels hold another separator, outside quotes, at least once for each column of numbers. An example is `db|accession|name,level` over `sp|P04637|P53_HUMAN,1.5`. It is refused, so save it with tabs or put its labels in quotes.

## Options

Rows are normally compared by their values, so two genes that rise and fall together are far apart if one is abundant and the other is scarce. The first two options change that, and the printed summary says which you used. Use both to find the patterns in raw counts.

- **`--log2`** compares each value x as log2(x + 1), which suits counts that span orders of magnitude. It refuses a negative value.
- **`--scale`** compares each row's z-scores, so that only its pattern matters. They are its values less their mean, divided by their sample standard deviation, and are taken after any logarithm. A *flat* row, whose values are all equal, gets z-scores of 0. This option refuses a table with only one column of numbers.
- **`--top LABEL`** puts the row with exactly that label first, and finds the best flips that do so. If they score worse than the old order, the program gives both scores and saves nothing. It only finds that out after the clustering.

For example:

    out/heatorder genes.csv d-first --top d

## What can give a wrong result with no warning

- **The table has no header, or has a column of numeric IDs.** The first line is always taken as the header, and every column after the first is taken as measurements.
- **Stray quotes pair up.** If a table's only quotes are in the label `"open` and, further down, in `subunit B"`, then everything between them becomes one label. So check the count of rows that is printed. Reordering a plain table can make such a pair too, which matters if you run the saved table again.
- **A table is split at the wrong separator.** This takes a wrong separator that also leaves numbers after every label, in a table that isn't ambiguous. There are four known ways:
  - The header or one row lacks your separator. `level, mean` over `a;1 234,5` is split at its commas, so the value is taken to be 5.
  - The wrong separator makes more columns than yours. `gene,symbol|id|version` over `a,TP53|7157|2` is split at its bars.
  - Every line of a CSV file ends in a tab and a number, so it is split at its tabs.
  - A table with R's header, or a plain one, also reads as CSV. With → for a tab, `level, mean` over `a→1,5` is given the label `a→1` and the value 5.
- **One value is huge.** An outlier such as 1e20 can hide all the differences among the other rows, because sums are rounded. Those rows may then keep their old order, and `--top` may accept an order that is really worse than the old one.
- **Two orders nearly tie.** Rounding may then pick the one that scores slightly higher, or make `--top` refuse a row.
- **`--scale` meets a row that barely changes.** Mere noise then looks as strong as any pattern, so you may want to remove such rows first. With `--log2` too, a row whose values differ only in about their 16th digit may count as flat.

## What's proved

The Stet compiler proves these rules for every run that finishes. They are about your table as it was split at the separator that the program chose. They rely on the checks in the next section, and leave out what the last section lists.

- **Your rows are kept.** The saved table has your header and then each of your rows exactly once, and every cell keeps its text and its quotes. Unless the table is plain, a CSV reader finds just those cells in it, and the same goes for the compared file. That reader is the short definition in src/strict_csv.stet.
- **A good table is accepted unless it's ambiguous, and an ambiguous one never is.** A good table has a header and at least one row, all of one width, with the numbers that your options allow.
- **A good table with tabs is split at its tabs.** So is one with R's header, or a plain one with no stray carriage return, unless another separator makes every row as wide as the header and end in a number. Such a file is never read as R's or as plain.
- **The compared numbers are the ones that are clustered and scored.** Each of their rows is worked out by your options from the same row of the saved table, and has its label. With `--scale`, a flat row gets z-scores of exactly 0.
- **The tree is the one that Python gave, with some branches flipped.** Each cluster keeps its rows and its height, and its rows are side by side.
- **No other flips are better,** apart from rounding. The old order is kept if the best flips score no lower.
- **`--top` puts your row first,** and no other flips that do so are better, apart from rounding. A label that just one row has is always found. The row is only refused if the best such flips score higher than the old order.
- **The scores and the coordinates describe the saved order.** The old score is that of the old order, and each score counts every pair of neighbors once.
- **A run that succeeds saves all of its files,** and prints the text of scores.txt. The program writes nothing but a new folder, and never asks to replace one.

## What's checked on every run

If one of these checks fails, the program stops and saves nothing.

- Unless the table is plain, its cells and the quotes that were found give back your file's lines byte for byte, and no cell lacks quotes that it needs. This is checked before the clustering.
- Each number in the compared file reads back exactly, and needs no quotes.
- With `--scale`, each row that isn't flat has z-scores with mean 0 and standard deviation 1, to within 1e-9.
- Python's answer is one tree over all the rows, whose heights are finite, never negative and in rising order.
- No distance or score is negative or NaN.

The program also scores both orders on every run, and never saves one that scores higher than the old order.

## What's only tested

- A run finishes, without running out of memory or failing one of those checks.
- The right separator is chosen for a table without tabs, and each refusal has the right message.
- The csv library reads a saved table as src/strict_csv.stet does, and a saved table with quoted labels is accepted again.
- A table with R's header, or a plain one, gets the same results as an ordinary one.
- The old module clusters and orders correctly, and the numbers reach it and come back unchanged.
- The logarithms, z-scores, distances and sums come out right, even for huge, tiny and nearly equal values.
- Rounding hides no better order in a table without a huge outlier. The tests try every flip on up to 9 rows, and simpler checks on up to 2,000.
- The summary and the coordinates are written correctly as text, and the folder appears whole or not at all.

## Working on it

NOTES.md has the rules that must always hold, and the corner cases that this page leaves out. src/main.stet is the place to start reading the code. To check a change, run `stet prove` and then `stet test --scripts`.
