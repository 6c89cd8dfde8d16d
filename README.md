# heatorder

Puts similar rows of a heat map side by side. The old Python module, legacy/heatmap_cluster.py, clusters the rows into a tree and orders its branches by their averages. heatorder keeps that tree, and finds the flips of its branches that minimize the sum of the differences between neighboring rows. This is *optimal leaf ordering* (Bar-Joseph, Gifford and Jaakkola, Bioinformatics 17:S22–S29, 2001).

## Running it

Building needs Python 3.11 or later and a C compiler. Keep the folder heatorder.foreign beside the program.

    stet release -o out/heatorder
    printf 'gene,early,late\nd,16,0\nb,-3,4.0\nc,12,0\na,0,0\n' > genes.csv
    out/heatorder genes.csv ordered

This prints:

    Rows: 4
    Clustering: average linkage of Euclidean distances
    Score: sum of the Euclidean distances between neighboring rows
    Old score, with branches ordered by average value: 24.524175
    New score, with optimal leaf ordering: 21

The table is UTF-8 CSV or TSV. Its first line is always taken as the header, and each other line has a label and then numbers. A missing value is refused, with its line and column. The results go in a new folder, here `ordered`:

| File | What it holds |
|-|-|
| table.csv, or table.tsv | The reordered table |
| scores.txt | What was printed |
| tree.csv | A line for each cluster, from the lowest to the root |

In tree.csv, the table's rows are at positions 1, 2, 3 and so on from the top, and at height 0. A cluster holds the rows from `first_row` to `last_row`. Draw it as one line through these four points:

    (upper_height, upper_position)  (height, upper_position)  (height, lower_position)  (lower_height, lower_position)

With 24 columns on four cores, 2,000 rows take 2 seconds, 10,000 about a minute, and 20,000 six minutes and a little over 3 GB. Most of that time is the old module's clustering.

## What's proved

- The new table has every row exactly once, written from the cells that were read.
- Each cluster has the same rows and the same height as in the old module's tree.
- Each cluster's rows are side by side, and its `first_row`, `last_row` and `height` are its own.

## What's checked on every run

- The new score is never greater than the old one. The command scores both orders, and keeps the old one unless the new one is lower. It's proved that this comparison is made on the right two orders.
- Python's answer is one tree over all the rows.

## What's only tested

- That no other flips are better, apart from rounding. This is compared with trying every flip on up to 9 rows, and with a known best order on 100.
- The old module's clustering and ordering, and the arithmetic of distances and scores.
- Reading the table, the positions and branch heights in tree.csv, and writing that file and the scores as text. A script checks all three files against the old module on 2,000 rows.
- That the folder appears whole or not at all, and that nothing is overwritten.
