# heatorder

Puts similar rows of a heat map side by side. The old Python module, legacy/heatmap_cluster.py, clusters the rows into a tree and orders its branches by their averages. heatorder keeps that tree, and finds the flips of its branches that minimize the sum of the differences between neighboring rows. This is *optimal leaf ordering* (Bar-Joseph, Gifford and Jaakkola, Bioinformatics 17:S22–S29, 2001).

## Running it

Building needs Python 3.11 or later and a C compiler. Keep the folder heatorder.foreign beside the program.

    stet release -o out/heatorder
    printf 'gene,early,late\nd,16,0\nb,-3,4.0\nc,12,0\na,0,0\n' > genes.csv
    out/heatorder genes.csv ordered

This prints:

    Rows: 4
    Clustering: average linkage of Euclidean distances
    Score: sum of the Euclidean distances between neighboring rows
    Old score, with branches ordered by average value: 24.524175
    New score, with optimal leaf ordering: 21

The table is UTF-8 CSV or TSV. Its first line is always taken as the header, and each other line has a label and then numbers. A missing value is refused, with its line and column. The results go in a new folder, here `ordered`:

| File | What it holds |
|-|-|
| table.csv, or table.tsv | The reordered table, with your own cells. One that came in CSV's quotes keeps them, and no other gets any |
| compared.csv, or compared.tsv | Only with `--log2` or `--scale`: the same table with the compared numbers, to color the heat map from |
| scores.txt | What was printed |
| tree.csv | A line for each cluster, from the lowest to the root |

In tree.csv, the table's rows are at positions 1, 2, 3 and so on from the top, and at height 0. A cluster holds the rows from `first_row` to `last_row`. Draw it as one line through these four points:

    (upper_height, upper_position)  (height, upper_position)  (height, lower_position)  (lower_height, lower_position)

With 24 columns on four cores, 2,000 rows take 2 seconds, 10,000 about a minute, and 20,000 six minutes and a little over 3 GB. Most of that time is the old module's clustering.

## Comparing rows by their shape

With no option, rows are compared by their values, so two genes that rise and fall together are far apart if one is abundant and the other scarce. That's right if the level matters, or if the values are already log ratios or z-scores. Otherwise use either of these, or both:

    out/heatorder counts.csv ordered --log2 --scale

**`--log2`** compares each value x as log2(x + 1). Use it for counts or intensities that span orders of magnitude, so that a doubling counts about the same in a scarce gene as in an abundant one. Levels still matter, but the largest no longer drown the rest. A negative value is refused, with its line and column. `-0` is zero.

**`--scale`** compares each row's z-scores: its values less their mean, divided by their sample standard deviation (with n − 1). Use it when only the pattern matters, and not its level or its size. It makes a row of mere noise look as strong as any other, so you may want to remove such rows first. A *flat* row, whose values are all equal after any logarithm, is kept, and its z-scores are 0. A table with only one column of measurements is refused.

Use both for the patterns in raw counts. The logarithm comes first, whichever is typed first. Logarithms are rounded to about 16 digits, so a row whose values differ only in their last digit or two can then be flat.

The clustering, the heights, the flips and both scores use the compared numbers. The old order's averages are taken after any logarithm, but before scaling. The compared file has the saved table's header, labels, order and form. Its header and labels keep their quotes, and its numbers, which are never quoted, read back exactly. For your methods section, a `Values:` line after `Rows:` says what was compared, and with `--scale` the next line counts the flat rows.

## Starting with a row that you name

    out/heatorder genes.csv ordered --top d

**`--top LABEL`** puts that row first, and goes with the other options. Of the ways of flipping the branches that put it there, the command takes the one with the smallest sum, which may swap the root's two branches. If the order without `--top` already begins with that row, it's kept exactly. The saved table, the compared file, the coordinates and the new score all describe the order that begins with your row, and the old score is the same as without `--top`. For your methods section, a line such as `Top row: d` comes just before `Clustering:`.

LABEL has to equal a row's whole label as it's read, without CSV's quotes. Case and spaces count, and the header isn't a row. If no row has that label, or more than one has, it's refused before the clustering. Other labels may repeat. In a plain table, described below, quotes are part of the labels. If it has your label between two quotes, the refusal says so and shows what to give, such as `--top '"TP53"'`.

**Some rows can't be first.** The new score is never allowed to be greater than the old one, and for some rows even the best order that begins with them scores higher. With the levels 0, 1, 8 and 10, starting with 8 scores 12 against the old order's 10. The command then gives both scores, exits with 1 and saves nothing. It only finds that out after the clustering. It's likeliest in a small table, or one whose old order was already nearly the best.

## The separator

Cells may be separated by tabs, semicolons, bars or commas. The command takes the first of those with which at least half of the rows have the right width and end in a number.

**An ambiguous table is refused.** A table that would be accepted with semicolons, bars or commas is *ambiguous* if its header and every one of its labels hold another of the four separators, outside quotes, at least as many times as the table has columns of measurements. Split at its bars, `gene,t0,t1,symbol|id` over `a,1,2,TP53|7157` would have its gene numbers clustered, so it gets this instead:

    the cells could be separated by bars or by commas, and tabs or quoted labels settle it. With commas, line 2, column 4: expected a number, but found "TP53|7157"

If several other separators qualify, the message takes the first of tab, semicolon, bar and comma. A good table can be ambiguous too, such as `db|accession|name,level` over `sp|P04637|P53_HUMAN,1.5`, so save it with tabs or quote its labels. `symbol|id,t0,t1` over `TP53|7157,1,2` is accepted, since it has two columns of measurements and only one bar.

**What can still be misread.** A table with a mistake can still be split in the wrong place, with no warning, if a wrong separator leaves numbers after every label and the rule above doesn't apply:

- The header or one row lacks your separator. `level, mean` over `a;1 234,5` is split at its commas, so the value is taken to be 5.
- The wrong separator makes more columns than yours does. `gene,symbol|id|version` over `a,TP53|7157|2` is split at its bars.
- The wrong separator is the tab, as when every line of a CSV file ends in a tab and a number.

**Which mistake is reported.** It's the first one with the chosen separator. If no separator suits the table well enough to be chosen, it's the first with whichever one reads furthest into the file. The limit is that this may not be your separator, so a good line can still be blamed, or a bad one for the wrong reason:

- A wrong separator may suit the table, and so be chosen. `symbol|id,a` over `TP53|7157,1` and `MYC|4609,NA` is refused for line 2.
- A wrong separator may read further. `gene;level, mean` over `a;1,5`, `b;NA` and `c;NA` is refused for line 3's width, since line 2 is good with commas.
- If the header or the first row is bad, several may read equally far, and the command has to guess.

## Tables with tabs

**R's header.** R's `write.table` puts no cell above the labels. A table with tabs is read that way if more than half of its rows have exactly one cell more than the header. Every row then needs that width. The saved header is one cell short too. With any other separator a short header is refused, since `a,1,5` may hold a decimal comma.

A file that also reads as CSV, with every row as wide as the header and ending in a number, is taken as CSV. With → for a tab, `level, mean` over `a→1,5` has the label `a→1` and the value 5, with no warning, even if you meant R's header and a decimal comma.

**Quotes.** If all of a table's quotes follow CSV's rules, they're read as quoting, and so aren't part of a label, though they're saved. Any other table with tabs, such as one with the label `subunit B"`, is *plain* throughout. Each line is a row, only tabs divide it, and a quote is an ordinary character, so a number in quotes is refused. Its header and rows are saved exactly as they were written. It may have R's header. With any other separator, stray quotes are refused.

There's one limit: stray quotes that happen to pair up by CSV's rules are read as quoting, even across lines. If a table's only quotes are in the label `"open` and, further down, `subunit B"`, then all that's between them becomes one label, with no warning. So check the count of rows that's printed. Reordering can make such a pair too, which matters if you give the saved table to the command again.

## What's proved

The proofs are about runs that finish, and have these gaps:

- **The separator.** The rules below are about your table as split at the separator that the command chose. Apart from the rules on tabs and on ambiguous tables, that choice is only tested, and a wrong one may give no warning, as described above.
- **The arithmetic.** That a logarithm, a z-score, a distance or a score's sum comes out right is only tested.
- **The text.** The scores and the coordinates are proved as numbers. Writing them as text, and putting the files on the disk, are only tested.
- **Python.** Nothing is proved about what the old module does.

Within those limits:

- **Your rows are kept.** With any options, the saved table has your header and then each of your rows exactly once, with every cell's text unchanged. A plain table keeps each line's text, quotes and all. In any other, each cell is written with the quotes that it was found to have. Finding them, and that a CSV reader gets the same cells back, are checked on every run.
- **No ambiguous table is accepted,** by the rule above. Which of its cells are in quotes is checked on every run.
- **Good tables are accepted,** unless they're ambiguous. A good table has a header and at least one row, all of one width, and each row has a label and then numbers from -1e100 to 1e100. The options add just two refusals of such a table: a negative value with `--log2`, and a single column of measurements with `--scale`.
- **Tabs.** A good table with tabs is always split at its tabs. So is one with R's header, or a plain one with no lone CR, unless it also reads as CSV: that is, a comma, a semicolon or a bar makes every row as wide as the header and end in a number. Such a file is never read as R's or as plain. A table is only plain if it's split at tabs and breaks CSV's rules.
- **The compared numbers** are the ones that are clustered and scored. With neither `--log2` nor `--scale`, they're each row's own. Otherwise they're in the compared file, which has the saved table's header, labels, order and form, and no quotes but theirs. Each of its rows is worked out from the same row of the saved table, by your options, with the logarithm first. With `--scale`, a row whose values are all equal after any logarithm gets z-scores of exactly 0, and no other row is flat.
- **The tree** is the one that Python gave for the compared numbers, with some branches flipped. Each cluster keeps its rows and its height, and its rows are side by side. With `--scale`, Python is also given the unscaled values to average.
- **No other flips are better,** apart from rounding, for a tree of any size. The command saves the best flips, or the old order if they score no lower.
- **The top row.** With `--top`, the first row under the saved header is the only one with your label. A label that just one row has is always found. If the order without `--top` begins with that row, that order is saved. Otherwise, no other flips that put it first are better, apart from rounding.
- **A row is refused for its score** only if the best flips that put it first score higher than the old order. The old order's own first row never is.
- **The scores** are those of the old order and of the saved one, and each counts every pair of neighboring rows once.
- **The coordinates.** Each cluster's `first_row`, `last_row` and `height` are its own. Each of its branches starts at its row, or at the middle and height of its own bracket. No bracket is upside down, reaches outside its rows, or is lower than its branches.
- **Saving.** A save that succeeds has all three files, and the compared one too with `--log2` or `--scale`. They're made from the same table and order, and what's printed is the text of scores.txt. The command writes nothing but a new folder, and never asks to replace an existing one.

**What rounding can hide.** The search for the best flips rounds after each addition, and it's by those sums that they're proved best. A printed score is rounded only once. So in a near tie another order may score slightly lower, or `--top` may refuse a row for rounding alone. That the difference is tiny beside the whole score is only tested. One huge outlier, such as 1e20, can hide all the differences among the other rows. They may then keep their old order, and `--top` may accept an order that's really worse than the old one, since the two scores come out equal.

## What's checked on every run

- The new score is never greater than the old one. The command scores both orders, and keeps the old one unless the new one is lower. With `--top`, it refuses an order that scores higher. It's proved that this comparison is made on the right two orders.
- With `--scale`, the z-scores of each row that isn't flat have mean 0 and standard deviation 1, to within 1e-9. It's proved that no such row skips this check.
- Each number in the compared file reads back exactly. A failure of this check or the last would stop the command before it saved anything.
- Unless the table is plain, its cells with the quotes that were found give back your file byte for byte, apart from line endings and blank lines. A CSV reader also finds just the header and the reordered rows in the saved table, and in the compared file. It's proved that no such table skips these checks. A failure would stop the command with nothing saved.
- Python's answer is one tree over all the rows, whose heights are finite, never negative and in order from the lowest. It's proved that this check passes just such trees.
- No distance or score is negative or NaN. One that was would stop the command before it saved anything.

## What's only tested

- That a run finishes, without running out of memory or stopping on one of the checks above.
- The old module's clustering and ordering, passing the numbers to and from Python, and the message if Python is killed.
- That the logarithms and z-scores are the right ones, and that no row fails the two checks on them. They're compared with exact or higher-precision arithmetic, on huge, tiny and nearly equal values too. A script checks all four files on 600 rows, with each choice of options.
- The `Values:`, `Flat rows:` and `Top row:` lines, and that the old order goes by the unscaled averages.
- That a distance is the Euclidean one, and the same in both directions, and that a score's sum is exact.
- That rounding hides no better order, in tables without a huge outlier. The result is compared with every flip on up to 9 rows, with a plain search on 40, with a known best order on 100, and with turning over each single cluster on 2,000.
- That rounding hides no better order with `--top` either, and that the last row of the old order, or of the one without `--top`, is never refused for its score. The result is compared with every flip on up to 9 rows and with a plain search on 40, and a script checks the files on 2,000.
- `--top`'s messages, and that a bad label is refused after a mistake in the table but before the clustering.
- Choosing any separator but the tab, that a number such as 1,5 isn't cut in two, and the messages for a bad or ambiguous table, including which separator they name.
- That a saved table with a quoted label is accepted again, with the same numbers.
- That a table with R's header, or a plain one, gets the same order, tree and scores as an ordinary one. A script compares them on 2,000 rows.
- Writing the coordinates and the scores as text. A script checks all three files against the old module on 2,000 rows.
- That the folder appears whole or not at all, and that an existing one is refused.
