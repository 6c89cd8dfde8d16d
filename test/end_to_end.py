#!/usr/bin/env python3
"""Runs the built program, $PROGRAM, on made-up genes, and checks its files against the old module.

To try another size without the options, pass the number of rows.
"""
import csv
import math
import os
import pathlib
import random
import re
import subprocess
import sys
import tempfile
import time
from decimal import Decimal
from fractions import Fraction

sys.dont_write_bytecode = True
sys.path.insert(0, str(pathlib.Path(__file__).resolve().parent.parent / "legacy"))
from heatmap_cluster import cluster, order_by_average

COLUMNS = 24
rng = random.Random(1)


def cycling_gene():
    """It rises and falls once, so its average says nothing about when it peaks."""
    phase, size = rng.uniform(0, math.tau), rng.uniform(0.5, 2)
    levels = [size * math.sin(phase + math.tau * hour / COLUMNS) for hour in range(COLUMNS)]
    return [f"{level + rng.gauss(0, 0.3):.3f}" for level in levels]


def silent_gene():
    """Equal rows make the deepest tree."""
    return ["0.00"] * COLUMNS


def counted_gene(pattern):
    """It peaks at one of six times, and may be scarce or abundant."""
    size = 10 ** rng.uniform(1, 5)
    shape = [2 + math.sin(math.tau * (pattern / 6 + hour / COLUMNS)) for hour in range(COLUMNS)]
    return [f"{size * level * rng.uniform(0.9, 1.1):.2f}" for level in shape]


def awkward_gene():
    """Its values are huge, tiny, a last digit apart or equal."""
    level = rng.choice([0.0, 5e-324, 1e-200, 0.1, 1.0, 2.0**53, 1e100])
    others = [level, math.nextafter(level, 0.5), level * rng.random(), 1e100, -0.0]
    other = rng.choice(others)
    return [repr(rng.choice([level, other])) for _ in range(COLUMNS)]


def z_scores(row):
    """Nothing is rounded until the square root."""
    mean = sum(map(Fraction, row)) / len(row)
    deviations = [Fraction(value) - mean for value in row]
    variance = sum(each**2 for each in deviations) / (len(row) - 1)
    if variance == 0:
        return [0.0] * len(row)
    return [math.sqrt(each**2 / variance) * (1 if each > 0 else -1) for each in deviations]


def log2_of_one_plus(value):
    """Below 1e-14, ln(1 + x) is x to within the tolerance."""
    natural = Decimal(value) if value < 1e-14 else (Decimal(value) + 1).ln()
    return float(natural / Decimal(2).ln())


def read_csv(path):
    with open(path, newline="") as file:
        return list(csv.reader(file))


def score(values, order):
    return math.fsum(math.dist(values[a], values[b]) for a, b in zip(order, order[1:]))


def run_on(table, out, *options):
    command = [os.environ["PROGRAM"], *options, table, out]
    return subprocess.run(command, check=True, stdout=subprocess.PIPE, text=True).stdout


def read_compared(out):
    """Returns the compared numbers, in the input's order."""
    header, *rows = read_csv(out / "table.csv")
    own_header, *own_rows = read_csv(out / "compared.csv")
    assert own_header == header and [row[0] for row in own_rows] == [row[0] for row in rows]
    return [[float(cell) for cell in row[1:]] for row in sorted(own_rows, key=number_of)]


def number_of(row):
    return int(re.search(r"\d+", row[0])[0])


def check_compared(folder, given, options, printed):
    """Returns the unscaled values, and those that were compared."""
    if not options:
        assert len(os.listdir(folder / "out")) == 3
        return given, given

    unscaled = given
    if "--log2" in options:
        # A last digit can decide z-scores, so they're checked against these very logarithms.
        run_on(folder / "genes.csv", folder / "logs", "--log2")
        unscaled = read_compared(folder / "logs")
        for row, logs in zip(given, unscaled, strict=True):
            for value, log in zip(row, logs, strict=True):
                assert math.isclose(log, log2_of_one_plus(value), rel_tol=1e-13), value

    compared = read_compared(folder / "out")
    if "--scale" not in options:
        assert compared == unscaled
        return unscaled, compared

    assert f"\nFlat rows: {sum(len(set(row)) == 1 for row in unscaled)}\n" in printed
    for row, scores in zip(unscaled, compared, strict=True):
        assert math.dist(scores, z_scores(row)) <= (1e-12 if len(set(row)) > 1 else 0), row
    return unscaled, compared


def check(name, genes, *options, top_row=None):
    """Returns both scores, and the new order."""
    header = ["gene"] + [f"{hour} h" for hour in range(COLUMNS)]
    rows = [[f"gene {at}, putative"] + gene for at, gene in enumerate(genes)]
    folder = pathlib.Path(tempfile.mkdtemp(dir="."))
    with open(folder / "genes.csv", "w", newline="") as file:
        csv.writer(file).writerows([header] + rows)

    top_option = [] if top_row is None else ["--top", rows[top_row][0]]
    start = time.monotonic()
    printed = run_on(folder / "genes.csv", folder / "out", *options, *top_option)
    seconds = time.monotonic() - start

    # Every row appears once, unchanged.
    new_header, *new_rows = read_csv(folder / "out/table.csv")
    assert new_header == header and sorted(new_rows) == sorted(rows)
    order = [number_of(row) for row in new_rows]
    if top_option:
        assert order[0] == top_row and f"\nTop row: {rows[top_row][0]}\nClustering: " in printed

    given = [[float(cell) for cell in gene] for gene in genes]
    unscaled, values = check_compared(folder, given, options, printed)

    # Each of the old module's clusters is contiguous, keeps its height and is drawn at its rows.
    joins = order_by_average(unscaled, cluster(values))
    brackets = read_csv(folder / "out/tree.csv")[1:]
    places = {row: place for place, row in enumerate(order, 1)}
    nodes = [(places[row], places[row], places[row], 0) for row in range(len(rows))]
    old_orders = {row: [row] for row in range(len(rows))}
    for (upper, lower, height), bracket in zip(joins, brackets, strict=True):
        (first, above, *top), (below, last, *bottom) = sorted([nodes[upper], nodes[lower]])
        assert above + 1 == below
        assert [float(cell) for cell in bracket] == [first, last, height, *top, *bottom]
        old_orders[len(nodes)] = old_orders.pop(upper) + old_orders.pop(lower)
        nodes.append((first, last, (top[0] + bottom[0]) / 2, height))

    # Turning any one cluster upside down doesn't help. That only changes the neighbors at its edges.
    def edges(above, top, bottom, below):
        pairs = [(a, b) for a, b in [(above, top), (bottom, below)] if None not in (a, b)]
        return sum(math.dist(values[a], values[b]) for a, b in pairs)

    padded = [None, *order, None]
    for first, last, *_ in nodes:
        if top_option and first == 1:
            continue  # Turning this one would move the named row.
        above, top, bottom, below = (padded[at] for at in (first - 1, first, last, last + 1))
        assert edges(above, top, bottom, below) <= edges(above, bottom, top, below) + 1e-9

    # The scores are those of the two orders, and the new one is no greater.
    [old_order] = old_orders.values()
    assert (folder / "out/scores.txt").read_text() == printed
    old, new = (float(number) for number in re.findall(r"score, .*: (.*)", printed))
    assert math.isclose(old, score(values, old_order), rel_tol=1e-7)
    assert math.isclose(new, score(values, order), rel_tol=1e-7)
    assert new <= old
    print(f"{len(rows)} {name}: {old} became {new} in {seconds:.1f} s")
    return old, new, order


def check_forms(genes, *options):
    """R's header and quotes, stray or not, make no difference to the order, the tree or the scores."""

    def run(corner, label):
        header = "\t".join(corner + [f"{hour} h" for hour in range(COLUMNS)])
        places = {"\t".join([label.format(at)] + gene): at for at, gene in enumerate(genes)}
        folder = pathlib.Path(tempfile.mkdtemp(dir="."))
        (folder / "genes.tsv").write_text("\n".join([header, *places]))
        run_on(folder / "genes.tsv", folder / "out", *options)

        new_header, *lines = (folder / "out/table.tsv").read_text().splitlines()
        assert new_header == header and sorted(lines) == sorted(places)
        others = [(folder / "out" / name).read_text() for name in ("tree.csv", "scores.txt")]
        if options:
            own_header, *own_lines = (folder / "out/compared.tsv").read_text().splitlines()
            labels, numbers = zip(*(line.split("\t", 1) for line in own_lines))
            assert own_header == header and list(labels) == [line.split("\t")[0] for line in lines]
            others.append(numbers)
        return [places[line] for line in lines], others

    ordinary = run(["gene"], "subunit {}")
    assert run([], "subunit {}") == ordinary
    assert run(['"gene"'], '"subunit {}"') == ordinary
    assert run([], '"subunit ""{}"""') == ordinary
    assert run(["gene"], '"novel" subunit {}"') == ordinary
    assert run([], r'"subunit {}\""') == ordinary


def check_each_top(values):
    """Names each row of a small table, and tries every flip. Returns how many were refused."""
    folder = pathlib.Path(tempfile.mkdtemp(dir="."))
    lines = [f"g{at},{x},{y}\n" for at, (x, y) in enumerate(values)]
    (folder / "genes.csv").write_text("".join(["gene,x,y\n", *lines]))

    # Each node's first order is the old one.
    orders = [[[row]] for row in range(len(values))]
    for upper, lower, _ in order_by_average(values, cluster(values)):
        pairs = [(a, b) for a in orders[upper] for b in orders[lower]]
        orders.append([a + b for a, b in pairs] + [b + a for a, b in pairs])
    old = score(values, orders[-1][0])

    refused = 0
    for top in range(len(values)):
        least = min(score(values, order) for order in orders[-1] if order[0] == top)
        out = folder / f"g{top}"
        command = [os.environ["PROGRAM"], folder / "genes.csv", out, "--top", f"g{top}"]
        run = subprocess.run(command, capture_output=True, text=True)
        if least > old:
            assert run.returncode == 1 and not run.stdout and not out.exists()
            assert f'"g{top}"' in run.stderr and f"scores {least:.8g}," in run.stderr
            refused += 1
        else:
            assert run.returncode == 0, run.stderr
            order = [number_of(row) for row in read_csv(out / "table.csv")[1:]]
            assert order[0] == top and order in orders[-1] and score(values, order) == least
    return refused


count = int(sys.argv[1]) if len(sys.argv) > 1 else 2000
cycling = [cycling_gene() for _ in range(count)]
old, new, order = check("cycling genes", cycling)
assert new < old
assert check("with their first on top", cycling, top_row=order[0]) == (old, new, order)
same_old, higher, _ = check("with their middle one on top", cycling, top_row=order[count // 2])
assert same_old == old and new <= higher
check("mostly silent genes", [silent_gene() if at % 5 else cycling_gene() for at in range(count)])
check_forms([cycling_gene() for _ in range(count)])

counted = [counted_gene(at % 6) for at in range(600)]
awkward = [awkward_gene() for _ in range(600)]
for options in (["--log2"], ["--scale"], ["--scale", "--log2"]):
    check(f"awkward genes, with {' '.join(options)}", awkward, *options)
    *_, order = check(f"counted genes, with {' '.join(options)}", counted, *options)

    # Scaling brings each of the six patterns together, whatever its genes' levels.
    if "--scale" in options:
        assert sum(a % 6 != b % 6 for a, b in zip(order, order[1:])) == 5
check_forms(counted, "--log2", "--scale")
check("counted genes, with every option", counted, "--log2", "--scale", top_row=7)

small_tables = [[[rng.gauss(0, 3), rng.gauss(0, 1)] for _ in range(7)] for _ in range(5)]
assert 0 < sum(check_each_top(values) for values in small_tables) < 35
