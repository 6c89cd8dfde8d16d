#!/usr/bin/env python3
"""Runs the built program, $PROGRAM, on made-up genes, and checks its files against the old module.

To try another size, pass the number of rows.
"""
import csv
import math
import os
import pathlib
import random
import re
import subprocess
import sys
import tempfile
import time

sys.dont_write_bytecode = True
sys.path.insert(0, str(pathlib.Path(__file__).resolve().parent.parent / "legacy"))
from heatmap_cluster import cluster, order_by_average

COLUMNS = 24
rng = random.Random(1)


def cycling_gene():
    """It rises and falls once, so its average says nothing about when it peaks."""
    phase, size = rng.uniform(0, math.tau), rng.uniform(0.5, 2)
    levels = [size * math.sin(phase + math.tau * hour / COLUMNS) for hour in range(COLUMNS)]
    return [f"{level + rng.gauss(0, 0.3):.3f}" for level in levels]


def silent_gene():
    """Equal rows make the deepest tree."""
    return ["0.00"] * COLUMNS


def read_csv(path):
    with open(path, newline="") as file:
        return list(csv.reader(file))


def score(values, order):
    return math.fsum(math.dist(values[a], values[b]) for a, b in zip(order, order[1:]))


def check(name, genes):
    header = ["gene"] + [f"{hour} h" for hour in range(COLUMNS)]
    rows = [[f"gene {at}, putative"] + gene for at, gene in enumerate(genes)]
    folder = pathlib.Path(tempfile.mkdtemp(dir="."))
    with open(folder / "genes.csv", "w", newline="") as file:
        csv.writer(file).writerows([header] + rows)

    start = time.monotonic()
    command = [os.environ["PROGRAM"], folder / "genes.csv", folder / "out"]
    printed = subprocess.run(command, check=True, stdout=subprocess.PIPE, text=True).stdout
    seconds = time.monotonic() - start

    # Every row appears once, unchanged.
    new_header, *new_rows = read_csv(folder / "out/table.csv")
    assert new_header == header and sorted(new_rows) == sorted(rows)
    order = [int(re.search(r"\d+", row[0])[0]) for row in new_rows]

    # Each of the old module's clusters is contiguous, keeps its height and is drawn at its rows.
    values = [[float(cell) for cell in gene] for gene in genes]
    joins = order_by_average(values, cluster(values))
    brackets = read_csv(folder / "out/tree.csv")[1:]
    places = {row: place for place, row in enumerate(order, 1)}
    nodes = [(places[row], places[row], places[row], 0) for row in range(len(rows))]
    old_orders = {row: [row] for row in range(len(rows))}
    for (upper, lower, height), bracket in zip(joins, brackets, strict=True):
        (first, above, *top), (below, last, *bottom) = sorted([nodes[upper], nodes[lower]])
        assert above + 1 == below
        assert [float(cell) for cell in bracket] == [first, last, height, *top, *bottom]
        old_orders[len(nodes)] = old_orders.pop(upper) + old_orders.pop(lower)
        nodes.append((first, last, (top[0] + bottom[0]) / 2, height))

    # Turning any one cluster upside down doesn't help. That only changes the neighbors at its edges.
    def edges(above, top, bottom, below):
        pairs = [(a, b) for a, b in [(above, top), (bottom, below)] if None not in (a, b)]
        return sum(math.dist(values[a], values[b]) for a, b in pairs)

    padded = [None, *order, None]
    for first, last, *_ in nodes:
        above, top, bottom, below = (padded[at] for at in (first - 1, first, last, last + 1))
        assert edges(above, top, bottom, below) <= edges(above, bottom, top, below) + 1e-9

    # The scores are those of the two orders, and the new one is no greater.
    [old_order] = old_orders.values()
    assert (folder / "out/scores.txt").read_text() == printed
    old, new = (float(number) for number in re.findall(r"score, .*: (.*)", printed))
    assert math.isclose(old, score(values, old_order), rel_tol=1e-7)
    assert math.isclose(new, score(values, order), rel_tol=1e-7)
    assert new <= old
    print(f"{len(rows)} {name}: {old} became {new} in {seconds:.1f} s")
    return old, new


def check_forms(genes):
    """R's header and stray quotes make no difference to the order, the tree or the scores."""

    def run(corner, label):
        header = "\t".join(corner + [f"{hour} h" for hour in range(COLUMNS)])
        places = {"\t".join([label.format(at)] + gene): at for at, gene in enumerate(genes)}
        folder = pathlib.Path(tempfile.mkdtemp(dir="."))
        (folder / "genes.tsv").write_text("\n".join([header, *places]))
        command = [os.environ["PROGRAM"], folder / "genes.tsv", folder / "out"]
        subprocess.run(command, check=True, stdout=subprocess.DEVNULL)

        new_header, *lines = (folder / "out/table.tsv").read_text().splitlines()
        assert new_header == header and sorted(lines) == sorted(places)
        others = [(folder / "out" / name).read_text() for name in ("tree.csv", "scores.txt")]
        return [places[line] for line in lines], others

    ordinary = run(["gene"], "subunit {}")
    assert run([], "subunit {}") == ordinary
    assert run(["gene"], '"novel" subunit {}"') == ordinary
    assert run([], r'"subunit {}\""') == ordinary


count = int(sys.argv[1]) if len(sys.argv) > 1 else 2000
old, new = check("cycling genes", [cycling_gene() for _ in range(count)])
assert new < old
check("mostly silent genes", [silent_gene() if at % 5 else cycling_gene() for at in range(count)])
check_forms([cycling_gene() for _ in range(count)])
