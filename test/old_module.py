#!/usr/bin/env python3
"""Checks the old Python module against the definitions of average linkage and of its ordering."""
import itertools
import math
import pathlib
import random
import statistics
import sys

sys.dont_write_bytecode = True
sys.path.insert(0, str(pathlib.Path(__file__).resolve().parent.parent / "legacy"))
from heatmap_cluster import cluster, order_by_average


def linkage(first, second):
    return statistics.fmean(math.dist(a, b) for a in first for b in second)


def average(rows):
    return statistics.fmean(value for row in rows for value in row)


def check(rows):
    """Replays the joins. Each has to join a closest pair of the clusters that are left."""
    clusters = {node: [row] for node, row in enumerate(rows)}
    joins = order_by_average(rows, cluster(rows))
    for node, (upper, lower, height) in enumerate(joins, len(rows)):
        closest = min(linkage(a, b) for a, b in itertools.combinations(clusters.values(), 2))
        above, below = clusters.pop(upper), clusters.pop(lower)
        assert math.isclose(height, linkage(above, below)), rows
        assert math.isclose(height, closest), rows
        assert average(above) <= average(below) + 1e-12, rows
        clusters[node] = above + below
    assert len(clusters) == 1, rows


example = [[7.0], [1.0], [0.0], [10.0]]
assert cluster(example) == [(1, 2, 1.0), (0, 3, 3.0), (5, 4, 8.0)]
assert order_by_average(example, cluster(example)) == [(2, 1, 1.0), (0, 3, 3.0), (4, 5, 8.0)]

rng = random.Random(1)
for _ in range(300):
    count, width = rng.randint(1, 16), rng.randint(1, 4)
    check([[rng.gauss(0, 1) for _ in range(width)] for _ in range(count)])
    check([[rng.choice([0, 0.1, 0.2]) for _ in range(width)] for _ in range(count)])  # Many ties.

# All the rows are equally far apart.
check([[0.1 * (row == column) for column in range(20)] for row in range(20)])
