"""Clusters a heat map's rows into a tree, and orders its branches by their average values.

A tree over n rows is a list of n - 1 joins, each a tuple (upper, lower, height). Nodes 0 to n - 1
are the rows, node n + k is the k-th join, and the last node is the root, as in SciPy.
"""
import math
from array import array


def cluster(rows):
    """Returns the average-linkage tree of the rows' Euclidean distances, lowest join first."""
    node_at = list(range(len(rows)))
    joins = []

    # The sort is stable, so a join stays after the joins below it even if their heights tie.
    for kept, absorbed, height in sorted(_merges(rows), key=lambda merge: merge[2]):
        joins.append((node_at[kept], node_at[absorbed], height))
        node_at[kept] = len(rows) + len(joins) - 1
    return joins


def order_by_average(rows, joins):
    """Returns the same tree with the lower average on top at each join. A tie is left as it is."""
    totals = [math.fsum(row) for row in rows]
    sizes = [1] * len(rows)
    ordered = []
    for upper, lower, height in joins:
        if totals[lower] / sizes[lower] < totals[upper] / sizes[upper]:
            upper, lower = lower, upper
        ordered.append((upper, lower, height))
        totals.append(totals[upper] + totals[lower])
        sizes.append(sizes[upper] + sizes[lower])
    return ordered


def _merges(rows):
    """Yields (kept, absorbed, height) for each merge, naming each cluster by its first row.

    It follows a chain of nearest neighbors until two clusters are each other's nearest, which
    takes quadratic time in all.
    """
    count = len(rows)
    distances = _Distances(rows)
    sizes = [1] * count
    chain = []
    for _ in range(count - 1):
        chain = chain or [0]  # Row 0 is never absorbed.
        while True:
            from_tip = distances.row(chain[-1])
            height = min(from_tip)

            # A tie has to go to the previous link, or the chain could run in a circle.
            if len(chain) > 1 and from_tip[chain[-2]] == height:
                break
            chain.append(from_tip.index(height))

        kept, absorbed = sorted((chain.pop(), chain.pop()))
        sizes[kept] += sizes[absorbed]
        distances.merge(kept, absorbed, sizes[absorbed] / sizes[kept])
        yield kept, absorbed, height


class _Distances:
    """The distances between clusters. A cluster's to itself, or to an absorbed one, is infinite."""

    def __init__(self, rows):
        self.count = count = len(rows)
        self.cells = array("d", [math.inf]) * (count * count)
        points = [tuple(row) for row in rows]
        for at, point in enumerate(points):
            earlier = array("d", [math.dist(point, other) for other in points[:at]])
            self.cells[at * count : at * count + at] = earlier
            self.cells[at : at * count : count] = earlier

    def row(self, at):
        return self.cells[at * self.count : (at + 1) * self.count]

    def merge(self, kept, absorbed, absorbed_share):
        # Written this way, rounding can't take an average below both its terms, so a join is
        # never lower than its branches.
        pairs = zip(self.row(kept), self.row(absorbed))
        merged = array("d", [a if a == b else a + (b - a) * absorbed_share for a, b in pairs])
        merged[kept] = merged[absorbed] = math.inf
        self.cells[kept * self.count : (kept + 1) * self.count] = merged
        self.cells[kept :: self.count] = merged
        self.cells[absorbed :: self.count] = array("d", [math.inf]) * self.count
