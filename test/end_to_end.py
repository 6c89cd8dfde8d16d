#!/usr/bin/env python3
"""Runs the built program, $PROGRAM, on made-up genes, and checks its files against the old module.

To try another size without the options, pass the number of rows.
"""
import csv
import io
import math
import os
import pathlib
import random
import re
import subprocess
import sys
import tempfile
import time
from dataclasses import dataclass
from decimal import Decimal
from fractions import Fraction

sys.dont_write_bytecode = True
sys.path.insert(0, str(pathlib.Path(__file__).resolve().parent.parent / "legacy"))
from heatmap_cluster import cluster, order_by_average

COLUMNS = 24
HOURS = [f"{hour} h" for hour in range(COLUMNS)]
OPTION_CHOICES = (["--log2"], ["--scale"], ["--scale", "--log2"])
rng = random.Random(1)


def cycling_gene():
    """It rises and falls once, so its average says nothing about when it peaks."""
    phase, size = rng.uniform(0, math.tau), rng.uniform(0.5, 2)
    levels = [size * math.sin(phase + math.tau * hour / COLUMNS) for hour in range(COLUMNS)]
    return [f"{level + rng.gauss(0, 0.3):.3f}" for level in levels]


def silent_gene():
    """Equal rows make the deepest tree."""
    return ["0.00"] * COLUMNS


def counted_gene(pattern):
    """It peaks at one of six times, and may be scarce or abundant."""
    size = 10 ** rng.uniform(1, 5)
    shape = [2 + math.sin(math.tau * (pattern / 6 + hour / COLUMNS)) for hour in range(COLUMNS)]
    return [f"{size * level * rng.uniform(0.9, 1.1):.2f}" for level in shape]


def awkward_gene():
    """Its values are huge, tiny, a last digit apart or equal."""
    level = rng.choice([0.0, 5e-324, 1e-200, 0.1, 1.0, 2.0**53, 1e100])
    others = [level, math.nextafter(level, 0.5), level * rng.random(), 1e100, -0.0]
    other = rng.choice(others)
    return [repr(rng.choice([level, other])) for _ in range(COLUMNS)]


def z_scores(row):
    """Nothing is rounded until the square root."""
    mean = sum(map(Fraction, row)) / len(row)
    deviations = [Fraction(value) - mean for value in row]
    variance = sum(each**2 for each in deviations) / (len(row) - 1)
    if variance == 0:
        return [0.0] * len(row)
    return [math.sqrt(each**2 / variance) * (1 if each > 0 else -1) for each in deviations]


def log2_of_one_plus(value):
    """Below 1e-14, ln(1 + x) is x to within the tolerance."""
    natural = Decimal(value) if value < 1e-14 else (Decimal(value) + 1).ln()
    return float(natural / Decimal(2).ln())


def read_csv(path):
    with open(path, newline="") as file:
        return list(csv.reader(file))


def score(values, order):
    return math.fsum(math.dist(values[a], values[b]) for a, b in zip(order, order[1:]))


def number_of(row):
    return int(re.search(r"\d+", row[0])[0])


# Running the program


def save_table(text, name="genes.csv"):
    """Saves the table in a folder of its own, and returns its path."""
    path = pathlib.Path(tempfile.mkdtemp(dir=".")) / name
    path.write_text(text, newline="")
    return path


def as_csv(rows):
    text = io.StringIO()
    csv.writer(text).writerows(rows)
    return text.getvalue()


@dataclass
class Run:
    table: pathlib.Path
    options: tuple
    out: pathlib.Path
    exit_code: int
    printed: str
    errors: str

    def order(self):
        return [number_of(row) for row in read_csv(self.out / "table.csv")[1:]]

    def scores(self):
        """Returns the old score and the new one."""
        return [float(number) for number in re.findall(r"score, .*: (.*)", self.printed)]


def run_on(table, *options, out="out", may_fail=False):
    """Runs the program, with its results going to a folder beside the table."""
    out = table.parent / out
    command = [os.environ["PROGRAM"], *options, table, out]
    ended = subprocess.run(command, capture_output=True, text=True)
    assert may_fail or ended.returncode == 0, ended.stderr
    return Run(table, options, out, ended.returncode, ended.stdout, ended.stderr)


# The rules that every run has to keep


def check_rows_are_kept(run):
    header, *rows = read_csv(run.table)
    new_header, *new_rows = read_csv(run.out / "table.csv")
    assert new_header == header and sorted(new_rows) == sorted(rows)


def check_named_row_is_first(run, row, label):
    assert run.order()[0] == row and f"\nTop row: {label}\nClustering: " in run.printed


def read_compared(run):
    """Returns the compared numbers, in the input's order."""
    header, *rows = read_csv(run.out / "table.csv")
    own_header, *own_rows = read_csv(run.out / "compared.csv")
    assert own_header == header and [row[0] for row in own_rows] == [row[0] for row in rows]
    return [[float(cell) for cell in row[1:]] for row in sorted(own_rows, key=number_of)]


def check_compared_numbers(run, given):
    """Returns the unscaled values, and those that were compared."""
    if "--log2" not in run.options and "--scale" not in run.options:
        assert len(os.listdir(run.out)) == 3
        return given, given

    unscaled = given
    if "--log2" in run.options:
        # A last digit can decide z-scores, so they're checked against these very logarithms.
        unscaled = read_compared(run_on(run.table, "--log2", out="logs"))
        for row, logs in zip(given, unscaled, strict=True):
            for value, log in zip(row, logs, strict=True):
                assert math.isclose(log, log2_of_one_plus(value), rel_tol=1e-13), value

    compared = read_compared(run)
    if "--scale" not in run.options:
        assert compared == unscaled
        return unscaled, compared

    assert f"\nFlat rows: {sum(len(set(row)) == 1 for row in unscaled)}\n" in run.printed
    for row, scores in zip(unscaled, compared, strict=True):
        assert math.dist(scores, z_scores(row)) <= (1e-12 if len(set(row)) > 1 else 0), row
    return unscaled, compared


def check_clusters_are_kept_and_drawn(run, joins):
    """Each of the old module's clusters is contiguous, keeps its height and is drawn at its rows.

    Returns the first and the last place of each node.
    """
    brackets = read_csv(run.out / "tree.csv")[1:]
    places = {row: place for place, row in enumerate(run.order(), 1)}
    nodes = [(places[row], places[row], places[row], 0) for row in range(len(places))]
    for (upper, lower, height), bracket in zip(joins, brackets, strict=True):
        (first, above, *top), (below, last, *bottom) = sorted([nodes[upper], nodes[lower]])
        assert above + 1 == below
        assert [float(cell) for cell in bracket] == [first, last, height, *top, *bottom]
        nodes.append((first, last, (top[0] + bottom[0]) / 2, height))
    return [(first, last) for first, last, *_ in nodes]


def check_no_single_turn_helps(run, values, spans):
    """Turning one cluster upside down only changes the neighbors at its edges."""

    def edges(above, top, bottom, below):
        pairs = [(a, b) for a, b in [(above, top), (bottom, below)] if None not in (a, b)]
        return sum(math.dist(values[a], values[b]) for a, b in pairs)

    padded = [None, *run.order(), None]
    for first, last in spans:
        if "--top" in run.options and first == 1:
            continue  # Turning this one would move the named row.
        above, top, bottom, below = (padded[at] for at in (first - 1, first, last, last + 1))
        assert edges(above, top, bottom, below) <= edges(above, bottom, top, below) + 1e-9


def old_order(joins):
    orders = {row: [row] for row in range(len(joins) + 1)}
    for node, (upper, lower, _) in enumerate(joins, len(joins) + 1):
        orders[node] = orders.pop(upper) + orders.pop(lower)
    [order] = orders.values()
    return order


def check_scores_are_those_of_both_orders(run, values, joins):
    assert (run.out / "scores.txt").read_text() == run.printed
    old, new = run.scores()
    assert math.isclose(old, score(values, old_order(joins)), rel_tol=1e-7)
    assert math.isclose(new, score(values, run.order()), rel_tol=1e-7)
    assert new <= old


def checked_run(genes, *options, top_row=None):
    """Runs the program on these genes, and checks each of the rules above."""
    rows = [[f"gene {at}, putative"] + gene for at, gene in enumerate(genes)]
    top_option = [] if top_row is None else ["--top", rows[top_row][0]]
    table = save_table(as_csv([["gene", *HOURS], *rows]))
    start = time.monotonic()
    run = run_on(table, *options, *top_option)
    seconds = time.monotonic() - start
    print(f"  {len(rows)} rows with {list(run.options)} scored {run.scores()} in {seconds:.1f} s")

    check_rows_are_kept(run)
    if top_row is not None:
        check_named_row_is_first(run, top_row, rows[top_row][0])
    given = [[float(cell) for cell in gene] for gene in genes]
    unscaled, compared = check_compared_numbers(run, given)
    joins = order_by_average(unscaled, cluster(compared))
    spans = check_clusters_are_kept_and_drawn(run, joins)
    check_no_single_turn_helps(run, compared, spans)
    check_scores_are_those_of_both_orders(run, compared, joins)
    return run


# The scenarios


def cycling_genes_get_a_lower_score(genes):
    """Returns the run, for the scenarios that compare theirs with it."""
    run = checked_run(genes)
    old, new = run.scores()
    assert new < old
    return run


def naming_the_usual_first_row_changes_nothing(genes, usual):
    run = checked_run(genes, top_row=usual.order()[0])
    assert run.scores() == usual.scores() and run.order() == usual.order()


def naming_another_row_keeps_the_old_score_and_gains_nothing(genes, usual):
    old, new = usual.scores()
    same_old, higher = checked_run(genes, top_row=usual.order()[len(genes) // 2]).scores()
    assert same_old == old and new <= higher


def a_very_deep_tree_keeps_the_rules(genes):
    checked_run(genes)


def awkward_values_keep_the_rules_with_any_options(genes):
    for options in OPTION_CHOICES:
        checked_run(genes, *options)


def scaling_brings_each_pattern_together_whatever_its_levels(genes):
    for options in OPTION_CHOICES:
        order = checked_run(genes, *options).order()
        if "--scale" in options:
            assert sum(a % 6 != b % 6 for a, b in zip(order, order[1:])) == 5


def top_goes_with_the_other_options(genes):
    checked_run(genes, "--log2", "--scale", top_row=7)


def results_in_form(genes, options, corner, label):
    """Writes a table with tabs, and returns all of its results that the form mustn't change."""
    header = "\t".join(corner + HOURS)
    places = {"\t".join([label.format(at)] + gene): at for at, gene in enumerate(genes)}
    out = run_on(save_table("\n".join([header, *places]), "genes.tsv"), *options).out

    new_header, *lines = (out / "table.tsv").read_text().splitlines()
    assert new_header == header and sorted(lines) == sorted(places)
    others = [(out / name).read_text() for name in ("tree.csv", "scores.txt")]
    if options:
        own_header, *own_lines = (out / "compared.tsv").read_text().splitlines()
        labels, numbers = zip(*(line.split("\t", 1) for line in own_lines))
        assert own_header == header and list(labels) == [line.split("\t")[0] for line in lines]
        others.append(numbers)
    return [places[line] for line in lines], others


def a_short_header_and_quotes_change_no_result(genes, *options):
    ordinary = results_in_form(genes, options, ["gene"], "subunit {}")
    for corner, label in [
        ([], "subunit {}"),
        (['"gene"'], '"subunit {}"'),
        ([], '"subunit ""{}"""'),
        (["gene"], '"novel" subunit {}"'),
        ([], r'"subunit {}\""'),
    ]:
        assert results_in_form(genes, options, corner, label) == ordinary, (corner, label)


def every_order(values):
    """Returns each order that flips can give. The first is the old one."""
    orders = [[[row]] for row in range(len(values))]
    for upper, lower, _ in order_by_average(values, cluster(values)):
        pairs = [(a, b) for a in orders[upper] for b in orders[lower]]
        orders.append([a + b for a, b in pairs] + [b + a for a, b in pairs])
    return orders[-1]


def top_gets_the_best_flips_or_is_refused_for_its_score(tables):
    exit_codes = set()
    for values in tables:
        lines = [f"g{at},{x},{y}\n" for at, (x, y) in enumerate(values)]
        table = save_table("".join(["gene,x,y\n", *lines]))
        orders = every_order(values)
        for top in range(len(values)):
            least = min(score(values, order) for order in orders if order[0] == top)
            run = run_on(table, "--top", f"g{top}", out=f"g{top}", may_fail=True)
            exit_codes.add(run.exit_code)
            if least > score(values, orders[0]):
                assert run.exit_code == 1 and not run.printed and not run.out.exists()
                assert f'"g{top}"' in run.errors and f"scores {least:.8g}," in run.errors
            else:
                assert run.exit_code == 0, run.errors
                order = run.order()
                assert order[0] == top and order in orders and score(values, order) == least
    assert exit_codes == {0, 1}, "some rows have to be accepted, and some refused"


def play(scenario, *arguments):
    print(scenario.__name__.replace("_", " "), flush=True)
    return scenario(*arguments)


count = int(sys.argv[1]) if len(sys.argv) > 1 else 2000
cycling = [cycling_gene() for _ in range(count)]
mostly_silent = [silent_gene() if at % 5 else cycling_gene() for at in range(count)]
more_cycling = [cycling_gene() for _ in range(count)]
counted = [counted_gene(at % 6) for at in range(600)]
awkward = [awkward_gene() for _ in range(600)]
small_tables = [[[rng.gauss(0, 3), rng.gauss(0, 1)] for _ in range(7)] for _ in range(5)]

usual = play(cycling_genes_get_a_lower_score, cycling)
play(naming_the_usual_first_row_changes_nothing, cycling, usual)
play(naming_another_row_keeps_the_old_score_and_gains_nothing, cycling, usual)
play(a_very_deep_tree_keeps_the_rules, mostly_silent)
play(awkward_values_keep_the_rules_with_any_options, awkward)
play(scaling_brings_each_pattern_together_whatever_its_levels, counted)
play(top_goes_with_the_other_options, counted)
play(a_short_header_and_quotes_change_no_result, more_cycling)
play(a_short_header_and_quotes_change_no_result, counted, "--log2", "--scale")
play(top_gets_the_best_flips_or_is_refused_for_its_score, small_tables)
