"""The Python side of old_module.stet."""
import heatmap_cluster
from stet import Join


def cluster_and_order(rows, unscaled):
    try:
        joins = heatmap_cluster.cluster(rows)
    except MemoryError:  # It comes with no message.
        raise RuntimeError(f"there isn't enough memory for {len(rows):,} rows") from None
    if unscaled is None:  # The rows weren't scaled.
        unscaled = rows
    return [Join(*join) for join in heatmap_cluster.order_by_average(unscaled, joins)]
