"""The Python side of old_module.stet."""
import heatmap_cluster
from stet import Join


def cluster_and_order(rows, unscaled):
    try:
        joins = heatmap_cluster.cluster(rows)
    except MemoryError:  # It comes with no message.
        raise RuntimeError(f"there isn't enough memory for {len(rows):,} rows") from None
    averaged = rows if unscaled is None else unscaled
    return [Join(*join) for join in heatmap_cluster.order_by_average(averaged, joins)]
