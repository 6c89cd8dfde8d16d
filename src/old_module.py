"""The Python side of old_module.stet."""
import heatmap_cluster
from stet import Join


def cluster_and_order(rows):
    try:
        joins = heatmap_cluster.cluster(rows)
    except MemoryError:  # It comes with no message.
        raise RuntimeError(f"there isn't enough memory for {len(rows):,} rows") from None
    return [Join(*join) for join in heatmap_cluster.order_by_average(rows, joins)]
