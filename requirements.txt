# files: legacy/heatmap_cluster.py
