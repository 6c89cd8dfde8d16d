# heatorder

Orders a heat map's rows so that similar ones are side by side. So far it only gives the old order.
