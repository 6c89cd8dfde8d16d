# heatorder

Orders a heat map's rows so that similar ones are side by side.
