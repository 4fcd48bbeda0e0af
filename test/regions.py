"""Reads the shaded regions of a picture, for the scripts beside this one."""
import re


def shaded_cells(svg, bins):
    """Returns each region's set of (phi, psi) cells, from the largest share to the smallest."""
    return [cells_of(path, bins) for path in svg.findall(".//*[@class='region']")]


def cells_of(path, bins):
    boxes = [map(int, box) for box in re.findall(r"M(\d+) (\d+)H(\d+)v1H\1z", path.get("d"))]
    return {(x, bins - 1 - y) for start, y, end in boxes for x in range(start, end)}
