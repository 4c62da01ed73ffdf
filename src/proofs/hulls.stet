// Why a hull has its points within it, and why a line between two hulls parts those points.
part of hulls
