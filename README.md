# cuts
Compares two divisions of the same list into consecutive pieces, and builds a consensus from several.
