# borders

Fits dashes, dots or repeating ornaments along paths, so that corners and junctions look deliberate and closed outlines have no seam.
