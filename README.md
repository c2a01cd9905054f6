# affine

Affine arithmetic, for putting safe bounds on how machining tolerances add up through a linkage.
