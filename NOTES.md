# Notes

## Open questions about the spec
None.

## Rules that must always hold
1. Each interior grid edge with one end inside the shape and one end outside gives exactly one
   quad, and no other edge gives any.
2. Every quad faces outward, and neither of its triangles faces against its grid edge.
3. Each cell that the surface crosses has exactly one vertex, and that vertex is inside the cell.
4. Skipping empty blocks never changes the mesh, with outlines in the shape or without.
5. If the region cuts off my shape, I'm told. If I'm not told, the mesh has no holes.
6. The sharp edges and corners of my shape stay sharp, as far as rule 3 allows.
7. Each quad has the material of the solid whose surface it's on.
8. The shape is the one that I described, with each call applied in the order that I wrote it.
9. The distance to an extruded or revolved outline is the true distance to that solid's surface,
   negative just where I'm inside it.
10. Two sides of an outline that meet are refused, and never meshed as a guess, unless one lies
    along the axis, or they only meet within the tolerance and it mends them.
11. A revolved solid is just the one that I'd get by writing 0 for each first coordinate that's
    within the tolerance.
12. If no point has to move, the tolerance changes neither the distances nor the mesh.
13. Growing, shrinking and shelling act on the shape that the last step left, apart from the
    estimates that README.md lists.
14. However large a cutter is, I get the right mesh or a refusal.

## Other rules that a user would notice
- A point whose distance is exactly 0 is outside.
- Cut-offs are found at the grid's resolution. A side is reported if the grid, continued outward,
  has a point inside the shape on that side or past it. Just touching a side isn't a cut.
- A part that lies wholly outside the region counts as cut off, though it leaves no hole.
- A side is also reported if the search can't rule it out within a million blocks, and the caller
  can't change that limit. It takes surfaces outside the region, even cut-away ones, that stay
  within a few cells of each other over about a million cells of area. So `mesh` refuses a cylinder
  1,000 cells wide whose top is cut away by one of the same radius, and a lens that's 2 cells thick
  and is the difference of two spheres 2,000 cells wide. More than 2^48 cells out, the grid isn't
  used, and any part that may be there is reported, however thin it is.
- For the rule on vast surfaces, one counts as in the region if it's within 1e-13 of its length of
  it, even where it cuts nothing. If no side is cut, so does one that may pass through the shape up
  to 1e12 cells outside. `mesh` reports a cut side before a vast surface.
- How far a solid has been moved along its tilted axes is a length that places its tilted faces. So
  a long drill may be slid any distance along itself, unless it's ever been tilted.
- Moves are added up as they're made, and so is a lone solid's growth. A small one is lost to
  rounding if a vast one follows it, even if that's then undone.
- The region is kept as it was given, so the last cell on each axis may be narrower. If the region
  leaves over less than 0.001 of a cell, that goes to the last whole cell.
- A vertex's cell wins over a sharp edge. A tilted edge or corner that pokes through a cell without
  taking in any of its corners gets a nick there, which shrinks with the cell size. The diagonal
  that `triangles` chooses can deepen a nick by about a fifth of a cell.
- A triangle with no area is kept, so that the mesh stays closed and each quad has two.
- The wall of a hole has the cutter's material. Tagging the shape after the cut gives it one
  material all over.
- Going by estimates, two boxes that overlap by 0.2 get a wall between them from `shell(0.2)`, and
  `torus(1.0, 2.0).grown(-1.2)` gets a hole. A solid that's been grown by over 1e30 in all goes by
  estimates too.
- Once a solid has been scaled or grown, an amount or a thickness that misses half its least
  thickness by under about 1e-14 of it counts as exactly half. So a radius of 0.3 survives being
  shrunk by 0.1 and then by 0.2.
- In a blend, each quad has the material of the nearer operand. A tie goes to the first.
- Distances in a blend are estimates, so a shell or a grown surface can be thinner or thicker there
  than was asked for.
- A turn about x, y or z leaves each height along that axis exactly as it was.
- An outline's loops may be concave, go either way around, start anywhere and come in any order. A
  place is in the outline if it's inside an odd number of them. A revolved loop that goes around it
  twice, by way of the axis, counts twice.
- A point that repeats the one before it counts once, and so does a last point that repeats the
  first. Failures still count it. Side i goes from point i to the next, so the side that leaves a
  repeated point has the number of the last repeat.
- An outline is refused if it has no loops, if a loop has fewer than three different points, or if
  two sides cross, overlap or touch, apart from neighbors at their shared corner and what rule 10
  allows. A gap or a crossing under 1e-12 of the largest coordinate may get either answer.
- An outline's coordinates and an extrusion's height have the usual limits, also after scaling. A
  revolved outline can't have a point that's further over the axis than its tolerance.
- A revolved outline's loops and sides are judged after its points are put on the axis. So the
  tolerance, even the default one, can flatten a loop or make sides meet, which is refused. It can
  also mend an overlap that's within it, as when two neighbors end up in the same place. A fault
  that's left after the move is named before one that's only in the drawing.
- A bad tolerance is reported before any fault in the outline. A coordinate that's out of range is
  refused, and doesn't count toward the default tolerance.
- A revolved side that lies along the axis isn't a surface, even in a shell. Two sides with such
  sides between them aren't neighbors, so they may not share a corner.
- A loop that lies wholly on the axis is refused by naming two of its sides, unless it has too few
  points.
- A point on a side that's parallel to one of the outline's axes has a distance of exactly 0.
- An outline has no least size, but a distance to one that's under about 1e-160 rounds to 0.
