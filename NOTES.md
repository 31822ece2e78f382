# Notes

## Open questions about the spec
None.

## Rules that must always hold
1. Each interior grid edge with one end inside the shape and one end outside gives exactly one
   quad, and no other edge gives any.
2. Every quad faces outward, and neither of its triangles faces against its grid edge.
3. Each cell that the surface crosses has exactly one vertex, and that vertex is inside the cell.
4. Skipping empty blocks never changes the mesh.
5. If the region cuts off my shape, I'm told. If I'm not told, the mesh has no holes.
6. The sharp edges and corners of my shape stay sharp, as far as rule 3 allows.
7. Each quad has the material of the solid whose surface it's on.
8. The shape is the one that I described. Each call acts on the shape that the last one left, apart
   from the estimates in growing, shrinking and shelling that README.md lists.
9. The distance to an extruded or revolved outline is the true distance to that solid's surface,
   negative just where I'm inside it.
10. Two sides of an outline that meet are refused, and never meshed as a guess, unless one lies
    along the axis, or they only meet within the tolerance and it mends them.
11. A revolved solid is just the one that I'd get by writing 0 for each first coordinate that's
    within the tolerance, so the tolerance changes nothing if no point has to move.
12. However large a cutter is, I get the right mesh or a refusal.

## Other rules that a user would notice
- Just touching a side of the region isn't a cut. A part that lies wholly outside it is one, though
  it leaves no hole.
- For the rule on vast surfaces, one counts as in the region if it's within 1e-13 of its length of
  it, even where it cuts nothing. If no side is cut, so does one that may pass through the shape up
  to 1e12 cells outside. `mesh` reports a cut side before a vast surface.
- How far a solid has been moved along its tilted axes is a length that places its tilted faces. So
  a long drill may be slid any distance along itself, unless it's ever been tilted.
- The region is kept as it was given, so the last cell on each axis may be narrower. If the region
  leaves over less than 0.001 of a cell, that goes to the last whole cell.
- A nick is where a tilted edge or corner pokes through a cell without taking in any of its corners,
  and it shrinks with the cell size. The diagonal that `triangles` chooses can deepen it by about a
  fifth of a cell.
- Once a solid has been scaled or grown, an amount or a thickness that misses half its least
  thickness by under about 1e-14 of it counts as exactly half. So a radius of 0.3 survives being
  shrunk by 0.1 and then by 0.2.
- In a blend, each quad has the material of the nearer operand. A tie goes to the first.
- A turn about x, y or z leaves each height along that axis exactly as it was.
- An outline's loops may start anywhere and come in any order. A place is in the outline if it's
  inside an odd number of them, and a revolved loop that goes around it twice, by way of the axis,
  counts twice.
- A point that repeats the one before it counts once, and so does a last point that repeats the
  first. The side that leaves a repeated point has the number of the last repeat.
- A point on a side that's parallel to one of the outline's axes has a distance of exactly 0.
- An outline's refusal names a bad tolerance first, then a fault that's left once its points are on
  the axis, and last one that's only in the drawing. So any tolerance, even the default, can flatten
  a loop, make sides meet or mend an overlap that's within it. A coordinate that's out of range is
  refused, and doesn't count toward the default. Two sides with only sides along the axis between
  them aren't neighbors. A loop that's wholly on the axis has two of its sides named, unless it has
  too few points. A gap or a crossing under 1e-12 of the largest coordinate may get either answer.
