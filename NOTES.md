# Notes

## Open questions about the spec
- **How long may the search for a cut take?** It gives up after a million blocks, and reports the
  side, so `mesh` can refuse a shape that fits. That happens to a cylinder 1,000 cells wide whose
  top is cut away by one of the same radius. It also happens to a lens that's the difference of two
  spheres 2,000 cells wide, and is 2 cells thick. With no limit the answer would be right, but could
  take hours. The limit could also be the caller's to set.
- **Should `shell` and `grown` be exact?** They go by estimated distances, as README.md describes.
  Two boxes that overlap by 0.2 get a wall between them from `shell(0.2)`, and
  `torus(1.0, 2.0).grown(-1.2)` gets a hole that it shouldn't have. A torus with no hole could be
  refused, or given a formula of its own. For a combination there's no formula.
- **Which wins, a sharp edge or a vertex's cell?** A tilted edge or corner can poke through a cell
  without taking in any of its corners. The vertices stay in their own cells, so the edge gets a
  nick there, which shrinks with the cell size. `triangles` doesn't know where the sharp edges are,
  so its choice of diagonal can deepen a nick by about a fifth of a cell.
- **Is a part that lies wholly outside the region "cut off"?** It leaves no hole in the mesh, but
  the user loses it all the same. It's reported.
- **What if the region isn't a whole number of cells?** The region is kept as it was given, and the
  last cell on each axis is narrower.
- **Whose material is the wall of a hole?** It's the cutter's. Tag the shape after cutting it to
  give it one material all over.
- **What does "outward" mean for a triangle?** The spec only speaks of quads. A triangle never faces
  against its quad's grid edge. It may have no area, and it's kept, so that the mesh stays closed
  and each quad has two.

## Rules that must always hold
1. Each interior grid edge with one end inside the shape and one end outside gives exactly one
   quad, and no other edge gives any.
2. Every quad faces outward, and neither of its triangles faces against its grid edge.
3. Each cell that the surface crosses has exactly one vertex, and that vertex is inside the cell.
4. Skipping empty blocks never changes the mesh.
5. If the region cuts off my shape, I'm told. If I'm not told, the mesh has no holes.
6. The sharp edges and corners of my shape stay sharp, as far as rule 3 allows.
7. Each quad has the material of the solid whose surface it's on.
8. The shape is the one that I described, with each call applied in the order that I wrote it.

## Other rules that a user would notice
- A point whose distance is exactly 0 is outside.
- Cut-offs are found at the grid's resolution. A side is reported if the grid, continued outward,
  has a point inside the shape on that side or past it. Just touching a side isn't a cut.
- A side is also reported if the search can't rule it out within a million blocks. That takes
  surfaces outside the region, even cut-away ones, that stay within a few cells of each other over
  about a million cells of area. More than 2^48 cells out, the grid isn't used, and any part that
  may be there is reported, however thin it is.
- If the region leaves over less than 0.001 of a cell, that goes to the last whole cell.
- In a blend, each quad has the material of the nearer operand. A tie goes to the first.
- Distances in a blend are estimates, so a shell or a grown surface can be thinner or thicker there
  than was asked for.
- A turn about x, y or z leaves each height along that axis exactly as it was.
