# Notes

## Open questions about the spec
- **Which wins, a sharp edge or a vertex's cell?** A tilted edge or corner can poke through a cell
  without taking in any of its corners. The vertices stay in their own cells, so the edge gets a
  nick there, which shrinks with the cell size.
- **Is a part that lies wholly outside the region "cut off"?** It leaves no hole in the mesh, but
  the user loses it all the same. It's reported.
- **What if the region isn't a whole number of cells?** The region is kept as it was given, and the
  last cell on each axis is narrower.
- **Whose material is the wall of a hole?** It's the cutter's. Tag the shape after cutting it to
  give it one material all over.
- **What does "outward" mean for a triangle?** The spec only speaks of quads. A triangle never faces
  against its quad's grid edge. It may have no area, and it's kept, so that the mesh stays closed
  and each quad has two.

## Rules that must always hold
1. Each interior grid edge with one end inside the shape and one end outside gives exactly one
   quad, and no other edge gives any.
2. Every quad faces outward, and neither of its triangles faces against its grid edge.
3. Each cell that the surface crosses has exactly one vertex, and that vertex is inside the cell.
4. Skipping empty blocks never changes the mesh.
5. If the region cuts off my shape, I'm told. If I'm not told, the mesh has no holes.
6. The sharp edges and corners of my shape stay sharp, as far as rule 3 allows.
7. Each quad has the material of the solid whose surface it's on.
8. The shape is the one that I described, with each call applied in the order that I wrote it.

## Other rules that a user would notice
- A point whose distance is exactly 0 is outside.
- Cut-offs are found at the grid's resolution. A side is reported if the grid, continued outward,
  has a point inside the shape on that side or past it. Just touching a side isn't a cut.
- A side is also reported if the search can't rule it out within a million blocks. That takes a vast
  sheet thinner than a cell, or vast coinciding faces, outside the region. More than 2^48 cells out,
  the grid isn't used, and any part that may be there is reported, however thin it is.
- If the region leaves over less than 0.001 of a cell, that goes to the last whole cell.
- In a blend, each quad has the material of the nearer operand. A tie goes to the first.
- Distances in a blend are estimates, so a shell or a grown surface can be thinner or thicker there
  than was asked for.
