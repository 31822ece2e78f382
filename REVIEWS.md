# Reviews

## 2027-01-07, of commit 4a4cbbc
Two kinds of large outline take minutes, and one at an absurd scale gives a wrong distance. I found
no wrong mesh or distance at any usual size, no panic and no bug in the tolerance.

### What I tried
All of it went through a separate program that adds the package, built by `stet build`. Times are
from single runs on four cores.
- 100,000 outlines on a small lattice, which is full of ties, against a model of my own. They were
  extruded or revolved, turned, scaled from 1e-20 to 1e20, and made to miss the axis by up to just
  the tolerance. Every refusal and each pair of sides that it named agreed, and so did 20 distances
  for each of the 33,312 outlines that were accepted.
- 4,000 random shapes of all the solids and operations, with faces on the grid's planes. Skipping
  never changed a mesh, and each mesh with no cut side was closed. About half were also meshed in a
  far larger region, which showed no part that had been lost without a report.
- The sharp edges of 22 known solids and their shells on four grids, with outlines set beside the
  same solids made from boxes and cylinders.
- Large gears, spirals and rings, 5,000 unions and cuts by turns, long tilted rods, parts that just
  touch their region, numbers at and past the limits, and README.md's two programs.

### Bugs, worst first
1. **An outline of rings within rings takes minutes to mesh.**
   - Input: 300 loops about the origin. Loop i has 360 evenly spaced points, at a radius of
     2 + 0.5 i. Extrude it to a height of 2, and call `mesh_clipped` from (-154, -154, -154) to
     (154, 154, 154), with cells of 0.2.
   - Right: seconds. README.md says that time goes with the surface's area, and only warns of long,
     tilted sides that lie close together. These are under 3 long, in a drawing that's 300 wide. The
     same loops, extruded in pairs and joined by `union`, give as many quads in 22 s, and such rings
     made from cylinders take 9 s.
   - Seen: 194 s, for 10,114,712 quads. The first 50, 100 and 200 loops take 1.2, 8.7 and 61 s, so
     four times the quads take seven times as long. A flat coil of 100 turns, 0.5 wide with gaps of
     0.5, drawn as one loop of 100,000 points, takes 59 s.
2. **Just checking an outline of slanted strips takes minutes.**
   - Input: n loops, where loop i is (a, 0), (b, 0), (b + 100, 100), (a + 100, 100), with
     a = 100 i / n and b = 100 (i + 0.5) / n. Call `extrude` with a height of 1, and mesh nothing.
   - Right: a moment, as the ticket on outlines asks. Without the slant, 40,000 strips take 0.07 s.
     README.md's warning about such sides only gives a time for meshing, and here no choice of
     region or cell size helps.
   - Seen: 2 s for 5,000 strips, 8 s for 10,000 and 122 s for 40,000.
3. **A revolved solid that's scaled down far enough is infinitely far away.** No real part is this
   small.
   - Input: revolve (0, 0), (1e-300, 0), (0, 1e-300), and call `scaled(1e-30)`.
   - Right: a distance of 1 at (1, 0, 0), as before the scaling, since NOTES.md says that an outline
     has no least size and that its distance is true.
   - Seen: infinity. After `grown(1.0)` it gives an empty mesh, and not a ball.

### For the owner to decide
I saw each of these. They look deliberate, but could hurt a user.
- **The default tolerance refuses some sharp tips.** This is the open question in NOTES.md, and it
  takes no tracing. A teardrop of 401 points (sin a × sin⁵(a / 2), cos a), with a = 180° × i / 400,
  is refused with no tolerance given, naming sides 0 and 400. With a tolerance of 0 it's accepted
  with a pinhole, and with 2e-16 it's whole. So the default can break a program that's already
  written.
- **A cavity on the axis can't be drawn as a loop within a loop.** Revolving (0, -2), (2, -2),
  (2, 2), (0, 2) with (0, -1), (1, -1), (1, 1), (0, 1) is refused, since the two sides on the axis
  overlap, though neither is a surface.
- **A blend also acts where there's no seam, and can break through a wall.** From a box of 4 by 4 by
  1, cut `cylinder(1.0, 2.0)` moved up by 0.7, which leaves a pocket with a floor 0.2 thick. With
  `blend: 0.4`, to round the rim, the pocket becomes a hole right through. A union of the two with
  `blend: 0.5` puts a bump on the underside. README.md only says that the seam is rounded.
- **A thin part can vanish with no report.** A box of 10 by 10 by 0.05, moved up by 0.05, in the
  region from -2 to 2 with cells of 0.1, gives no quads and no cut side, though it's past four.
- **Boxes that share a face leave a crack.** Two unit cubes that meet at x = 0 give 108 quads with
  cells of 0.25, where one box gives 102.

The gaps that the owner has already settled are as described: the wall in a shell of two boxes, the
hole in a shrunken torus, the piece in a grown intersection and the false report of a cut cylinder.
