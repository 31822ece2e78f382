# Reviews

## 2027-01-07, of commit 4a4cbbc
Two kinds of large outline take minutes, and one at an absurd scale gives a wrong distance. I found
no wrong mesh or distance at any usual size, no panic and no bug in the tolerance.

### What I tried
All of it went through a separate program that adds the package, built by `stet build`. Times are
from single runs on four cores.
- 100,000 outlines on a small lattice, which is full of ties, against a model of my own. They were
  extruded or revolved, turned, scaled from 1e-20 to 1e20, and made to miss the axis by up to just
  the tolerance. Every refusal and each pair of sides that it named agreed, and so did 20 distances
  for each of the 33,312 outlines that were accepted.
- 4,000 random shapes of all the solids and operations, with faces on the grid's planes. Skipping
  never changed a mesh, and each mesh with no cut side was closed. About half were also meshed in a
  far larger region, which showed no part that had been lost without a report.
- The sharp edges of 22 known solids and their shells on four grids, with outlines set beside the
  same solids made from boxes and cylinders.
- Large gears, spirals and rings, 5,000 unions and cuts by turns, long tilted rods, parts that just
  touch their region, numbers at and past the limits, and README.md's two programs.

### Bugs, worst first
1. **An outline of rings within rings takes minutes to mesh.**
   - Input: 300 loops about the origin. Loop i has 360 evenly spaced points, at a radius of
     2 + 0.5 i. Extrude it to a height of 2, and call `mesh_clipped` from (-154, -154, -154) to
     (154, 154, 154), with cells of 0.2.
   - Right: seconds. README.md says that time goes with the surface's area, and only warns of long,
     tilted sides that lie close together. These are under 3 long, in a drawing that's 300 wide. The
     same loops, extruded in pairs and joined by `union`, give as many quads in 22 s, and such rings
     made from cylinders take 9 s.
   - Seen: 194 s, for 10,114,712 quads. The first 50, 100 and 200 loops take 1.2, 8.7 and 61 s, so
     four times the quads take seven times as long. A flat coil of 100 turns, 0.5 wide with gaps of
     0.5, drawn as one loop of 100,000 points, takes 59 s.
2. **Just checking an outline of slanted strips takes minutes.**
   - Input: n loops, where loop i is (a, 0), (b, 0), (b + 100, 100), (a + 100, 100), with
     a = 100 i / n and b = 100 (i + 0.5) / n. Call `extrude` with a height of 1, and mesh nothing.
   - Right: a moment, as the ticket on outlines asks. Without the slant, 40,000 strips take 0.07 s.
     README.md's warning about such sides only gives a time for meshing, and here no choice of
     region or cell size helps.
   - Seen: 2 s for 5,000 strips, 8 s for 10,000 and 122 s for 40,000.
3. **A revolved solid that's scaled down far enough is infinitely far away.** No real part is this
   small.
   - Input: revolve (0, 0), (1e-300, 0), (0, 1e-300), and call `scaled(1e-30)`.
   - Right: a distance of 1 at (1, 0, 0), as before the scaling, since NOTES.md says that an outline
     has no least size and that its distance is true.
   - Seen: infinity. After `grown(1.0)` it gives an empty mesh, and not a ball.

### For the owner to decide
I saw each of these. They look deliberate, but could hurt a user.
- **The default tolerance refuses some sharp tips.** This is the open question in NOTES.md, and it
  takes no tracing. A teardrop of 401 points (sin a × sin⁵(a / 2), cos a), with a = 180° × i / 400,
  is refused with no tolerance given, naming sides 0 and 400. With a tolerance of 0 it's accepted
  with a pinhole, and with 2e-16 it's whole. So the default can break a program that's already
  written.
- **A cavity on the axis can't be drawn as a loop within a loop.** Revolving (0, -2), (2, -2),
  (2, 2), (0, 2) with (0, -1), (1, -1), (1, 1), (0, 1) is refused, since the two sides on the axis
  overlap, though neither is a surface.
- **A blend also acts where there's no seam, and can break through a wall.** From a box of 4 by 4 by
  1, cut `cylinder(1.0, 2.0)` moved up by 0.7, which leaves a pocket with a floor 0.2 thick. With
  `blend: 0.4`, to round the rim, the pocket becomes a hole right through. A union of the two with
  `blend: 0.5` puts a bump on the underside. README.md only says that the seam is rounded.
- **A thin part can vanish with no report.** A box of 10 by 10 by 0.05, moved up by 0.05, in the
  region from -2 to 2 with cells of 0.1, gives no quads and no cut side, though it's past four.
- **Boxes that share a face leave a crack.** Two unit cubes that meet at x = 0 give 108 quads with
  cells of 0.25, where one box gives 102.

The gaps that the owner has already settled are as described: the wall in a shell of two boxes, the
hole in a shrunken torus, the piece in a grown intersection and the false report of a cut cylinder.

## 2027-01-07, of commit 142c0fc
The code is the same as in the review above, so its bugs are still open, and I looked elsewhere. Two
kinds of shape get a wrong mesh with no warning, and one more kind of outline takes minutes. I found
no panic.

### What I tried
All of it went through separate programs that add the package, built by `stet build`. Times are from
single runs on four cores.
- `grown` and `shell` one after another, vast cutters, and a blend across a seam, against answers
  worked out by hand.
- How far vertices and triangles are from the surface, for 44 shapes on 13 grids each. They include
  blends, shallow creases, chamfers and outlines with corners on the grid. None was half a cell off.
- Eight shapes that sit on their region's floor, at three cell sizes. None was reported as cut.
- 40,000 blended pins or holes, a thread cut by 10,000 balls, 10,000 overlapping copies, finely
  drawn discs and balls, and an OBJ file with 27,000 materials. Only the discs took over 20 s.
- 64 parallel calls that mesh one shape, which all gave the same OBJ text.

### Bugs, worst first
1. **`grown` and `shell` give the wrong shape after an earlier `grown` or `shell`.** Shrinking a
   part and growing it back, the usual way to round its edges at the same size, does nothing.
   README.md says that growing moves the surface outward, "which rounds edges", and NOTES.md's rule
   8 applies each call in order. Estimates are only allowed for a combination and for a torus with
   no hole, and none of these is either. The meshes are from -2 to 2, with cells of 0.05.
   - Input: `box(vec(2.0, 2.0, 2.0)).grown(-0.5).grown(0.5)`.
     - Right: a rounded cube with a volume of 6.88. The first call leaves a cube of 1, and
       `box(vec(1.0, 1.0, 1.0)).grown(0.5)` gives that.
     - Seen: the sharp cube that it began as, with a volume of 8. After the first call alone, the
       distance at (1, 1, 1) is 0.5, where 0.866 is right.
   - Input: `box(vec(2.0, 2.0, 0.5)).grown(-0.5).grown(0.5)`.
     - Right: an empty mesh, since the first call leaves nothing.
     - Seen: the whole plate, with 4,446 quads.
   - Input: revolve (0.25, -2), (2, -2), (2, 2), (0.25, 2), and call `grown(0.3).shell(0.5)`.
     - Right: hollow at the origin, since growing closes the bore, and the nearest surface is then
       over 2 away.
     - Seen: solid there, with a distance of -0.05, though (1, 0, 0) is hollow.
   - Input: `sphere(1.0).shell(1.1).grown(-0.4)`.
     - Right: a solid ball of radius 0.6, with a volume of 0.905, since that shell has no cavity.
     - Seen: a cavity of radius 0.3 in the ball, and a volume of 0.792.
2. **A vast cutter removes what it doesn't touch.** There's no half-space, so a user may well cut
   with the largest box that's allowed.
   - Input: from `sphere(1.0)`, cut `box(vec(w, w, w)).moved(vec(0.0, 0.0, -w / 2.0))`, whose top is
     at exactly z = 0. Call `mesh` from -1.52 to 1.52, with cells of 0.05.
   - Right: the upper half of the ball, with a volume of 2.09, or else a refusal. README.md allows
     sizes up to 1e30, and its only limit on precision is for the region's coordinates.
   - Seen: it's right for w = 1e12. The volume is 2.00 for 1e15 and 0.70 for 1e16. For 1e17 and
     1e30, `mesh` succeeds with no quads at all.
3. **A plain disc that's finely drawn takes minutes to mesh.** It's one convex loop, with no other
   sides near it, so a cure for the rings in the review above may not cover it.
   - Input: n evenly spaced points on a circle of radius 50, extruded to a height of 4. Call
     `mesh_clipped` from (-51, -51, -3) to (51, 51, 3), with cells of 0.05.
   - Right: seconds. `cylinder(50.0, 4.0)` gives the same 6,914,726 quads in 2.2 s. README.md says
     that 100 times the points cost a gear three times as long, and only warns of long, tilted sides.
   - Seen: 13 s for 1,000 points, 38 s for 10,000 and 159 s for 100,000.

### For the owner to decide
README.md or NOTES.md allows each of these, but they could hurt a user. I saw them all.
- **Most tilted boxes aren't manifolds.** Of 200 random turns of a cube of 2, with cells of 0.05,
  168 had a mesh edge that more than two quads share. Turning it 30° about (1, 2, 3) is one.
  README.md says "isn't always", and a tool that needs a manifold will refuse these.
- **A computed circle that repeats its first point is often refused.** Take the 65 points at
  a + 360° × i / 64, with a radius of 10, where the last misses the first by rounding. For 64 of the
  360 whole degrees that a can be, `extrude` refuses it. With a = 3°, it names sides 0 and 63.
- **A blend cuts a groove at a hidden seam.** Join two boxes of 6 by 6 by 2.01, at z = -1 and z = 1,
  and cut `cylinder(1.0, 9.0)` with `blend: 0.5`. The bore gets a groove over 0.3 deep at z = 0,
  which it doesn't in one box. README.md only says that `shell` and `grown` go by estimates.
- **A flush inlay's material depends on rounding.** To a plate of 4 by 4 by 1 with material 1, add
  a box of 2 by 2 by 0.5 with material 2, moved up by 0.25. With cells of 0.05, no quad has
  material 2. Turn the whole by 30° about x, and 78 quads do, a small part of the inlay's face.
- **Scaling after repeating takes gigabytes.** 10,000 copies of an outline of 1,000 points take
  3.5 GB if they're scaled last, and 14 MB if the outline is scaled first.
