// Meshes a pipe fitting, and writes it to standard output as an OBJ file. An argument sets the cell
// size, in millimeters.

import sdfmesh { Region, Shape, box, cylinder, sphere, torus, vec }

const steel = 1
const brass = 2
const rubber = 3

fn fitting() -> Shape {
  up = vec(0.0, 0.0, 1.0)
  bolt_holes = cylinder(3.5, 30.0).moved(vec(32.0, 0.0, 0.0)).repeated_around(6, up)
  flange = cylinder(40.0, 8.0).difference(bolt_holes).with_material(steel)

  // The bulb is blended into its neck, hollowed out, and then slotted to show the inside.
  neck = cylinder(13.0, 40.0).moved(up * 20.0)
  bulb = neck.union(sphere(24.0).moved(up * 48.0), blend: 10.0).shell(3.0)
  slots = box(vec(30.0, 60.0, 5.0)).moved(vec(20.0, 0.0, 39.0)).repeated(3, up * 9.0)
  body = bulb.difference(slots.rotated(up, -60.0)).with_material(brass)

  seal = torus(14.0, 2.5).moved(up * 16.0).with_material(rubber)
  bore = cylinder(10.0, 30.0).with_material(brass)
  flange.union(body, blend: 6.0).union(seal).difference(bore)
}

fn main() -> u8 {
  cell_size = match Env.args() {
    [] => 0.5
    [argument] if argument.to_float() is some(size) => size
    else => {
      Log.line("usage: demo [CELL_SIZE] > fitting.obj")
      return 2
    }
  }

  region = Region { low: vec(-45.0, -45.0, -10.0), high: vec(45.0, 45.0, 80.0) }
  mesh = sdfmesh.mesh(fitting(), region, cell_size)
  Stdout.write(mesh.to_obj())
  Log.line("{mesh.vertices.size} vertices and {mesh.quads.size} quads")
  0
}
