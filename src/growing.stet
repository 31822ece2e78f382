// Grows, shrinks and hollows out shapes.
//
// Adding to a distance moves the surface inward, but leaves too short a distance to its sharp
// edges. So a lone sphere, box, cylinder or torus keeps its own `Growth`, and the next call starts
// from true distances. Any other shape gets a step that works on its distance, which is an
// estimate.

part of shape

// Moves the surface outward, which rounds a solid's edges. A negative amount moves it inward.
pub fn Shape.grown(take self, amount: F64) -> Shape fails OutOfRange {
  Step.grow(amount).check()
  match @lone_solid() {
    some(lone) if lone.outset_after(amount) <= max_length => lone.grown(amount)
    else => @then(:grow(amount))
  }
}

// Hollows the shape out. The outer surface stays where it is, and the wall is inside it.
pub fn Shape.shell(take self, thickness: F64) -> Shape fails OutOfRange {
  Step.hollow(thickness).check()
  match @lone_solid() {
    some(lone) if lone.depth_after(-thickness) <= lone.slack() => self
    some(lone) if lone.is_sharp_after(-thickness) => @difference(lone.grown(-thickness))
    else => @then(:hollow(thickness))
  }
}

// A solid that's a whole shape. Leaving out its outset, its middle is `depth` inside it.
data LoneSolid { solid: Solid, depth: F64 }

fn Shape.lone_solid(self) -> LoneSolid? {
  [:solid(solid)] = @steps else return none
  LoneSolid { solid, depth: (try solid.form.depth()) - solid.growth.inset }
}

fn LoneSolid.grown(self, amount: F64) -> Shape {
  if @depth_after(amount) < -@slack() { return of_form(:nothing) }

  // What's within the slack of having no depth has just none.
  (inset, outset) = (@solid.growth.inset, max(@outset_after(amount), -@depth))
  is_sharp = @is_sharp_after(amount)
  growth = if is_sharp { Growth { inset: inset - outset } } else { Growth { inset, outset } }
  checked([:solid(Solid { ..@solid, growth, is_resized: true })], outsets: Int(not is_sharp))
}

fn LoneSolid.outset_after(self, amount: F64) -> F64 { @solid.growth.outset + amount }

fn LoneSolid.depth_after(self, amount: F64) -> F64 { @depth + @outset_after(amount) }

// Whether the amount takes away all of the rounding and more, so that the faces have to move in.
fn LoneSolid.is_sharp_after(self, amount: F64) -> Bool {
  has_edges = @solid.form is :box(_) | :cylinder(_, _)
  has_edges and @outset_after(amount) < 0.0
}

// Returns how far rounding in earlier steps may have changed the depth. That mustn't be what makes
// a solid vanish, as it would if a radius of 0.3 were shrunk by 0.1 and then by 0.2.
fn LoneSolid.slack(self) -> F64 {
  if not @solid.is_resized { return 0.0 }

  1e-14 * (@depth + @solid.growth.inset + @solid.growth.outset.abs())
}
