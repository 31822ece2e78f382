// Grows, shrinks and hollows out shapes.
//
// Adding to a distance moves the surface inward, but leaves too short a distance to its sharp
// edges. So a lone solid is made smaller instead, and the next step starts from true distances.

part of shape

// Moves the surface outward, which rounds a solid's edges. A negative amount moves it inward.
pub fn Shape.grown(take self, amount: F64) -> Shape fails OutOfRange {
  Step.grow(amount).check()
  match @lone_solid() {
    some(lone) if lone.growth + amount <= max_length => lone.grown(amount)
    else => @then(:grow(amount))
  }
}

// Hollows the shape out. The outer surface stays where it is, and the wall is inside it.
pub fn Shape.shell(take self, thickness: F64) -> Shape fails OutOfRange {
  Step.hollow(thickness).check()
  match @lone_solid() {
    some(lone) if lone.depth_after(-thickness) <= lone.slack() => self
    some(lone) if lone.is_sharp_after(-thickness) => @difference(lone.grown(-thickness))
    else => @then(:hollow(thickness))
  }
}

// A sphere, box, cylinder or torus that's been grown by `growth`. The middle of the solid itself is
// `depth` inside it.
data LoneSolid { solid: Solid, depth: F64, growth: F64 }

fn Shape.lone_solid(self) -> LoneSolid? {
  match @steps {
    [:solid(solid)] => LoneSolid { solid, depth: try solid.form.depth(), growth: 0.0 }
    [:solid(solid), :grow(growth)] => LoneSolid { solid, depth: try solid.form.depth(), growth }
    else => none
  }
}

fn LoneSolid.grown(self, amount: F64) -> Shape {
  if @depth_after(amount) < -@slack() { return of_form(:nothing) }

  // What's within the slack of having no depth has just none.
  growth = max(@growth + amount, -@depth)
  solid = Solid { ..@solid, is_resized: true }
  if @is_sharp_after(amount) {
    checked([:solid(Solid { ..solid, form: solid.form.inset_by(-growth) })])
  } else {
    checked([:solid(solid)]).then(:grow(growth))
  }
}

fn LoneSolid.depth_after(self, amount: F64) -> F64 { @depth + (@growth + amount) }

fn LoneSolid.is_sharp_after(self, amount: F64) -> Bool {
  @solid.form.inset() is not none and @growth + amount < 0.0
}

// Returns how far rounding in earlier steps may have changed the depth. That mustn't be what makes
// a solid vanish, as it would if a radius of 0.3 were shrunk by 0.1 and then by 0.2.
fn LoneSolid.slack(self) -> F64 {
  if not @solid.is_resized { return 0.0 }

  1e-14 * (@depth + (@solid.form.inset() else 0.0) + @growth.abs())
}
