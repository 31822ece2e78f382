// Works out a shape's distance, slope and material at a point.

part of shape

// `gradient` is the direction in which the distance grows.
internal data Sample { distance: F64, gradient: Vec, material: Int }

// Returns the distance from a point to the surface, which is negative inside. It's exact for a
// solid. For a combination it's 0 on the surface and has the right sign, but is an estimate.
pub fn Shape.distance(self, point: Vec) -> F64 { @sample(point).distance }

internal fn Shape.sample(self, point: Vec) -> Sample {
  var samples = List<Sample>()
  for at, step in @steps {
    samples.push(match step {
      :solid(solid) => Sample {
        distance: solid.distance(point),
        gradient: solid.gradient(point),
        material: solid.material,
      }
      :invert => samples[at - 1].inverted()
      :grow(amount) => Sample { ..samples[at - 1], distance: samples[at - 1].distance - amount }
      :hollow(thickness) => samples[at - 1].hollowed(thickness)
      :join(join) => samples[at - join.back].joined(samples[at - 1], join.blend)
    })
  }

  samples[samples.size - 1]
}

fn Sample.inverted(self) -> Sample {
  Sample { ..self, distance: -@distance, gradient: -@gradient }
}

fn Sample.hollowed(self, thickness: F64) -> Sample {
  distance = hollowed(@distance, thickness)
  Sample { ..self, distance, gradient: if distance == @distance { @gradient } else { -@gradient } }
}

fn hollowed(distance: F64, thickness: F64) -> F64 { max(distance, -thickness - distance) }

fn Sample.joined(self, other: Sample, blend: F64) -> Sample {
  nearer = if other.distance < @distance { other } else { self }
  if not is_in_fillet(@distance, other.distance, blend) { return nearer }

  (own_weight, other_weight) = (blend - @distance, blend - other.distance)
  gradient = @gradient * own_weight + other.gradient * other_weight
  Sample {
    distance: joined(@distance, other.distance, blend),
    gradient: gradient / length2(own_weight, other_weight),
    material: nearer.material,
  }
}

fn is_in_fillet(a: F64, b: F64, blend: F64) -> Bool { blend > 0.0 and a < blend and b < blend }

// The fillet is an arc of a circle. Unlike the usual polynomial blend, this never falls when an
// operand rises, even by a rounding error.
fn joined(a: F64, b: F64, blend: F64) -> F64 {
  nearer = if b < a { b } else { a }
  if is_in_fillet(a, b, blend) {
    min(nearer, blend - length2(blend - a, blend - b))
  } else {
    nearer
  }
}
