// Lemmas that rounding never swaps the order of two results, and that a length is never NaN.

import ./geometry { length2, length3 }

// This is `a <= b`, except that it's true if either is NaN. So the lemmas hold for any floats.
internal spec fn at_most(a: F64, b: F64) -> Bool { not (b < a) }

// This is `a == b`, except that it's true if both are NaN.
internal spec fn is_same(a: F64, b: F64) -> Bool { a == b or (a.is_nan() and b.is_nan()) }

internal proof fn sums_keep_order(a: F64, b: F64, big_a: F64, big_b: F64) {
  require at_most(a, big_a), at_most(b, big_b)

  claim at_most(a + b, big_a + big_b)

  // One operand is raised at a time.
  prove at_most(a + b, big_a + b)
}

proof fn squares_keep_order(a: F64, big_a: F64) {
  require at_most(0.0, a), at_most(a, big_a)

  claim at_most(a * a, big_a * big_a)

  prove at_most(a * a, a * big_a)
}

proof fn roots_keep_order(a: F64, big_a: F64) {
  require at_most(a, big_a)

  claim at_most(a.sqrt(), big_a.sqrt())
}

internal proof fn length2_keeps_order(x: F64, y: F64, big_x: F64, big_y: F64) {
  require at_most(0.0, x), at_most(x, big_x), at_most(0.0, y), at_most(y, big_y)

  claim at_most(length2(x, y), length2(big_x, big_y))

  // Each operation keeps the order in turn.
  squares_keep_order(x, big_x)
  squares_keep_order(y, big_y)
  sums_keep_order(x * x, y * y, big_x * big_x, big_y * big_y)
  roots_keep_order(x * x + y * y, big_x * big_x + big_y * big_y)
}

internal proof fn length3_keeps_order(x: F64, y: F64, z: F64, big_x: F64, big_y: F64, big_z: F64) {
  require at_most(0.0, x), at_most(0.0, y), at_most(0.0, z)
  require at_most(x, big_x), at_most(y, big_y), at_most(z, big_z)

  claim at_most(length3(x, y, z), length3(big_x, big_y, big_z))

  // Each operation keeps the order in turn.
  squares_keep_order(x, big_x)
  squares_keep_order(y, big_y)
  squares_keep_order(z, big_z)
  (flat, big_flat) = (x * x + y * y, big_x * big_x + big_y * big_y)
  sums_keep_order(x * x, y * y, big_x * big_x, big_y * big_y)
  sums_keep_order(flat, z * z, big_flat, big_z * big_z)
  roots_keep_order(flat + z * z, big_flat + big_z * big_z)
}

internal proof fn length2_is_number(x: F64, y: F64) {
  require not x.is_nan(), not y.is_nan()

  claim length2(x, y) >= 0.0
}

internal proof fn length3_is_number(x: F64, y: F64, z: F64) {
  require not x.is_nan(), not y.is_nan(), not z.is_nan()

  claim length3(x, y, z) >= 0.0
}
