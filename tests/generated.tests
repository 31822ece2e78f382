// Makes random shapes for the other tests.

import random { Rng }
import sdfmesh { Region, Shape, Vec, box, cylinder, sphere, torus, vec }

// A shape that's mostly within 2 of the origin. Half of them use only multiples of a quarter and
// quarter turns, so that their faces coincide with each other and with the planes of a grid.
pub fn any_shape(edit rng: Rng) -> Shape {
  var maker = Maker { rng: random.new(rng.next()), is_aligned: rng.chance(0.5) }
  maker.shape(rng.between(0, 3))
}

pub fn any_point(edit rng: Rng, reach: F64) -> Vec {
  (vec(rng.float(), rng.float(), rng.float()) * 2.0 - 1.0) * reach
}

type Maker { rng: Rng, is_aligned: Bool }

fn Maker.number(edit self, low: F64, high: F64) -> F64 {
  number = low + (high - low) * @rng.float()
  if @is_aligned { (number * 4.0).ceil() / 4.0 } else { number }
}

fn Maker.vector(edit self, low: F64, high: F64) -> Vec {
  vec(@number(low, high), @number(low, high), @number(low, high))
}

fn Maker.blend(edit self) -> F64 {
  if @rng.chance(0.5) { 0.0 } else { @number(0.05, 0.6) }
}

fn Maker.shape(edit self, depth: Int) -> Shape {
  if depth == 0 { return @solid() }

  inner = @shape(depth - 1)
  match @rng.below(10) {
    0 | 1 => inner.union(@shape(depth - 1), @blend())
    2 => inner.intersection(@shape(depth - 1), @blend())
    3 | 4 => inner.difference(@shape(depth - 1), @blend())
    5 => inner.shell(@number(0.1, 0.5))
    6 => inner.grown(@number(-0.3, 0.3))
    7 => inner.scaled(@number(0.5, 1.2))
    8 => inner.repeated(3, @vector(-0.7, 0.5))
    else => inner.repeated_around(4, vec(0.0, 0.0, 1.0))
  }
}

fn Maker.solid(edit self) -> Shape {
  solid = match @rng.below(4) {
    0 => sphere(@number(0.3, 1.2))
    1 => box(@vector(0.3, 2.0))
    2 => cylinder(@number(0.3, 1.0), @number(0.3, 2.0))
    else => torus(@number(0.5, 1.0), @number(0.2, 0.5))
  }

  turned = if @is_aligned {
    solid.rotated(vec(1.0, 0.0, 0.0), 90.0 * F64(@rng.below(4)))
  } else {
    solid.rotated(@vector(0.1, 1.0), @number(0.0, 360.0))
  }

  turned.moved(@vector(-0.7, 0.5)).with_material(@rng.below(100))
}

// The cube that reaches this far from the origin along each axis.
pub fn cube(reach: F64) -> Region {
  Region { low: vec(-reach, -reach, -reach), high: vec(reach, reach, reach) }
}

// A region that often cuts off a shape from `any_shape`, and a cell size that gives it several
// patches. Half of them have their planes at multiples of a quarter.
pub fn any_grid(edit rng: Rng) -> (Region, F64) {
  var maker = Maker { rng: random.new(rng.next()), is_aligned: rng.chance(0.5) }
  (Region { low: maker.vector(-2.5, -0.5), high: maker.vector(0.5, 2.5) }, maker.number(0.15, 0.25))
}
