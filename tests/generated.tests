// Makes random shapes for the other tests.

import random { Rng }
import sdfmesh { Region, Shape, Vec, vec }
import ./drawings { any_outline, any_section }
import ./recipes { Recipe }

// A shape that's mostly within 2 of the origin. Half of them use only multiples of a quarter and
// quarter turns, so that their faces coincide with each other and with the planes of a grid.
pub fn any_recipe(edit rng: Rng) -> Recipe {
  var maker = Maker { rng: random.new(rng.next()), is_aligned: rng.chance(0.5) }
  maker.recipe(rng.between(0, 3))
}

pub fn any_shape(edit rng: Rng) -> Shape { any_recipe(edit rng).build() }

pub fn any_point(edit rng: Rng, reach: F64) -> Vec {
  (vec(rng.float(), rng.float(), rng.float()) * 2.0 - 1.0) * reach
}

type Maker { rng: Rng, is_aligned: Bool }

fn Maker.number(edit self, low: F64, high: F64) -> F64 {
  number = low + (high - low) * @rng.float()
  if @is_aligned { (number * 4.0).ceil() / 4.0 } else { number }
}

fn Maker.vector(edit self, low: F64, high: F64) -> Vec {
  vec(@number(low, high), @number(low, high), @number(low, high))
}

fn Maker.blend(edit self) -> F64 {
  if @rng.chance(0.5) { 0.0 } else { @number(0.05, 0.6) }
}

fn Maker.axis(edit self) -> Vec {
  if not @is_aligned { return @vector(-1.0, 1.0) }

  axes = [vec(1.0, 0.0, 0.0), vec(0.0, 1.0, 0.0), vec(0.0, 0.0, 1.0)]
  axes[@rng.below(3)] * if @rng.chance(0.5) { 1.0 } else { -2.0 }
}

fn Maker.angle(edit self) -> F64 {
  if @is_aligned { 90.0 * F64(@rng.between(-4, 4)) } else { @number(-360.0, 360.0) }
}

fn Maker.recipe(edit self, depth: Int) -> Recipe {
  if depth == 0 { return @solid() }

  inner = @recipe(depth - 1)
  outer: Recipe = match @rng.below(10) {
    0 | 1 => :union(inner, @recipe(depth - 1), @blend())
    2 => :intersection(inner, @recipe(depth - 1), @blend())
    3 | 4 => :difference(inner, @recipe(depth - 1), @blend())
    5 => :shell(inner, @number(0.1, 0.5))
    6 => :grown(inner, @number(-0.3, 0.3))
    7 => :scaled(inner, @number(0.5, 1.2))
    8 => :repeated(inner, 3, @vector(-0.7, 0.5))
    else => :repeated_around(inner, if @is_aligned { 4 } else { @rng.between(1, 5) }, @axis())
  }

  match @rng.below(10) {
    0 | 1 => :rotated(outer, @axis(), @angle())
    2 => :moved(outer, @vector(-0.3, 0.25))
    3 => :with_material(outer, @rng.below(100))
    else => outer
  }
}

fn Maker.solid(edit self) -> Recipe {
  solid: Recipe = match @rng.below(6) {
    0 => :sphere(@number(0.3, 1.2))
    1 => :box(@vector(0.3, 2.0))
    2 => :cylinder(@number(0.3, 1.0), @number(0.3, 2.0))
    3 => :extrude(any_outline(edit @rng, @is_aligned), @number(0.3, 2.0))
    4 => :revolve(any_section(edit @rng, @is_aligned))
    else => :torus(@number(0.5, 1.0), @number(0.2, 0.5))
  }

  placed: Recipe = :moved(:rotated(solid, @axis(), @angle()), @vector(-0.7, 0.5))
  if @rng.chance(0.1) { placed } else { :with_material(placed, @rng.below(100)) }
}

// The cube that reaches this far from the origin along each axis.
pub fn cube(reach: F64) -> Region {
  Region { low: vec(-reach, -reach, -reach), high: vec(reach, reach, reach) }
}

// A region that often cuts off a shape from `any_shape`, and a cell size that gives it several
// patches. Half of them have their planes at multiples of a quarter.
pub fn any_grid(edit rng: Rng) -> (Region, F64) {
  var maker = Maker { rng: random.new(rng.next()), is_aligned: rng.chance(0.5) }
  (Region { low: maker.vector(-2.5, -0.5), high: maker.vector(0.5, 2.5) }, maker.number(0.15, 0.25))
}
