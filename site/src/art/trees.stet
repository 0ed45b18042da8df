// Drawings of trees.
import math { pi }
import ./drawing { Drawing, Ink, Point, toward }

pub fn oak(edit d: Drawing) {
  d.ink(:stem)
  d.limb((0.0, 0.0), (0.0, 50.0), 3.6, 2.0)
  for angle in [-0.8, 0.7] {
    d.limb((0.0, 24.0), toward((0.0, 28.0), angle, 28.0), 2.0, 1.0)
  }

  d.ink(:shade)
  d.blobs(20, (0.0, 64.0), 31.0, 24.0, 12.0)
  d.ink(:body)
  d.blobs(20, (-3.0, 70.0), 27.0, 21.0, 9.5)
  d.ink(:light)
  d.blobs(14, (-9.0, 78.0), 20.0, 15.0, 5.0)
  d.ink(:accent)
  d.blobs(16, (0.0, 66.0), 34.0, 26.0, 1.3)
}

pub fn poplar(edit d: Drawing) {
  d.ink(:stem)
  d.limb((0.0, 0.0), (0.0, 30.0), 1.8, 1.2)
  d.ink(:shade)
  d.path("M0 10C24 12 14 70 0 108C-14 70 -24 12 0 10Z")
  d.ink(:body)
  d.path("M-3 13C12 22 9 70 0 108C-14 70 -22 18 -3 13Z")
  d.ink(:light)
  for point in d.scatter(10, (-4.0, 50.0), 6.0, 30.0) { d.leaf(point, -0.1, 11.0, 3.0) }
}

pub fn festival_oak(edit d: Drawing) {
  oak(edit d)
  d.lamps(d.scatter(8, (0.0, 52.0), 36.0, 22.0), 2.2)
}

pub fn pine(edit d: Drawing) {
  d.ink(:stem)
  d.limb((0.0, 0.0), (0.0, 30.0), 2.4, 1.6)
  for tier in 0..5 {
    (y, wide) = (12.0 + F64(tier) * 16.0, d.vary(27.0, 31.0) - F64(tier) * 4.8)
    d.ink(:shade)
    d.polygon([(-wide, y), (0.0, y - 3.0), (wide, y), (0.0, y + 29.0)])
    d.ink(:light)
    hem = List.filled_by(7, i => (F64(i - 3) * wide * 0.29, y + if i % 2 == 0 { 4.0 } else { 8.0 }))
    d.polygon(hem + [(0.0, y + 30.0)])
  }
}

pub fn palm(edit d: Drawing) {
  top = (d.vary(-14.0, 14.0), 80.0)
  d.ink(:stem)
  d.path("M3 0Q0 45 {top.0 + 1.3} 80H{top.0 - 1.3}Q-4 45 -3 0Z")
  for (ink, length) in [(Ink.shade, 40.0), (Ink.body, 34.0), (Ink.light, 23.0)] {
    d.ink(ink)
    for i in -3..=3 {
      angle = F64(i) * length / 80.0 + d.vary(-0.15, 0.15)
      d.leaf(top, angle, length, 7.0, curl: angle.sign() * 0.65)
    }
  }
}

// A tree that's hung with trailing leaves or vines.
pub fn willow(edit d: Drawing) {
  oak(edit d)
  for (ink, height) in [(Ink.shade, 48.0), (Ink.body, 58.0), (Ink.light, 68.0)] {
    d.ink(ink)
    for point in d.scatter(13, (0.0, height), 40.0, 9.0) {
      d.leaf(point, pi, d.vary(20.0, 42.0), 2.2)
    }
  }
}

pub fn bare_tree(edit d: Drawing) {
  d.ink(:stem)
  tips = branch(edit d, (0.0, 0.0), 0.0, 30.0, 3.2, 5)
  d.ink(:accent)
  for tip in tips { d.disc(tip, 1.0) }
}

pub fn coral(edit d: Drawing) {
  d.ink(:shade)
  for angle in [-0.5, 0.5] { _ = branch(edit d, (0.0, 0.0), angle, 22.0, 3.6, 3) }
  d.ink(:body)
  tips = branch(edit d, (0.0, 0.0), 0.0, 28.0, 5.5, 4)
  d.ink(:light)
  for tip in tips { d.disc(tip, 2.4) }
}

// Draws a limb that forks `depth` times, and returns the tips of its twigs.
fn branch(
  edit d: Drawing,
  from: Point,
  angle: F64,
  length: F64,
  thick: F64,
  depth: Int,
) -> List<Point> {
  to = toward(from, angle, length)
  d.limb(from, to, thick, thick * 0.68)
  if depth == 0 { return [to] }
  d.disc(to, thick * 0.68)
  var tips = List<Point>()
  for side in [-1.0, 1.0] {
    (turn, shrink) = (side * d.vary(0.2, 0.6), d.vary(0.66, 0.85))
    tips += branch(edit d, to, angle + turn, length * shrink, thick * 0.68, depth - 1)
  }

  tips
}
