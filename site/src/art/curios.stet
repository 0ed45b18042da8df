// Drawings of the keepsakes. Each keeps its own colors in every world, so that it can be told from
// afar, and stays within 52 units of its middle.
import math { pi, tau }
import ../rules/keepsakes { Keepsake }
import ./drawing { Drawing, Ink, Point, toward }
import ./plantings { Species }

pub table species_of(keepsake: Keepsake) -> Species {
  :kettle    => Species(kettle, [0x3a3340, 0xa82a2a, 0xe2453c, 0xffd9cf, 0xf2c14e])
  :sled      => Species(sled, [0x8a5a34, 0xa82a2a, 0xe2453c, 0xdfe8f2, 0xf2c14e])
  :anchor    => Species(anchor, [0x3a3340, 0x5a7396, 0x8fa9cc, 0xdfe8f2, 0xd9a760])
  :bellows   => Species(bellows, [0x5d4130, 0x8f2f2a, 0xc9553c, 0xe0b070, 0xf2c14e])
  :shears    => Species(shears, [0x3a3340, 0xa9b6c6, 0xf07a28, 0xeef3f8, 0xf2c14e])
  :drum      => Species(drum, [0xd9a760, 0x2f5fc4, 0xe2453c, 0xfff6e0, 0xffd84d])
  :prism     => Species(prism, [0x7a5ce0, 0xf2564a, 0x9fe3f7, 0xffffff, 0xffd84d])
  :telescope => Species(telescope, [0xa8703c, 0x2f4f9c, 0xf2c14e, 0xfff0b8, 0x9fe3f7])
  :rake      => Species(rake, [0x5d4130, 0xc9d3df, 0xe0a860, 0xeef3f8, 0xe8622c])
  :kite      => Species(kite, [0xfff6e0, 0x2f7ff0, 0xe8475f, 0xffd84d, 0x2fb3b0])
  :hat       => Species(hat, [0x5d4130, 0xd9a748, 0xf7d878, 0xffffff, 0xe2453c])
  :boat      => Species(boat, [0x8a5a34, 0xe6dcc4, 0x2f7ff0, 0xffffff, 0xe2453c])
  :hourglass => Species(hourglass, [0x7a4b2a, 0xb8743a, 0xd6f3fb, 0xffffff, 0xf5b43c])
  :pencil    => Species(pencil, [0x3a3340, 0xc9d3df, 0xffc928, 0xf7dfb5, 0xf58fa8])
  :basket    => Species(basket, [0x5d4130, 0xa8703c, 0xe0a860, 0xf7dfb5, 0xe2453c])
  :harp      => Species(harp, [0x5d4130, 0xd9952a, 0xf7c843, 0xfffbee, 0xe2453c])
}

// A curved strip, which goes clockwise from one angle to another.
fn band(edit d: Drawing, center: Point, radius: F64, thickness: F64, from: F64, to: F64) {
  angles = List.filled_by(21, i => from + (to - from) * F64(i) / 20.0)
  inner = angles.map(angle => toward(center, angle, radius - thickness / 2.0))
  d.polygon(inner + angles.reversed().map(angle => toward(center, angle, radius + thickness / 2.0)))
}

fn bar(edit d: Drawing, from: Point, to: Point, thickness: F64) {
  d.limb(from, to, thickness / 2.0, thickness / 2.0)
}

fn kettle(edit d: Drawing) {
  d.ink(:stem)
  band(edit d, (-6.0, 58.0), 28.0, 7.0, -1.8, 1.8)
  d.ink(:shade)
  d.limb((20.0, 20.0), (46.0, 60.0), 11.0, 4.5)
  d.ink(:accent)
  d.disc((-6.0, 68.0), 6.0)
  d.ink(:body)
  d.path("M-42 0H30C40 36 24 63 -6 63C-36 63 -52 36 -42 0Z")
  d.make_room((-48.0, 0.0))
  d.ink(:shade)
  d.oval((-6.0, 59.0), 19.0, 5.0)
  d.ink(:light)
  d.leaf((-33.0, 14.0), 0.0, 32.0, 5.0, curl: 0.3)
}

fn sled(edit d: Drawing) {
  d.ink(:stem)
  for x in [-32.0, -8.0, 16.0] { bar(edit d, (x, 4.0), (x, 28.0), 6.0) }
  for x in [-36.0, -24.0] { bar(edit d, (x, 30.0), (x - 8.0, 62.0), 5.0) }
  d.ink(:light)
  bar(edit d, (-50.0, 3.5), (28.0, 3.5), 7.0)
  band(edit d, (27.0, 24.5), 21.0, 7.0, -0.3, pi)
  d.ink(:body)
  bar(edit d, (-44.0, 30.0), (34.0, 30.0), 12.0)
  bar(edit d, (-50.0, 62.0), (-24.0, 62.0), 10.0)
  d.ink(:accent)
  d.disc((21.0, 44.5), 5.0)
}

fn anchor(edit d: Drawing) {
  d.ink(:body)
  band(edit d, (0.0, 42.0), 36.0, 11.0, 1.75, tau - 1.75)
  bar(edit d, (0.0, 6.0), (0.0, 80.0), 11.0)
  band(edit d, (0.0, 88.0), 9.0, 6.0, 0.0, tau)
  d.ink(:light)
  for side in [-1.0, 1.0] {
    d.polygon([(side * 22.0, 35.0), (side * 47.0, 28.0), (side * 41.0, 54.0)])
  }

  d.ink(:accent)
  bar(edit d, (-24.0, 67.0), (24.0, 67.0), 9.0)
}

fn bellows(edit d: Drawing) {
  hinge = (-24.0, 32.0)
  folds = List.filled_by(
    7,
    i => toward(hinge, 0.98 + 0.16 * F64(i), if i % 2 == 0 { 56.0 } else { 46.0 }),
  )
  for i in 0..6 {
    d.ink(if i % 2 == 0 { :body } else { :shade })
    d.polygon([hinge, folds[i + 1], folds[i]])
  }

  d.ink(:light)
  for angle in [0.95, 1.97] {
    d.limb(hinge, toward(hinge, angle, 72.0), 4.5, 3.0)
    d.disc(toward(hinge, angle, 72.0), 5.0)
  }

  d.ink(:accent)
  d.limb((-18.0, 32.5), (-51.0, 29.0), 8.0, 2.5)
}

fn shears(edit d: Drawing) {
  for side in [-1.0, 1.0] {
    d.ink(if side < 0.0 { :shade } else { :light })
    d.leaf((side * -9.0, 27.0), side * 0.48, 82.0, 13.0)
    d.ink(:body)
    band(edit d, (side * -19.0, 17.0), 13.0, 8.0, 0.0, tau)
  }

  d.ink(:accent)
  d.disc((0.0, 45.0), 4.5)
}

fn drum(edit d: Drawing) {
  d.ink(:body)
  bar(edit d, (0.0, 10.0), (0.0, 54.0), 76.0)
  d.ink(:accent)
  for i in 0..6 {
    (low, high) = (F64((i + 1) / 2) * 24.0 - 36.0, F64(i / 2) * 24.0 - 24.0)
    bar(edit d, (low, 10.0), (high, 46.0), 4.0)
  }

  d.ink(:shade)
  d.path("M-40 6Q0 -6 40 6V16Q0 4 -40 16Z")
  d.oval((0.0, 53.0), 41.0, 13.0)
  d.ink(:light)
  d.oval((0.0, 56.0), 37.0, 9.0)
  for side in [-1.0, 1.0] {
    d.ink(:stem)
    bar(edit d, (side * 36.0, 96.0), (side * -10.0, 68.0), 5.0)
    d.disc((side * -10.0, 68.0), 5.5)
  }
}

fn prism(edit d: Drawing) {
  d.ink(:light)
  bar(edit d, (-50.0, 34.0), (-14.0, 48.0), 6.0)
  for i, ink in [Ink.shade, :accent, :stem] {
    d.ink(ink)
    d.polygon([(0.0, 50.0), (51.0, 56.0 - 13.0 * F64(i)), (51.0, 69.0 - 13.0 * F64(i))])
  }

  d.ink(:body)
  d.polygon([(-46.0, 0.0), (34.0, 0.0), (-6.0, 88.0)])
  d.ink(:light)
  d.polygon([(-46.0, 0.0), (-24.0, 0.0), (-6.0, 88.0)])
}

fn telescope(edit d: Drawing) {
  d.ink(:stem)
  for x in [-26.0, 0.0, 26.0] { d.limb((0.0, 56.0), (x, 0.0), 3.5, 2.5) }
  eyepiece = (-46.0, 44.0)
  for (ink, from, to, thickness) in [
    (Ink.light, 0.0, 20.0, 9.0),
    (:body, 16.0, 44.0, 15.0),
    (:shade, 40.0, 90.0, 22.0),
    (:body, 86.0, 98.0, 27.0),
  ] {
    d.ink(ink)
    bar(edit d, toward(eyepiece, 1.14, from), toward(eyepiece, 1.14, to), thickness)
  }
}

fn rake(edit d: Drawing) {
  d.ink(:body)
  bar(edit d, (-6.0, 28.0), (34.0, 100.0), 7.0)
  d.ink(:shade)
  bar(edit d, (-44.0, 26.0), (28.0, 26.0), 9.0)
  for i in 0..6 {
    d.limb((F64(i) * 13.0 - 40.5, 26.0), (F64(i) * 13.0 - 42.0, 0.0), 3.5, 1.8)
  }

  d.ink(:accent)
  d.leaf((24.0, 2.0), 1.1, 30.0, 11.0)
}

fn kite(edit d: Drawing) {
  d.ink(:stem)
  band(edit d, (-18.0, 30.0), 25.0, 3.0, 1.5, 4.6)
  d.ink(:accent)
  for angle in [2.5, 3.4, 4.3] {
    for turn in [0.0, pi] {
      d.limb(
        toward((-18.0, 30.0), angle, 25.0),
        toward(toward((-18.0, 30.0), angle, 25.0), angle + turn, 7.0),
        1.0,
        5.0,
      )
    }
  }

  corners = [(6.0, 26.0), (46.0, 66.0), (24.0, 100.0), (-12.0, 80.0)]
  for i, ink in [Ink.body, :light, :shade, :light] {
    d.ink(ink)
    d.polygon([(17.0, 73.0), corners[i], corners[(i + 1) % 4]])
  }
}

fn hat(edit d: Drawing) {
  d.ink(:shade)
  d.oval((0.0, 17.0), 51.0, 17.0)
  d.ink(:body)
  d.path("M-27 20Q0 6 27 20C28 78 -28 78 -27 20Z")
  d.ink(:accent)
  d.path("M-27 20Q0 6 27 20L26 33Q0 20 -26 33Z")
  d.ink(:light)
  for i in 0..5 { d.disc(toward((16.0, 26.0), F64(i) * tau / 5.0, 7.0), 4.5) }
  d.ink(:shade)
  d.disc((16.0, 26.0), 3.5)
}

fn boat(edit d: Drawing) {
  d.ink(:stem)
  bar(edit d, (2.0, 20.0), (2.0, 100.0), 4.0)
  d.ink(:light)
  d.polygon([(-40.0, 31.0), (-2.0, 31.0), (-2.0, 90.0)])
  d.ink(:shade)
  d.polygon([(6.0, 31.0), (42.0, 31.0), (6.0, 80.0)])
  d.ink(:accent)
  d.polygon([(4.0, 87.0), (24.0, 94.0), (4.0, 100.0)])
  d.ink(:body)
  d.polygon([(-30.0, 0.0), (28.0, 0.0), (50.0, 25.0), (-46.0, 25.0)])
}

fn hourglass(edit d: Drawing) {
  d.ink(:body)
  d.path("M-23 8H23C25 36 4 42 4 50C4 58 25 64 23 92H-23C-25 64 -4 58 -4 50C-4 42 -25 36 -23 8Z")
  d.ink(:accent)
  d.polygon([(-21.0, 8.0), (21.0, 8.0), (0.0, 29.0)])
  d.polygon([(0.0, 51.0), (17.0, 72.0), (-17.0, 72.0)])
  d.ink(:stem)
  for x in [-30.0, 30.0] { bar(edit d, (x, 4.0), (x, 96.0), 5.0) }
  d.ink(:shade)
  for y in [4.5, 95.5] { bar(edit d, (-37.0, y), (37.0, y), 9.0) }
}

fn pencil(edit d: Drawing) {
  point = (-32.0, 0.0)
  d.ink(:light)
  d.limb(point, toward(point, 0.62, 28.0), 0.5, 11.0)
  d.ink(:stem)
  d.limb(point, toward(point, 0.62, 11.0), 0.5, 4.6)
  for (ink, from, to) in [(Ink.accent, 98.0, 114.0), (:body, 28.0, 92.0), (:shade, 90.0, 100.0)] {
    d.ink(ink)
    bar(edit d, toward(point, 0.62, from), toward(point, 0.62, to), 22.0)
  }
}

fn basket(edit d: Drawing) {
  d.ink(:shade)
  band(edit d, (0.0, 52.0), 36.0, 7.0, -1.7, 1.7)
  for x in [-19.0, 19.0, 0.0] {
    d.ink(:accent)
    d.disc((x, 52.0), 12.0)
  }

  for row in 0..3 {
    (y, wide) = (F64(row) * 14.0, 30.0 + F64(row) * 4.0)
    for column in 0..5 {
      x = wide * (F64(column) * 0.4 - 0.8)
      d.ink(if (row + column) % 2 == 0 { :body } else { :shade })
      bar(edit d, (x, y), (x, y + 14.0), wide * 0.4)
    }
  }

  d.ink(:light)
  bar(edit d, (-44.0, 45.0), (44.0, 45.0), 8.0)
}

fn harp(edit d: Drawing) {
  d.ink(:light)
  for (x, low, high) in [
    (-18.0, 12.0, 90.0), (-7.0, 24.0, 88.0), (4.0, 36.0, 80.0), (15.0, 48.0, 74.0),
  ] {
    bar(edit d, (x, low), (x, high), 2.6)
  }

  d.ink(:shade)
  d.limb((-22.0, 6.0), (36.0, 74.0), 9.0, 4.0)
  d.ink(:body)
  d.path("M-32 86C-6 96 6 54 40 70L38 80C10 66 0 108 -32 96Z")
  d.ink(:body)
  bar(edit d, (-31.0, 4.0), (-31.0, 94.0), 9.0)
  d.disc((-31.0, 93.0), 7.0)
  bar(edit d, (-40.0, 4.0), (-4.0, 4.0), 8.0)
}
