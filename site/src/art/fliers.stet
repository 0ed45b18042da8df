// Drawings of what drifts in the sky.
import ./drawing { Drawing, Ink }

pub fn cloud(edit d: Drawing) {
  puffs = List.filled_by(7, i => (F64(i - 3) * 22.0, d.vary(19.0, 30.0) - F64((i - 3).abs()) * 4.0))
  d.ink(:shade)
  d.oval((0.0, 22.0), 92.0, 9.0)
  for (x, radius) in puffs { d.disc((x, 15.0 + radius), radius) }
  d.ink(:light)
  d.oval((-3.0, 27.0), 78.0, 6.0)
  for (x, radius) in puffs { d.disc((x - 2.0, 19.0 + radius), radius * 0.92) }
}

pub fn birds(edit d: Drawing) {
  for i, point in d.scatter(3, (0.0, 50.0), 70.0, 40.0) {
    d.ink(if i == 0 { :accent } else { :stem })
    for side in [-1.0, 1.0] {
      d.leaf(point, side * d.vary(0.5, 0.9), 24.0, 5.0, curl: side * 0.6)
    }
  }
}

pub fn fish(edit d: Drawing) {
  shoal = d.scatter(5, (0.0, 50.0), 74.0, 44.0)
  d.ink(:accent)
  for (x, y) in shoal {
    d.oval((x, y), 15.0, 8.0)
    d.polygon([(x - 11.0, y), (x - 24.0, y + 8.0), (x - 24.0, y - 8.0)])
  }

  d.ink(:stem)
  for (x, y) in shoal { d.disc((x + 8.0, y + 2.0), 1.6) }
}

pub fn whale(edit d: Drawing) {
  d.make_room((80.0, 0.0))
  d.ink(:shade)
  d.path("M70 44C70 74 10 68 -20 56Q-42 48 -54 58L-56 74L-64 60L-80 56L-62 50C-40 18 70 14 70 44Z")
  d.leaf((26.0, 32.0), 3.9, 30.0, 9.0)
}

pub fn jellyfish(edit d: Drawing) {
  d.ink(:halo)
  d.disc((0.0, 64.0), 34.0)
  d.ink(:accent)
  for i in -2..=2 {
    d.leaf((F64(i) * 7.0, 60.0), 3.0, d.vary(30.0, 56.0), 2.4, curl: 0.25)
  }

  d.ink(:body)
  d.path("M22 58C22 90 -22 90 -22 58Z")
}

pub fn balloon(edit d: Drawing) {
  d.ink(:stem)
  d.path("M5 0L6 9H-6L-5 0ZM5 9L9 24H8L4 9ZM-4 9L-8 24H-9L-5 9Z")
  for (ink, wide) in [(Ink.accent, 34.0), (Ink.light, 23.0), (Ink.accent, 9.0)] {
    d.ink(ink)
    d.oval((0.0, 68.0), wide, 32.0)
    d.limb((0.0, 22.0), (0.0, 51.0), wide / 4.0, wide * 0.85)
  }
}

pub fn sky_lanterns(edit d: Drawing) { d.lamps(d.scatter(3, (0.0, 50.0), 80.0, 70.0), 8.0) }

pub fn kite(edit d: Drawing) {
  d.ink(:accent)
  d.path("M0 44L26 76L14 100L-12 86Z")
  for i in 1..5 {
    d.oval((7.0 * (F64(i) * 1.4).cos() - F64(i) * 4.0, 44.0 - F64(i) * 10.0), 4.0, 2.0)
  }

  d.ink(:light)
  d.path("M0 44L26 76L9 81ZM14 100L-12 86L9 81Z")
}

pub fn gem(edit d: Drawing) {
  for (ink, right) in [(Ink.shade, 20.0), (Ink.body, 8.0), (Ink.light, -8.0)] {
    d.ink(ink)
    d.polygon([(0.0, 10.0), (right, 56.0), (0.0, 90.0), (-20.0, 56.0)])
  }
}

pub fn planet(edit d: Drawing) {
  d.make_room((60.0, 0.0))
  d.ink(:accent)
  d.disc((0.0, 50.0), 30.0)
  d.ink(:shade)
  d.path("M0 20A30 30 0 0 1 18 74Q24 38 0 20Z")
  d.ink(:light)
  d.path("M-29 50C-110 12 70 30 54 62Q48 68 27 64L28 61C96 66 -70 18 -29 46Z")
}

pub fn nothing(edit _d: Drawing) {}
