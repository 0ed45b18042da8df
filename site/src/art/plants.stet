// Drawings of what grows in the beds and along the paths.
import math { tau }
import ./drawing { Drawing, Ink, toward }

pub fn bush(edit d: Drawing) {
  d.make_room((64.0, 0.0))
  d.ink(:shade)
  d.path("M62 0C70 70 -70 70 -62 0Z")
  d.blobs(9, (0.0, 48.0), 42.0, 22.0, 24.0)
  d.ink(:body)
  d.blobs(9, (-5.0, 56.0), 38.0, 22.0, 19.0)
  d.ink(:light)
  d.blobs(6, (-14.0, 70.0), 26.0, 14.0, 9.0)
  d.ink(:accent)
  d.blobs(11, (0.0, 50.0), 50.0, 32.0, 4.0)
}

pub fn grass(edit d: Drawing) {
  for ink in [Ink.shade, :body] {
    d.ink(ink)
    for i in -2..=2 {
      lean = F64(i) * 0.2 + d.vary(-0.15, 0.15)
      d.leaf((F64(i) * 4.0, 0.0), lean, d.vary(35.0, 70.0), 5.0, curl: lean * 0.7)
    }
  }
}

pub fn flowers(edit d: Drawing) {
  grass(edit d)
  heads = d.scatter(3, (0.0, 76.0), 34.0, 18.0)
  for head in heads { d.limb((head.0 / 4.0, 0.0), head, 1.5, 1.0) }
  d.ink(:accent)
  for head in heads {
    for petal in 0..5 { d.disc(toward(head, F64(petal) * tau / 5.0, 7.5), 5.5) }
  }

  d.ink(:light)
  for head in heads { d.disc(head, 4.0) }
}

pub fn fern(edit d: Drawing) {
  for (ink, length) in [(Ink.shade, 100.0), (Ink.body, 82.0), (Ink.light, 55.0)] {
    d.ink(ink)
    for i in -3..=3 {
      angle = F64(i) * 0.24 + d.vary(-0.1, 0.1)
      d.leaf((0.0, 0.0), angle, length * d.vary(0.8, 1.0), 13.0, curl: angle * 0.6)
    }
  }
}

pub fn water_lily(edit d: Drawing) {
  d.ink(:body)
  for point in d.scatter(3, (0.0, 0.0), 60.0, 10.0) { d.oval(point, 42.0, 7.0) }
  d.ink(:accent)
  for i in -2..=2 { d.leaf((0.0, 2.0), F64(i) * 0.55, 36.0, 13.0) }
}

pub fn sunflower(edit d: Drawing) {
  head = (d.vary(-7.0, 7.0), 80.0)
  d.ink(:shade)
  d.limb((0.0, 0.0), head, 1.8, 1.2)
  for i in 1..=4 {
    side = if i % 2 == 0 { 1.0 } else { -1.0 }
    d.leaf((head.0 * F64(i) / 7.0, F64(i) * 11.5), side * 0.9, 26.0, 11.0, curl: side * 0.5)
  }

  for (ink, offset) in [(Ink.body, 0.5), (Ink.light, 0.0)] {
    d.ink(ink)
    for petal in 0..12 { d.leaf(head, (F64(petal) + offset) * tau / 12.0, 24.0, 7.0) }
  }

  d.ink(:stem)
  d.disc(head, 10.0)
  d.ink(:accent)
  d.blobs(12, head, 8.0, 8.0, 0.9)
}

pub fn cactus(edit d: Drawing) {
  (left, right) = (d.vary(28.0, 40.0), d.vary(42.0, 54.0))
  d.ink(:body)
  d.path("M8 0V90C8 102 -8 102 -8 90V0Z")
  d.path("M0 {right}h14q14 0 14 14v18c0 8 -11 8 -11 0v-16q0 -5 -5 -5h-12Z")
  d.path("M0 {left}v11h-12q-5 0 -5 5v18c0 8 -11 8 -11 0v-20q0 -14 14 -14Z")
  d.ink(:light)
  d.leaf((-3.0, 2.0), 0.0, 94.0, 3.0)
  d.ink(:accent)
  d.blobs(3, (0.0, 99.0), 5.0, 2.0, 2.6)
}

pub fn kelp(edit d: Drawing) {
  for (ink, x) in [(Ink.shade, -7.0), (Ink.body, 6.0), (Ink.light, 0.0)] {
    d.ink(ink)
    for i in 0..12 {
      side = if i % 2 == 0 { 1.0 } else { -1.0 }
      joint = (x + 5.0 * (F64(i) * 0.6 + x).sin(), F64(i) * (7.0 + x.abs() / 5.0))
      d.leaf(joint, side * d.vary(0.3, 0.8), 21.0, 4.0, curl: -side * 0.35)
    }
  }
}
