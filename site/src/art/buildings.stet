// Drawings of the landmarks, which stand in the same places in every world.
import ./drawing { Drawing }

fn block(edit d: Drawing, middle: F64, bottom: F64, width: F64, height: F64) {
  d.limb((middle, bottom), (middle, bottom + height), width / 2.0, width / 2.0)
}

fn arch(edit d: Drawing, middle: F64, bottom: F64, width: F64, height: F64) {
  block(edit d, middle, bottom, width, height)
  d.disc((middle, bottom + height), width / 2.0)
}

pub fn cottage(edit d: Drawing) {
  d.make_room((70.0, 0.0))
  d.ink(:body)
  block(edit d, 14.0, 0.0, 100.0, 48.0)
  block(edit d, 38.0, 70.0, 10.0, 28.0)
  d.ink(:shade)
  d.path("M-10 44H70L54 84H-30Z")
  d.ink(:light)
  d.path("M-62 0H2V50L-30 86L-62 50Z")
  d.ink(:shade)
  d.path("M-70 46L-64 42L-30 81L4 42L10 46L-30 93Z")
  d.ink(:stem)
  arch(edit d, -30.0, 0.0, 15.0, 22.0)
  d.ink(:accent)
  d.disc((-30.0, 56.0), 6.0)
  for x in [-50.0, -10.0, 20.0, 46.0] {
    for (dx, y) in [(-3.0, 16.0), (3.0, 16.0), (-3.0, 25.0), (3.0, 25.0)] {
      block(edit d, x + dx, y, 5.0, 8.0)
    }
  }
}

pub fn tower(edit d: Drawing) {
  d.ink(:body)
  d.limb((0.0, 0.0), (0.0, 72.0), 12.0, 9.5)
  d.ink(:light)
  d.limb((-4.0, 0.0), (-3.0, 72.0), 8.0, 6.5)
  d.ink(:shade)
  d.path("M-15 71H15Q4 82 0 102Q-4 82 -15 71Z")
  block(edit d, 0.0, 50.0, 24.0, 2.0)
  d.ink(:stem)
  arch(edit d, -1.0, 0.0, 7.0, 9.0)
  d.ink(:accent)
  for (x, y) in [(-4.5, 57.0), (3.5, 57.0), (-2.0, 38.0), (2.0, 23.0)] {
    arch(edit d, x, y, 3.6, 6.0)
  }
}

pub fn pavilion(edit d: Drawing) {
  d.ink(:body)
  for x in [-24.0, 0.0, 24.0] { block(edit d, x, 6.0, 4.5, 50.0) }
  block(edit d, 0.0, 0.0, 94.0, 4.0)
  d.ink(:shade)
  d.path("M38 62C36 98 -36 98 -38 62Z")
  d.limb((0.0, 86.0), (0.0, 102.0), 2.0, 0.3)
  d.ink(:light)
  for x in [-35.0, -13.0, 13.0, 35.0] { block(edit d, x, 6.0, 6.0, 50.0) }
  block(edit d, 0.0, 4.0, 84.0, 4.0)
  block(edit d, 0.0, 55.0, 84.0, 8.0)
}

pub fn pedestal(edit d: Drawing) {
  d.ink(:body)
  block(edit d, 0.0, 0.0, 84.0, 90.0)
  d.ink(:light)
  for x in [-30.0, -10.0, 10.0] { block(edit d, x, 14.0, 14.0, 66.0) }
  block(edit d, 0.0, 0.0, 120.0, 14.0)
  block(edit d, 0.0, 76.0, 108.0, 12.0)
  d.ink(:shade)
  block(edit d, 0.0, 86.0, 136.0, 14.0)
}
