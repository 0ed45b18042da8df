// Drawings of what stands in for plants in the stranger worlds.
import math { pi }
import ./drawing { Drawing, Ink, toward }

pub fn toadstool(edit d: Drawing) {
  wide = d.vary(34.0, 48.0)
  for reach in [1.25, 0.9] {
    d.ink(:halo)
    d.oval((0.0, 64.0), wide * reach, 22.0 * reach)
  }

  d.ink(:body)
  d.path("M{wide} 66C{wide - 4.0} 110 {4.0 - wide} 110 {-wide} 66Z")
  d.ink(:accent)
  d.oval((0.0, 66.0), wide, 6.0)
  d.ink(:stem)
  d.path("M8 0Q2 30 4 68H-4Q-9 30 -8 0Z")
  d.ink(:light)
  for point in d.scatter(8, (0.0, 84.0), wide * 0.66, 9.0) { d.oval(point, 3.6, 2.4) }
}

pub fn crystals(edit d: Drawing) {
  for (lean, length) in [(-0.3, 72.0), (0.0, 100.0), (0.4, 60.0), (-0.7, 38.0)] {
    angle = lean + d.vary(-0.1, 0.1)
    foot = (lean * 16.0, 0.0)
    (shoulder, tip) = (toward(foot, angle, length * 0.8), toward(foot, angle, length))
    for (ink, from, to) in [
      (Ink.shade, -1.0, 1.0),
      (Ink.body, -1.0, 0.4),
      (Ink.light, -1.0, -0.4),
    ] {
      d.ink(ink)
      left = toward(shoulder, angle + pi / 2.0, from * length / 8.0)
      right = toward(shoulder, angle + pi / 2.0, to * length / 8.0)
      d.polygon([(foot.0 + to * 7.0, 0.0), right, tip, left, (foot.0 + from * 7.0, 0.0)])
    }
  }
}

pub fn boulder(edit d: Drawing) {
  peak = (d.vary(-20.0, 10.0), d.vary(50.0, 70.0))
  ledge = (d.vary(-48.0, -34.0), 34.0)
  crag = (d.vary(26.0, 42.0), d.vary(34.0, 52.0))
  d.ink(:shade)
  d.polygon([(58.0, 0.0), crag, peak, ledge, (-56.0, 0.0)])
  d.ink(:body)
  d.polygon([(16.0, 0.0), (8.0, 30.0), peak, ledge, (-56.0, 0.0)])
  d.ink(:light)
  d.polygon([(8.0, 30.0), peak, ledge])
}

pub fn cloud_pillar(edit d: Drawing) {
  puffs = List.filled_by(16, i => {
    rise = F64(15 - i) / 15.0
    (d.vary(-34.0, 34.0) * (1.1 - rise), 10.0 + rise * 74.0, d.vary(17.0, 24.0) - rise * 8.0)
  })

  for tier in puffs.chunks(4) {
    d.ink(:shade)
    for (x, y, radius) in tier { d.disc((x, y), radius) }
    d.ink(:light)
    for (x, y, radius) in tier { d.disc((x - 1.5, y + 2.0), radius - 2.5) }
  }
}

pub fn lamp_post(edit d: Drawing) {
  d.ink(:stem)
  d.limb((0.0, 0.0), (0.0, 80.0), 2.0, 1.2)
  d.lamps([(0.0, 84.0)], 8.0)
}

// The sunburst and confetti behind a keepsake that has been returned.
pub fn glory(edit d: Drawing) {
  middle = (0.0, 48.0)
  d.ink(:body)
  for i in -5..=5 {
    d.limb(middle, toward(middle, F64(i) * 0.42, 74.0), 24.0, 0.0)
  }

  d.ink(:light)
  d.disc(middle, 46.0)
  for i in -5..5 {
    d.ink(if i % 2 == 0 { :accent } else { :stem })
    d.disc(toward(middle, (F64(i) + 0.5) * 0.42, 72.0), 4.5)
  }
}
