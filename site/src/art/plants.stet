// Drawings of what grows in the beds and along the paths.
import math { tau }
import ./drawing { Drawing, toward }

pub fn bush(edit d: Drawing) {
  d.ink(:shade)
  d.path("M62 0C70 70 -70 70 -62 0Z")
  d.blobs(9, (0.0, 48.0), 42.0, 22.0, 24.0)
  d.ink(:body)
  d.blobs(9, (-5.0, 56.0), 38.0, 22.0, 19.0)
  d.ink(:light)
  d.blobs(6, (-14.0, 70.0), 26.0, 14.0, 9.0)
  d.ink(:accent)
  d.blobs(11, (0.0, 50.0), 50.0, 32.0, 4.0)
}

pub fn grass(edit d: Drawing) {
  for ink in [drawing.Ink.shade, :body] {
    d.ink(ink)
    for i in -2..=2 {
      lean = F64(i) * 0.2 + d.vary(-0.15, 0.15)
      d.leaf((F64(i) * 4.0, 0.0), lean, d.vary(35.0, 70.0), 5.0, curl: lean * 0.7)
    }
  }
}

pub fn flowers(edit d: Drawing) {
  grass(edit d)
  heads = d.scatter(3, (0.0, 76.0), 34.0, 18.0)
  for head in heads { d.limb((head.0 / 4.0, 0.0), head, 1.5, 1.0) }
  d.ink(:accent)
  for head in heads {
    for petal in 0..5 { d.disc(toward(head, F64(petal) * tau / 5.0, 7.5), 5.5) }
  }

  d.ink(:light)
  for head in heads { d.disc(head, 4.0) }
}
