// Drawings of trees.
import ./drawing { Drawing, Point, toward }

pub fn oak(edit d: Drawing) {
  d.ink(:stem)
  d.limb((0.0, 0.0), (0.0, 50.0), 3.6, 2.0)
  for angle in [-0.8, 0.7] {
    d.limb((0.0, 24.0), toward((0.0, 28.0), angle, 28.0), 2.0, 1.0)
  }

  d.ink(:shade)
  d.blobs(20, (0.0, 64.0), 31.0, 24.0, 12.0)
  d.ink(:body)
  d.blobs(20, (-3.0, 70.0), 27.0, 21.0, 9.5)
  d.ink(:light)
  d.blobs(14, (-9.0, 78.0), 20.0, 15.0, 5.0)
  d.ink(:accent)
  d.blobs(16, (0.0, 66.0), 34.0, 26.0, 1.3)
}

pub fn poplar(edit d: Drawing) {
  d.ink(:stem)
  d.limb((0.0, 0.0), (0.0, 30.0), 1.8, 1.2)
  d.ink(:shade)
  d.path("M0 10C24 12 14 70 0 108C-14 70 -24 12 0 10Z")
  d.ink(:body)
  d.path("M-3 13C12 22 9 70 0 108C-14 70 -22 18 -3 13Z")
  d.ink(:light)
  for point in d.scatter(10, (-4.0, 50.0), 6.0, 30.0) { d.leaf(point, -0.1, 11.0, 3.0) }
}
