// Perspective: from a point in the garden to a pixel, and from a pixel to its line of sight.
import ./space { Vec }

// `tilt` is the slope of the line of sight at the middle of the picture.
pub data Pose { eye: Vec, heading: F64, tilt: F64 }

pub fn Pose.toward(self, other: Pose, share: F64) -> Pose {
  Pose {
    eye: @eye.toward(other.eye, share),
    heading: @heading + (other.heading - @heading) * share,
    tilt: @tilt + (other.tilt - @tilt) * share,
  }
}

// Looking up slides the horizon down, as an architect's lens does, so trees stay upright.
pub data Camera {
  eye: Vec,
  heading: F64,
  forward: Vec,
  right: Vec,
  width: F64,
  height: F64,
  focal_length: F64,
  horizon: F64,
}

// A place in the picture, where one meter is `scale` pixels.
pub data Spot { x: F64, y: F64, scale: F64 }

// Nothing nearer than this is drawn.
const near_depth = 0.05

// Nor is a plant or a pedestal that's nearer than this.
pub const nearest_cutout = 0.6

pub fn Camera.new(pose: Pose, width: F64, height: F64) -> Camera {
  forward = Vec.polar(pose.heading, 1.0, 0.0)

  // This fits the hoops from the ring path, whatever the picture's shape.
  focal_length = min(width * 1.16, height * 0.98)
  Camera {
    eye: pose.eye,
    heading: pose.heading,
    forward,
    right: Vec(forward.y, -forward.x, 0.0),
    width,
    height,
    focal_length,
    horizon: height / 2.0 + pose.tilt * focal_length,
  }
}

pub fn Camera.ray(self, x: F64, y: F64) -> Vec {
  across = (x - @width / 2.0) / @focal_length
  Vec { ..@forward.plus(@right.times(across)), z: (@horizon - y) / @focal_length }
}

pub fn Camera.depth(self, point: Vec) -> F64 { point.minus(@eye).dot(@forward) }

// The point has to be in front of the eye.
pub fn Camera.project(self, point: Vec) -> Spot {
  offset = point.minus(@eye)
  scale = @focal_length / offset.dot(@forward)
  Spot { x: @width / 2.0 + offset.dot(@right) * scale, y: @horizon - offset.z * scale, scale }
}

// The corners of the part of a polygon that's in front of the eye.
pub fn Camera.project_polygon(self, corners: [Vec]) -> List<Spot> {
  var spots = List<Spot>()
  for i, corner in corners {
    next = corners[(i + 1) % corners.size]
    (here, there) = (@depth(corner) - near_depth, @depth(next) - near_depth)
    if here >= 0.0 { spots.push(@project(corner)) }
    if (here >= 0.0) != (there >= 0.0) {
      spots.push(@project(corner.toward(next, here / (here - there))))
    }
  }

  spots
}
