// Where the pedestal stands in every world. Like the plants, it's a flat cutout that faces the eye.
import ./space { Vec }

// It's on the lawn just left of the start's view, and low Ruby looks back at it from the far side.
pub const foot = Vec.polar(4.353, 14.27, 0.0)

// Together these stay below a walker's eye, so they never hide the line that's being walked.
pub const height = 0.7
pub const keepsake_height = 1.05

pub const top = Vec { ..foot, z: height }
