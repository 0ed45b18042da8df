// Generated places, for the tests of several modules.
import random { Rng }
import ./space { Vec }

pub fn between(edit rng: Rng, low: F64, high: F64) -> F64 { low + (high - low) * rng.float() }

// A point above the ground, up to `reach` meters east or north of the middle.
pub fn anywhere(edit rng: Rng, reach: F64) -> Vec {
  x = between(edit rng, -reach, reach)
  y = between(edit rng, -reach, reach)
  Vec(x, y, between(edit rng, 0.5, 14.0))
}
