// Drawings of what drifts in the sky.
import ./drawing { Drawing }

pub fn cloud(edit d: Drawing) {
  puffs = List.filled_by(7, i => (F64(i - 3) * 22.0, d.vary(19.0, 30.0) - F64((i - 3).abs()) * 4.0))
  d.ink(:shade)
  d.oval((0.0, 22.0), 92.0, 9.0)
  for (x, radius) in puffs { d.disc((x, 15.0 + radius), radius) }
  d.ink(:light)
  d.oval((-3.0, 27.0), 78.0, 6.0)
  for (x, radius) in puffs { d.disc((x - 2.0, 19.0 + radius), radius * 0.92) }
}
