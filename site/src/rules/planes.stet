// Turns the planes that a line passes into the openings that it crosses. There are no floats here:
// hoops.stet does the measuring.
import ./worlds { Hoop, Opening }

// Which of the hoops' planes a point is above.
pub data Sides { gold: Bool, ruby: Bool, azure: Bool }

pub fn Sides.is_above(self, hoop: Hoop) -> Bool {
  match hoop {
    :gold => @gold
    :ruby => @ruby
    :azure => @azure
  }
}

pub fn Sides.past(self, hoop: Hoop) -> Sides {
  Sides {
    gold: @gold != (hoop == :gold),
    ruby: @ruby != (hoop == :ruby),
    azure: @azure != (hoop == :azure),
  }
}

// A line goes through a hoop's plane, either inside its rim or outside it.
pub data Pass { hoop: Hoop, is_inside_rim: Bool }

// The hoop whose plane cuts this one's span into its low and high openings.
pub table divider(hoop: Hoop) -> Hoop {
  :gold  => :ruby
  :ruby  => :azure
  :azure => :gold
}

// The half comes from which planes the line has passed so far, and not from a second measurement.
// So the halves agree with the order however it rounds, even where two openings meet.
pub fn openings(start: Sides, passes: [Pass]) -> List<Opening> {
  claim result == crossed_by(start, passes)

  var sides = start, crossed = List<Opening>()
  for at, pass in passes {
    invariant sides == sides_after(start, passes[..at]), crossed == crossed_by(start, passes[..at])

    if pass.is_inside_rim {
      is_high = sides.is_above(divider(pass.hoop))
      crossed.push(Opening { hoop: pass.hoop, half: if is_high { :high } else { :low } })
    }

    sides = sides.past(pass.hoop)
  }

  crossed
}

pub spec fn sides_after(start: Sides, passes: [Pass]) -> Sides {
  claim every hoop: Hoop {
    (result.is_above(hoop) == start.is_above(hoop))
      == (passes.count(it => it.hoop == hoop) % 2 == 0)
  }

  last = passes.last() else return start
  sides_after(start, passes[..passes.size - 1]).past(last.hoop)
}

pub spec fn crossed_by(start: Sides, passes: [Pass]) -> [Opening] {
  last = passes.last() else return []
  before = passes[..passes.size - 1]
  if not last.is_inside_rim { return crossed_by(start, before) }
  is_high = sides_after(start, before).is_above(divider(last.hoop))
  crossed_by(start, before)
    + [Opening { hoop: last.hoop, half: if is_high { :high } else { :low } }]
}
