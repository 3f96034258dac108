// Builds firings with a soak at 800°, for the tests to draw.
import ./firing { Firing }
import ./helpers { Point, fired, step }
import ./schedule { Segment }
import ./units { Degrees, Speed }

pub type HoldMinutes = Int where 20 <= it <= 120
pub type Overshoot = Int where 0 <= it <= 30
pub type ClimbSpeed = Int where 60 <= it <= 300
pub type Percent = Int where 0 <= it <= 100
pub type MinutesApart = Int where 1 <= it <= 5
pub type OnTarget = Degrees where 795 <= it <= 805

// As slow as the tired kiln, or faster.
pub type TiredSpeed = Int where 15 <= it <= 300

// What the program does after a hold.
pub type Sequel = off | drop | climb

pub data Soak { is_from_above: Bool, sequel: Sequel }

// Where the kiln comes from, and where it goes next, if those are `away` from the soak.
pub fn Soak.ends(self, away: Degrees) -> (Degrees, Degrees) {
  (above, below) = (800 + away, 800 - away)
  (if @is_from_above { above } else { below }, if @sequel == :climb { above } else { below })
}

pub fn Soak.program(self, holds: [Segment], away: Degrees, next_speed: Speed) -> List<Segment> {
  (origin, next) = @ends(away)
  var segments = List.filled(1, step("lead", none, origin))
  segments.extend(holds)
  if @sequel != :off { segments.push(step("next", next_speed, next)) }
  segments
}

// The kiln spends `stay` minutes going from `first` to `last`, between ramps of 100° at about these
// speeds.
pub fn Soak.fired(
  self,
  holds: [Segment],
  speeds: (Int, Int),
  stay: Int,
  first: Degrees = 800,
  last: Degrees = 800,
  minutes_apart: Int = 1,
) -> Firing {
  (origin, next) = @ends(100)
  began = 60 + 6000 / speeds.0
  ended = began + stay + 6000 / speeds.1
  points: List<Point> = [
    (0, 20),
    (60, origin),
    (began, first),
    (began + stay, last),
    (ended, next),
    (ended + 5, next),
    (ended + 60, 20),
  ]
  fired(@program(holds, 100, 120), points, minutes_apart)
}
