// Whole firings, with a skipped hold and a logger that wavers too seldom to ripple.
import random
import ./helpers { from_1200, in_whole_degrees, mug, needing, offset_by, step, tired, with_blip }
import ./soaks { Soak }
import ./units { Degrees }
import ./verdict { judge }

test "one reading that's a degree too high makes no hold of a slow climb, or of slow cooling" {
  expect judge(with_blip(from_1200(tired), 521, 1), mug(30, 200)).rating != :in_range

  cooled = from_1200([(480, 1220), (560, 1200), (680, 800)])
  expect judge(with_blip(cooled, 496, 1), mug(30, 200)).rating != :in_range
}

test "a logger that flickers once between two whole degrees makes no hold of a slow climb" {
  firing = with_blip(in_whole_degrees(from_1200(tired)), 515, -1)
  expect judge(firing, mug(30, 200)).rating != :in_range
}

test "two stray readings that make slow cooling look quick don't pass a skipped hold" {
  soak = Soak { is_from_above: false, sequel: :off }
  steady = in_whole_degrees(soak.fired([step("soak", 120, 800, 20)], (17, 16), stay: 0))
  expect judge(with_blip(with_blip(steady, 434, -1), 441, -1), needing(["soak"])).rating
    != :in_range
}

test "a stray reading that's the last within tolerance on a slow climb doesn't pass a skipped hold" {
  soak = Soak { is_from_above: false, sequel: :climb }
  steady = in_whole_degrees(soak.fired([step("soak", 120, 800, 20)], (26, 19), stay: 0))
  expect judge(with_blip(steady, 307, -1), needing(["soak"])).rating != :in_range
}

type SlowSpeed = Int where 15 <= it <= 30

test "however slight or seldom a logger's wavering, it never confirms a skipped hold" (
  soak: Soak,
  speeds: (SlowSpeed, SlowSpeed),
  seed: u32,
  is_whole: Bool,
) {
  steady = soak.fired([step("soak", 120, 800, 20)], speeds, stay: 0)
  var rng = random.new(seed)
  for hundredths in [10, 30, 50, 100] {
    for one_in in [1, 10, 100] {
      offsets = steady.log.readings.map(_ => {
        Degrees.units(
          if rng.below(one_in) == 0 { rng.below(2 * hundredths + 1) - hundredths } else { 0 }
        )
      })

      wavering = offset_by(steady, offsets)
      firing = if is_whole { in_whole_degrees(wavering) } else { wavering }
      expect judge(firing, needing(["soak"])).rating is :underfired | :uncertain
    }
  }
}
