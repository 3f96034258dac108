// The intended firing: the segments that were programmed, and the stages that they stand for.
import ./units { Degrees, Seconds, Speed, Temperature }

// One step of a controller's program: go to `target`, and stay there for `hold`.
pub data Segment {
  name: Text,
  speed: Speed?,  // none is as fast as the kiln can go
  target: Temperature,
  hold: Seconds = 0,
}

// The first ramp has no origin, since it starts wherever the kiln happens to be.
pub data Ramp { name: Text, origin: Temperature?, target: Temperature, speed: Speed? }
pub data Hold { name: Text, target: Temperature, seconds: Seconds }

// `off` is all that follows the program, so that a log's tail has a stage too.
pub type Stage = ramp(Ramp) | hold(Hold) | off

pub fn Ramp.is_rising(self) -> Bool {
  origin = @origin else return true
  origin < @target
}

// Negative once the kiln has passed the target.
pub fn Ramp.distance_left(self, temperature: Temperature) -> Degrees {
  if @is_rising() { @target - temperature } else { temperature - @target }
}

pub fn Stage.target(self) -> Temperature? {
  match self {
    :ramp(Ramp { target, .. }) | :hold(Hold { target, .. }) => target
    :off => none
  }
}

// Returns none for a stage that isn't a rising ramp.
pub fn Stage.climb(self) -> Ramp? {
  if self is :ramp(ramp) and ramp.is_rising() { ramp } else { none }
}

pub fn Stage.title(self) -> Text {
  match self {
    :ramp(ramp) => "{ramp.name} ramp"
    :hold(hold) => "{hold.name} hold"
    :off => "kiln off"
  }
}

pub type Schedule { pub readonly stages: List<Stage>, pub readonly peak: Temperature }
  where stages.size >= 2
  claim every at, stage in @stages { (stage is :off) == (at == @stages.size - 1) }

// What the segment `at` stands for.
pub spec fn stages_of(segments: [Segment], at: Int) -> [Stage] {
  Segment { name, speed, target, hold } = segments.get(at) else return []
  origin = segments.get(at - 1)?.target
  (if origin == target { [] } else { [Stage.ramp(Ramp { name, origin, target, speed })] })
    + if hold == 0 { [] } else { [Stage.hold(Hold { name, target, seconds: hold })] }
}

// What the first `count` segments stand for, in the order programmed.
pub spec fn programmed(segments: [Segment], count: Int) -> [Stage] {
  if count <= 0 {
    []
  } else {
    programmed(segments, count - 1) + stages_of(segments, count - 1)
  }
}

spec fn is_refused(segments: [Segment], at: Int) -> Bool {
  segment = segments.get(at) else return false
  (segment.hold == 0 and segments.get(at - 1)?.target == segment.target)
    or any earlier in 0..at { segments[earlier].name == segment.name }
}

// `segment` counts from 0.
pub type ScheduleError = empty | repeated_name(segment: Size) | does_nothing(segment: Size)

// A segment makes a ramp unless it repeats the target before it, and then a hold if it has one.
pub fn Schedule.new(segments: [Segment]) -> Schedule fails ScheduleError {
  claim fails == (segments.is_empty() or any at in 0..segments.size { is_refused(segments, at) })
  claim if succeeds {
    result.stages == programmed(segments, segments.size) + [Stage.off]
  }

  claim if succeeds { segments.all(segment => segment.target <= result.peak) }
  claim if succeeds { segments.any(segment => segment.target == result.peak) }

  // No hold is dropped, shortened or moved to another temperature.
  claim if succeeds {
    every segment in segments {
      segment.hold == 0 or result.stages.has(:hold(Hold {
        name: segment.name,
        target: segment.target,
        seconds: segment.hold,
      }))
    }
  }

  hottest = segments.max_by(segment => segment.target.units) else fail :empty
  var stages = List<Stage>(), names = Set<Text>()
  var origin: Temperature? = none
  for at, segment in segments {
    invariant origin == segments.get(at - 1)?.target
    invariant every name: Text {
      names.has(name) == any earlier in 0..at { segments[earlier].name == name }
    }

    Segment { name, speed, target, hold } = segment
    if names.has(name) { fail :repeated_name(at) }
    if origin == target and hold == 0 { fail :does_nothing(at) }

    if origin != target { stages.push(:ramp(Ramp { name, origin, target, speed })) }
    if hold > 0 { stages.push(:hold(Hold { name, target, seconds: hold })) }
    names.add(name)
    origin = target
  }

  stages.push(:off)
  Schedule { stages, peak: hottest.target }
}

pub fn Schedule.has_hold(self, name: Str) -> Bool {
  @stages.any(stage => stage is :hold(hold) and hold.name == name)
}
