// Whole firings, with a witness cone on the shelf.
import ./helpers {
  DrawnFiring, chart, cone_mug, degrees, full_firing, logged, mug, said, skipped_firing, tied_chart,
  tied_firing, with_gap,
}
import ./piece { Piece }
import ./plan_files { read_cones, read_shelves }
import ./rating { rate }
import ./report { report }
import ./shelf { Shelf }
import ./units { Degrees }

fn witnessed(firing: Firing, offset: Offset, cone: Str, cones: Chart = chart()) -> Firing {
  witness = Witness.named(cone, cones) else panic("the chart has it")
  firing.on(Shelf { name: "shelf", offset, witness })
}

test "a witness that fits changes no rating" {
  expect said(witnessed(full_firing(), -15, "6"), cone_mug("6")) == "in range"
  expect rate(witnessed(full_firing(), -15, "6"), cone_mug("5")) == :overfired
  expect rate(witnessed(logged(full_firing(), 0, 495), -15, each("5", "6")), cone_mug("6"))
    == :uncertain
  expect said(witnessed(with_gap(full_firing(), 450, 470), -15, each("6", "10")), cone_mug("6"))
    == "uncertain; top ramp: the log has a gap near the peak, from 7:30 to 7:50"
}

test "a witness that's too cool leaves every piece uncertain" {
  piece =
    each(cone_mug("6"), cone_mug("7"), cone_mug("8"), Piece { ..mug(0, 99), max_temperature: 1200 })
  expect said(witnessed(full_firing(), 0, "6"), piece)
    == "uncertain; top ramp: witness cone 6 is cooler than the log allows on this shelf"
}

test "a witness that's too hot leaves a piece uncertain, unless it's overfired" {
  floor = witnessed(full_firing(), -30, "6")
  expect said(floor, each(cone_mug("6"), cone_mug("5"), mug(30, 40)))
    == "uncertain; top ramp: witness cone 6 is hotter than the log allows on this shelf"
  expect rate(floor, each(cone_mug("4"), Piece { ..mug(0, 99), max_temperature: 1189 }))
    == :overfired
}

test "a witness is no substitute for the hold, whether or not it fits" {
  expect said(witnessed(skipped_firing(), 10, "7"), cone_mug("7"))
    == "underfired; top hold: held 0:00 of the 0:13:30 it needs"
  expect said(witnessed(skipped_firing(), 10, "8"), cone_mug("7"))
    == "uncertain; top ramp: witness cone 8 is hotter than the log allows on this shelf; "
      + "top hold: held 0:00 of the 0:13:30 it needs"
}

test "a gap near the peak doesn't excuse a witness that the recorded heat would have passed" {
  expect said(witnessed(with_gap(full_firing(), 450, 470), 10, "6"), cone_mug("6"))
    == "uncertain; top ramp: witness cone 6 is cooler than the log allows on this shelf; "
      + "top ramp: the log has a gap near the peak, from 7:30 to 7:50"
}

test "a witness falls at exactly its heat" {
  expect witnessed(tied_firing(), 0, "a", tied_chart()).witness_fit() == :too_cool
  expect witnessed(tied_firing(), 0, "b", tied_chart()).witness_fit() == :fits
  expect witnessed(tied_firing(), 0, "c", tied_chart()).witness_fit() == :too_hot
}

// What the report says under a shelf's line.
fn witness_line(firing: Firing, offset: Offset, cone: Str, cones: Chart = chart()) -> Text {
  shelves = read_shelves("name,offset,witness\nshelf,{offset},{cone}", firing, cones)
  text = report(firing, [], cones, shelves)
  text.trim_end().lines().last() else panic("a report has lines")
}

test "the report says whether a witness fits, and which offsets would" {
  expect witness_line(full_firing(), -15, "6")
    == "  witness 6 fits; offsets from -18 to -2 would fit"
  expect witness_line(full_firing(), each(0, -30), "6")
    == "  witness 6 doesn't fit; offsets from -18 to -2 would fit"
}

test "the offsets at which a witness would fit may run to either end of the range" {
  expect witness_line(full_firing(), 200, "10").ends_with("fits; offsets from 45 to 200 would fit")
  expect witness_line(with_gap(full_firing(), 450, 470), -15, "6")
    .starts_with("  witness 6 fits; offsets from -200 to ")
}

test "there may be no offset at which a witness would fit" {
  close = read_cones("cone,temperature\na,1222\nb,1222.1", full_firing().rates)
  expect witness_line(full_firing(), 0, "a", close)
    == "  witness a doesn't fit; no whole-degree offset in range would fit"
}

type ConeIndex = Int where 0 <= it < 7
type WholeOffset = Int where -200 <= it <= 200

test "a witness fits at just the offsets that are given" (
  drawn: DrawnFiring,
  index: ConeIndex,
  other: WholeOffset,
) {
  (firing, cone) = (drawn.firing(), chart().cones[index].name)
  witness = Witness.named(cone, chart()) else panic("the chart has it")
  given = witness.fitting_offsets(firing)
  var tried: List<Degrees> = [degrees(other)]
  if given is some((low, high)) { tried.extend([low - 1, low, high, high + 1]) }
  for offset in tried.filter_map(number => Offset.of(number)) {
    is_given = given is some((low, high)) and low <= offset <= high
    expect (witnessed(firing, offset, cone).witness_fit() == :fits) == is_given
  }
}
