// Whole firings, with a witness cone on the shelf.
import ./firing { Firing }
import ./helpers {
  chart, cone_mug, full_firing, logged, mug, said, skipped_firing, tied_chart, tied_firing,
  with_gap,
}
import ./piece { Piece }
import ./rating { rate }
import ./shelf { Shelf }
import ./units { Offset }

fn witnessed(firing: Firing, offset: Offset, cone: Str, cones: Chart = chart()) -> Firing {
  witness = Witness.named(cone, cones) else panic("the chart has it")
  firing.on(Shelf { name: "shelf", offset, witness })
}

test "a witness that fits changes no rating" {
  expect said(witnessed(full_firing(), -15, "6"), cone_mug("6")) == "in range"
  expect rate(witnessed(full_firing(), -15, "6"), cone_mug("5")) == :overfired
  expect rate(witnessed(logged(full_firing(), 0, 495), -15, each("5", "6")), cone_mug("6"))
    == :uncertain
  expect said(witnessed(with_gap(full_firing(), 450, 470), -15, each("6", "10")), cone_mug("6"))
    == "uncertain; top ramp: the log has a gap near the peak, from 7:30 to 7:50"
}

test "a witness that's too cool leaves every piece uncertain" {
  piece =
    each(cone_mug("6"), cone_mug("7"), cone_mug("8"), Piece { ..mug(0, 99), max_temperature: 1200 })
  expect said(witnessed(full_firing(), 0, "6"), piece)
    == "uncertain; top ramp: witness cone 6 is cooler than the log allows on this shelf"
}

test "so does one that's too hot, unless the piece is overfired" {
  floor = witnessed(full_firing(), -30, "6")
  expect said(floor, each(cone_mug("6"), cone_mug("5"), mug(30, 40)))
    == "uncertain; top ramp: witness cone 6 is hotter than the log allows on this shelf"
  expect rate(floor, each(cone_mug("4"), Piece { ..mug(0, 99), max_temperature: 1189 }))
    == :overfired
}

test "a witness is no substitute for the hold, whether or not it fits" {
  expect said(witnessed(skipped_firing(), 10, "7"), cone_mug("7"))
    == "underfired; top hold: held 0:00 of the 0:13:30 it needs"
  expect said(witnessed(skipped_firing(), 10, "8"), cone_mug("7"))
    == "uncertain; top ramp: witness cone 8 is hotter than the log allows on this shelf; "
      + "top hold: held 0:00 of the 0:13:30 it needs"
}

test "a gap near the peak doesn't excuse a witness that the recorded heat would have passed" {
  expect said(witnessed(with_gap(full_firing(), 450, 470), 10, "6"), cone_mug("6"))
    == "uncertain; top ramp: witness cone 6 is cooler than the log allows on this shelf; "
      + "top ramp: the log has a gap near the peak, from 7:30 to 7:50"
}

test "a witness falls at exactly its heat" {
  expect witnessed(tied_firing(), 0, "a", tied_chart()).witness_fit() == :too_cool
  expect witnessed(tied_firing(), 0, "b", tied_chart()).witness_fit() == :fits
  expect witnessed(tied_firing(), 0, "c", tied_chart()).witness_fit() == :too_hot
}
