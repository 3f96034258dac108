import ./helpers { as_planned, glaze_firing, mug }
import ./piece { Piece }
import ./verdict { judge }

fn report_on(firing: Firing, piece: Piece) -> Text { report(firing, [judge(firing, piece)]) }

fn last_line(firing: Firing, piece: Piece) -> Text {
  text = report_on(firing, piece)
  (text.lines().last() else panic("a report has lines")).trim()
}

test "a report has the stages, the totals and each verdict" {
  firing = glaze_firing([(225, 1200), (265, 800)])
  expect report_on(firing, Piece { ..mug(55, 70), max_ramp: 300 }) == """
    Stage       Start  Took  Plan  Ended at   Heat  Result
    climb ramp   0:00  1:40  1:40     1000°   0.00  ok
    top ramp     1:40  2:05  1:40     1200°  43.75  slow
    top hold        -     -  0:20         -      -  not seen
    kiln off     3:45  0:40     -      800°   7.00  ok

    Peak 1200°, recorded heat 50.75

    mug: underfired
      top hold: total heat 50.75 is under the 55 it needs
      top hold: held 0:00 of the 0:18 it needs
      warning, climb ramp: 600° an hour is over its limit of 300°

    """
}

test "a limit that's only just broken doesn't look kept" {
  expect last_line(glaze_firing(as_planned), mug(50, 61.99))
    == "top ramp: total heat 62.00 is over its limit of 61.99"
  expect heat_text(heat_of(62) + 1, :up) == "62.01" and heat_text(heat_of(62) - 1, :down) == "61.99"
  expect reason_text(:cone_stood(heat_of(62), Cone { name: "6", heat: heat_of(62) + 1 }))
    == "total heat 62.00 is under the 62.01 that cone 6 needs"
}

test "each doubt is put in words" {
  piece = mug(61, 1000)
  expect last_line(glaze_firing(as_planned, gap: (200, 220)), piece)
    == "top hold: the log has a gap near the peak, from 3:20 to 3:40"
  expect last_line(glaze_firing(as_planned, gap: (100, 125)), piece)
    == "top ramp: gaps leave the heat anywhere from 60.75 to 63.25"
  expect last_line(glaze_firing([(250, 1200), (267, 1200), (307, 800)]), piece)
    == "top hold: held 0:17 of the 0:18 it needs, and perhaps the rest between readings"
  expect last_line(glaze_firing([(150, 1100)]), piece)
    == "top ramp: the log ends near its peak, and the kiln may have gone on firing"
}

test "a temperature that's over a piece's limit, or over the table, is put in words" {
  firing = glaze_firing([(200, 1200), (250, 1320), (300, 800)])
  expect last_line(firing, Piece { ..mug(0, 1000), max_temperature: 1250 })
    == "top hold: 1320° is over its limit of 1250°"
  expect last_line(firing, mug(0, 1000))
    == "top hold: the kiln went above 1300°, where the maturity table ends"
}

test "a log that ends while clay is still maturing says so" {
  expect report_on(glaze_firing([(200, 1200), (220, 1200)]), mug(50, 70))
    .contains("The log ends at 1200°, so a heat of 42.00 is allowed for after that.")
}

test "a name can't forge a line of the report" {
  forged = Piece { ..mug(50, 70), name: "a\nb" }
  expect last_line(glaze_firing(as_planned), forged) == "a\u{fffd}b: in range"
}
