// Whole firings, whose log file was cut off while a row was being written.
import ./firing { Firing }
import ./helpers {
  Program, carried_out, fired, full_firing, log_csv_of, logged, mug, needing, no_limits, real, said,
  segments_of, with_log_csv,
}
import ./maturity { Maturity }
import ./piece { Piece }
import ./rating { rate }
import ./reading_limits { ReadingLimits }
import ./report { report }
import ./units { clock_text }

// The rows of `whole` as far as this minute, and then `rest`.
fn ending(whole: Firing, minute: Int, rest: Str, limits: ReadingLimits = no_limits) -> Firing {
  with_log_csv(whole, log_csv_of(logged(whole, 0, minute)) + rest, limits)
}

const left_out = "The last row looks cut off, and was left out.\n"

test "a number that's cut off doesn't pass an overfired bowl" {
  firing = ending(full_firing(), 495, "8:16,{each("121", "12", "1")}", each(no_limits, real))
  expect said(firing, mug(45, 70)).starts_with("uncertain; top hold: the log ended too soon")

  text = report(firing, [])
  expect text.contains("recorded heat 58.55\n{left_out}The log ends at 1220°, so a heat of 27.15 ")
  expect text.replace(left_out, "") == report(ending(full_firing(), 495, "8:16,"), [])
}

test "a number that's cut off doesn't underfire a mug whose hold was under way" {
  expect rate(ending(full_firing(), 485, "8:06,121"), mug(45, 100)) == :uncertain
}

test "a last row that doesn't look cut off is read, with or without a line ending" {
  (minute, row, shown) = each(
    (614, "10:15,800.0", "  800°  12.93  ok\n"),
    (615, "20:00,150", "  150°  12.93  has a gap\n"),
    (495, "8:16,1216.5", "\nThe log ends at 1216.5°"),
    (495, "8:16,0", "\nFalse readings: 1\nThe log ends at 1220°"),
  )
  text = report(ending(full_firing(), minute, row, real), [])
  expect text.contains(shown) and not text.contains(left_out)
  expect text == report(ending(full_firing(), minute, "{row}\n", real), [])
}

// The file stops after each byte of one row. One piece needs every hold, and two have a limit
// that's just under the whole firing's heat.
test "wherever a file is cut, it's refused, uncertain or rated as the whole log is" (
  program: Program,
  place: u16,
) {
  segments = segments_of(program)
  whole = fired(segments, carried_out(segments))
  held = segments.filter(segment => segment.hold > 0)
  limit = Maturity.units(Int(whole.heat * 97 / 6000))
  pieces = [
    needing(held.map(segment => segment.name[..])),
    Piece { ..mug(limit, 100_000), holds: :listed([]) },
    Piece { ..mug(0, limit), holds: :listed([]) },
  ]

  last = whole.log.readings[160 + Int(place) % (whole.log.readings.size - 160)]
  row = "{clock_text(last.time)},{last.temperature}"
  for size in 0..=row.size {
    firing = ending(whole, last.time / 60 - 1, row[..size]) catch _ {
      expect not row[..size].has(',')
      continue
    }

    for piece in pieces {
      expect rate(firing, piece) == :uncertain or rate(firing, piece) == rate(whole, piece)
    }
  }
}
