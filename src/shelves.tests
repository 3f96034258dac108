// Loads that are spread over several shelves, and what the report says of them.
import ./helpers { chart, cone_mug, full_firing, logged, mug, said, skipped_firing, with_gap }
import ./piece { Piece }
import ./plan_files { read_shelves }
import ./report { report }
import ./verdict { judge }

const three = "top,10,\nlow,-15,\nfloor,-30,"

fn shelves_of(firing: Firing, rows: Str) -> Shelves {
  read_shelves("name,offset,note\n{rows}", firing)
}

// From the first shelf's line to the last's.
fn shelf_lines(firing: Firing, rows: Str = three) -> List<Text> {
  text = report(firing, [], chart(), shelves_of(firing, rows))
  text[text.find_bytes("Shelf ") else panic("there are shelves")..].trim()
    .lines()
    .map(line => "{line}")
}

fn on_shelf(shelf: Str, piece: Piece) -> Piece { Piece { ..piece, shelf } }

test "each shelf gets a line, and the rest of the report stays as it is" {
  firing = full_firing()
  expect report(firing, [], chart(), shelves_of(firing, three)) == report(firing, [], chart()) + """
    Shelf top: peak 1230°, recorded heat 89.75, cone 8
    Shelf low: peak 1205°, recorded heat 51.28, cone 6
    Shelf floor: peak 1190°, recorded heat 36.71, cone 5


    """
}

test "a shelf needs no chart, and its name can't forge a line" {
  firing = full_firing()
  expect report(firing, [], shelves: shelves_of(firing, "\"a\nb\",-15,"))
    .ends_with("\nShelf a\u{fffd}b: peak 1205°, recorded heat 51.28\n\n")
}

test "a shelf's line allows for its own unrecorded heat" {
  expect shelf_lines(logged(full_firing(), 0, 495))[1].ends_with("42.06, cone 5, perhaps 6")

  gapped = shelf_lines(with_gap(full_firing(), 450, 470))
  expect gapped[0].ends_with("cone 7, perhaps more") and gapped[1].ends_with("cone 5, perhaps more")
  expect shelf_lines(skipped_firing())[0].ends_with("70.62, cone 7")
}

test "a shelf above the table is uncertain, and leaves the others alone" {
  rows = "{three}\nflue,101,"
  (lines, shelves) = (shelf_lines(full_firing(), rows), shelves_of(full_firing(), rows))
  expect lines[..3] == shelf_lines(full_firing()) and lines[3].ends_with("cone 10, perhaps more")
  expect said(full_firing(), on_shelf("flue", mug(30, 9999)), shelves)
    == "uncertain; top ramp, top hold, kiln off: its shelf went above 1320°, where the maturity table ends"
  expect said(full_firing(), on_shelf("low", mug(30, 9999)), shelves) == "in range"
}

test "a piece is judged on the shelf that it names, or else at the thermocouple" {
  (firing, piece) = (full_firing(), Piece { ..mug(45, 100), max_temperature: 1225 })
  shelves = shelves_of(firing, three)
  expect said(firing, on_shelf("top", each(piece, cone_mug("6"))), shelves).starts_with("overfired")
  expect said(firing, on_shelf("low", each(piece, cone_mug("6"))), shelves) == "in range"
  expect said(firing, on_shelf("floor", each(piece, cone_mug("6"))), shelves)
    .starts_with("underfired")
  expect judge(firing, piece, shelves).rating == :in_range
  expect said(firing, on_shelf("middle", piece), shelves) fails NoSuchShelf {
    piece: "mug",
    shelf: "middle",
  }
}
