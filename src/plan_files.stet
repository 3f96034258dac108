// Reads the CSV files that the potter writes, which is all of them but the log.
import ./cones { Chart, ChartRow, ConeRange }
import ./firing { Firing }
import ./maturity { Maturity, MaturityTable, Rate, Row, SixPlaces }
import ./piece { HeatRange, HoldNeed, Holds, Limits, Piece }
import ./schedule { Schedule, Segment }
import ./sheet { BadInput, Sheet }
import ./shelf { Shelf }
import ./shelves { Shelves, no_shelves }
import ./units {
  Seconds, a_speed, a_temperature, an_offset, read_clock, read_offset, read_speed, read_temperature,
}
import ./witness { Witness }

const a_rate = "a number from 0 to a billion, with at most 6 decimal places"
const a_heat = "a number from 0 up, with at most 6 decimal places"

pub fn read_schedule(text: Str) -> Schedule fails BadInput {
  var rows = Sheet.strict(text, ["name", "ramp", "target"], ["hold", "note"])
  var segments = List<Segment>(), lines = List<Size>()
  while rows.next() {
    name = rows.text("name")
    is_full = rows.text("ramp").equals_no_case_ascii("full")
    segments.push(Segment {
      name,
      speed: if is_full { none } else { rows.required("ramp", "full or {a_speed}", read_speed) },
      target: rows.required("target", a_temperature, read_temperature),
      hold: rows.optional("hold", "H:MM or H:MM:SS", read_hold) else 0,
    })

    lines.push(rows.line())
  }

  Schedule.new(segments) catch e {
    fail match e {
      :empty => BadInput { line: none, message: "a schedule needs at least one segment" }
      :repeated_name(at) => BadInput { line: lines[at], message: "that name is already used" }
      :does_nothing(at) => BadInput { line: lines[at], message: "it needs a new target or a hold" }
    }
  }
}

// Zero is the one length that needs no unit.
fn read_hold(text: Str) -> Seconds? {
  if text == "0" { 0 } else { read_clock(text) }
}

pub fn read_maturity(text: Str) -> MaturityTable fails BadInput {
  var rows = Sheet.new(text, ["temperature", "rate"])
  var found = List<Row>(), lines = List<Size>()
  while rows.next() {
    found.push(Row {
      temperature: rows.required("temperature", a_temperature, read_temperature),
      rate: rows.required("rate", a_rate, cell => Rate.of(try SixPlaces.read(cell))),
    })

    lines.push(rows.line())
  }

  MaturityTable.new(found) catch e {
    fail match e {
      :too_short => BadInput { line: none, message: "a maturity table needs at least two rows" }
      :out_of_order(at) => BadInput { line: lines[at], message: "the temperatures must rise" }
      :rate_falls(at) => BadInput { line: lines[at], message: "the rates must not fall" }
    }
  }
}

pub fn read_cones(text: Str, rates: MaturityTable) -> Chart fails BadInput {
  var rows = Sheet.strict(text, ["cone", "temperature"], ["ramp", "note"])
  var found = List<ChartRow>(), lines = List<Size>()
  while rows.next() {
    var row = ChartRow {
      name: rows.text("cone"),
      temperature: rows.required("temperature", a_temperature, read_temperature),
    }

    if rows.optional("ramp", a_speed, read_speed) is some(ramp) { row.ramp = ramp }
    found.push(row)
    lines.push(rows.line())
  }

  Chart.new(found, rates) catch e {
    fail match e {
      :empty => BadInput { line: none, message: "a chart needs at least one cone" }
      :repeated_name(at) => BadInput { line: lines[at], message: "that cone is already listed" }
      :above_table(at) => BadInput { line: lines[at], message: "it's above the maturity table" }
      :needs_no_heat(at) => BadInput { line: lines[at], message: "it would fall with no heat" }
      :out_of_order(at) => BadInput {
        line: lines[at],
        message: "it needs no more heat than the cone before",
      }
    }
  }
}

pub fn read_shelves(text: Str, firing: Firing, chart: Chart? = none) -> Shelves fails BadInput {
  var rows = Sheet.strict(text, ["name", "offset"], ["witness", "note"])
  var found = List<Shelf>(), lines = List<Size>()
  while rows.next() {
    found.push(Shelf {
      name: rows.text("name"),
      offset: rows.required("offset", an_offset, read_offset),
      witness: read_witness(rows, chart),
    })

    lines.push(rows.line())
  }

  Shelves.new(found, firing) catch e {
    fail BadInput { line: lines[e.shelf], message: "that shelf is already listed" }
  }
}

fn read_witness(row: Sheet, cones: Chart?) -> Witness? fails BadInput {
  if row.is_blank("witness") { return none }
  chart = cones else fail row.problem("a witness needs a chart of cones")
  row.optional("witness", "a cone in the chart", name => Witness.named(name, chart))
}

pub fn read_pieces(text: Str, chart: Chart? = none, shelves: Shelves = no_shelves) -> List<Piece>
    fails BadInput {
  optional = [
    "min_heat", "max_heat", "cone", "shelf", "max_temperature", "max_ramp", "holds", "note",
  ]
  var rows = Sheet.strict(text, ["name"], optional)
  var pieces = List<Piece>()
  while rows.next() { pieces.push(read_piece(rows, chart, shelves)) }

  // An empty load would pass for one that's all in range.
  if pieces.is_empty() { fail BadInput { line: none, message: "there are no pieces" } }
  pieces
}

fn read_piece(row: Sheet, chart: Chart?, shelves: Shelves) -> Piece fails BadInput {
  limits = read_limits(row, chart)
  Piece {
    name: row.text("name"),
    limits,
    max_temperature: row.optional("max_temperature", a_temperature, read_temperature),
    max_ramp: row.optional("max_ramp", a_speed, read_speed),
    holds: row.optional("holds", "none, or like \"dry; top 0:10\"", read_holds) else :at_peak,
    shelf: read_shelf_name(row, shelves),
  }
}

fn read_limits(row: Sheet, chart: Chart?) -> Limits fails BadInput {
  has_heat = not row.is_blank("min_heat") or not row.is_blank("max_heat")
  if not row.is_blank("cone") {
    if has_heat { fail row.problem("it has both a cone and heat limits") }
    return :cones(read_cone_range(row, chart))
  }

  if not has_heat {
    fail row.problem("it needs either a cone, or min_heat and max_heat")
  }

  min_heat = row.required("min_heat", a_heat, read_heat)
  max_heat = row.required("max_heat", a_heat, read_heat)
  if min_heat > max_heat { fail row.problem("min_heat is above max_heat") }
  :heat(HeatRange { min: min_heat, max: max_heat })
}

fn read_cone_range(row: Sheet, cones: Chart?) -> ConeRange fails BadInput {
  text = row.text("cone")
  chart = cones else fail row.problem("cone \"{text}\" needs a chart of cones")

  // A cone's own name may have "to" in it.
  (first, last) = if chart.find(text) is none { text.cut_text(" to ") } else { (text[..], none) }
  chart.range(first.trim(), (last else first).trim()) catch e {
    fail row.problem(match e {
      :no_such_cone(name) => "the chart has no cone \"{name}\""
      :backward => "the cooler cone must come first in \"{text}\""
      :ends_at_last => "the chart needs a cone after \"{text}\", to show overfiring"
    })
  }
}

fn read_shelf_name(row: Sheet, shelves: Shelves) -> Text? fails BadInput {
  if row.is_blank("shelf") { return none }
  name = row.text("shelf")
  if shelves.find(name) is none { fail row.problem("the shelf \"{name}\" wasn't supplied") }
  name
}

fn read_heat(text: Str) -> Maturity? { Maturity.of(try SixPlaces.read(text)) }

fn read_holds(text: Str) -> Holds? {
  if text.equals_no_case_ascii("none") { return :listed([]) }
  var needs = List<HoldNeed>()
  for part in text.split(';') {
    if part.is_blank() { return none }
    needs.push(read_hold_need(part.trim()))
  }

  :listed(needs)
}

// A name may have spaces in it, so its last word is a length only if it reads as one.
fn read_hold_need(text: Str) -> HoldNeed {
  if text.cut_last(' ') is (name, some(last)) and read_clock(last) is some(seconds) {
    return HoldNeed { name: name.trim(), seconds }
  }

  HoldNeed { name: text }
}
