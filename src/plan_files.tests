import ./helpers { chart, full_firing, glaze_schedule, mug, stoneware }

fn refusal<T>(reading: fn() -> T fails BadInput) -> Text {
  _ = reading() catch e { return "{e}" }
  "accepted"
}

fn schedule_of(rows: Str) -> Schedule { read_schedule("name,ramp,target,hold\n{rows}") }
fn table_of(rows: Str) -> MaturityTable { read_maturity("temperature,rate\n{rows}") }
fn pieces_of(rows: Str) -> List<Piece> { read_pieces("name,min_heat,max_heat,holds\n{rows}") }

test "a schedule is read" {
  expect schedule_of("climb,600,1000,{each("", "0", "0:00")}\ntop,120,1200,0:20")
    == glaze_schedule()
  expect read_schedule("name,ramp,target\nup,FULL,900").stages[0] is :ramp(up) and up.speed is none
}

test "a bad schedule is refused" {
  expect refusal(() => schedule_of("")) == "a schedule needs at least one segment"
  expect refusal(() => schedule_of("a,0,900,"))
    == "line 2: ramp must be full or {a_speed}, not \"0\""
  expect refusal(() => schedule_of("a,60,900,10"))
    == `line 2: hold must be H:MM or H:MM:SS, not "10"`
  expect refusal(() => schedule_of("a,60,900,\na,60,950,")) == "line 3: that name is already used"
  expect refusal(() => schedule_of("a,60,90,\nb,60,90,"))
    == "line 3: it needs a new target or a hold"
}

test "a maturity table is read, or refused" {
  expect table_of("1000,0\n1100,0.2\n1200,1\n1300,5.0") == stoneware()
  expect refusal(() => table_of("1000,0")) == "a maturity table needs at least two rows"
  expect refusal(() => table_of("1000,0\n900,1")) == "line 3: the temperatures must rise"
  expect refusal(() => table_of("900,1\n1000,0")) == "line 3: the rates must not fall"

  bad = each("-1", "0.0000001", "1000000001")
  expect refusal(() => table_of("900,{bad}")) == "line 2: rate must be {a_rate}, not \"{bad}\""
}

fn chart_of(rows: Str) -> Chart {
  read_cones("cone,temperature,ramp\n{rows}", table_of("1000,1\n1300,1"))
}

test "a chart's names are text, and it's in order of heat" {
  expect chart_of("06,1100,120\n6,1060,\n7,1300,").cones.map(cone => cone.name) == ["06", "6", "7"]
}

test "a bad chart is refused" {
  expect refusal(() => chart_of("")) == "a chart needs at least one cone"
  expect refusal(() => chart_of("a,1030,\na,1060,")) == "line 3: that cone is already listed"
  expect refusal(() => chart_of("a,1300.01,")) == "line 2: it's above the maturity table"
  expect refusal(() => chart_of("a,{each(900, 1000)},")) == "line 2: it would fall with no heat"
  expect refusal(() => read_cones("cone,temperature\na,1050", table_of("900,0\n1100,0\n1200,1")))
    == "line 2: it would fall with no heat"
  expect refusal(() => chart_of("a,1030,\nb,1060,\nc,{each(1110, 1120)},120"))
    == "line 4: it needs no more heat than the cone before"
  expect refusal(() => chart_of("a,1030,0")) == "line 2: ramp must be {a_speed}, not \"0\""
  expect refusal(() => read_cones("cone,temperature,rate\na,1100,150", table_of("1000,1\n1300,1")))
    == `line 1: the column "rate" should be one of: ramp, note`
}

test "pieces are read, with or without their optional limits" {
  expect read_pieces("name,min_heat,max_heat\nmug,50,70.5") == [mug(50, 70.5)]
  expect read_pieces("name,min_heat,max_heat,max_ramp,max_temperature,note\nmug,1,2,150,1230,blue")
    == [Piece { ..mug(1, 2), max_ramp: 150, max_temperature: 1230 }]
}

test "a piece needs the peak's hold, no hold, or those that it lists" {
  expect pieces_of("mug,1,2,")[0].holds == :at_peak
  expect pieces_of("mug,1,2,None")[0].holds == :listed([])
  expect pieces_of("mug,1,2,burn out; cone 6 0:10")[0].holds
    == :listed([HoldNeed { name: "burn out" }, HoldNeed { name: "cone 6", seconds: 600 }])
}

test "bad pieces are refused" {
  expect refusal(() => pieces_of("")) == "there are no pieces"
  expect refusal(() => pieces_of("mug,3,2,")) == "line 2: min_heat is above max_heat"
  expect refusal(() => pieces_of(",1,2,")) == "line 2: name is blank"
  expect refusal(() => pieces_of("mug,1,2,;")).starts_with("line 2: holds must be none, or like")
  expect refusal(() => read_pieces("name,min_heat,max_heat,max_temp\nmug,1,2,900"))
    == `line 1: the column "max_temp" should be one of: min_heat, max_heat, cone, shelf, max_temperature, max_ramp, holds, note`
}

fn by_cones(rows: Str, cones: Chart?) -> List<Piece> {
  read_pieces("name,cone,min_heat,max_heat\n{rows}", cones)
}

test "a piece may give a cone or a range, in place of heat limits" {
  cones = chart()
  expect by_cones("a,6,,\nb,5  to 7,,\nc,,1,2", cones).map(piece => piece.limits) == [
    :cones(ConeRange { first: cones.cones[3], next: cones.cones[4] }),
    :cones(ConeRange { first: cones.cones[2], next: cones.cones[5] }),
    mug(1, 2).limits,
  ]

  odd = chart_of("5 to 6,1100,\n7,1200,")
  expect by_cones("a,5 to 6,,", odd)[0].cones()?.first == odd.cones[0]
}

test "a piece's bad cones are refused" {
  cones = chart()
  lacking = each("9", "06", "5 to")
  expect refusal(() => by_cones("mug,{lacking},,", cones))
    == "line 2: the chart has no cone \"{lacking}\""
  expect refusal(() => by_cones("mug,5 to 9,,", cones)) == `line 2: the chart has no cone "9"`
  expect refusal(() => by_cones("mug,7 to 5,,", cones))
    == `line 2: the cooler cone must come first in "7 to 5"`
  last = each("10", "8 to 10")
  expect refusal(() => by_cones("mug,{last},,", cones))
    == "line 2: the chart needs a cone after \"{last}\", to show overfiring"
  expect refusal(() => by_cones("mug,6,,", none)) == `line 2: cone "6" needs a chart of cones`
}

test "a piece needs just one kind of limit" {
  cones = chart()
  expect refusal(() => by_cones("mug,6,{each("1,2", "1,", ",2")}", cones))
    == "line 2: it has both a cone and heat limits"
  expect refusal(() => read_pieces(each("name\nmug", "name,cone,min_heat,max_heat\nmug, ,,")))
    == "line 2: it needs either a cone, or min_heat and max_heat"
  expect refusal(() => by_cones("mug,,1,", cones)) == "line 2: max_heat is blank"
}

test "shelves are read in order, or refused" {
  firing = full_firing()
  expect read_shelves("name,offset\ntop,+200\nlow,-200\nmid,2.5", firing).firings
      .map(on => on.shelf)
    == [
      Shelf { name: "top", offset: 200 },
      Shelf { name: "low", offset: -200 },
      Shelf { name: "mid", offset: 2.5 },
    ]
  expect refusal(() => read_shelves("name,offset\ntop,1\ntop,2", firing))
    == "line 3: that shelf is already listed"

  bad = each("200.01", "-201", "hot")
  expect refusal(() => read_shelves("name,offset\ntop,{bad}", firing))
    == "line 2: offset must be {an_offset}, not \"{bad}\""
}

test "a witness has to be in the chart" {
  (firing, cones) = (full_firing(), chart())
  text = "name,offset,witness\ntop,10,\nlow,-15,6"
  expect read_shelves(text, firing, cones).firings.map(on => on.shelf.witness)
    == [none, Witness { fell: cones.cones[3], standing: cones.cones[4] }]
  expect refusal(() => read_shelves(text, firing)) == "line 3: a witness needs a chart of cones"
  expect refusal(() => read_shelves("{text}\nfloor,-30,06", firing, cones))
    == `line 4: witness must be a cone in the chart, not "06"`
}

test "a piece may name a shelf that was supplied" {
  shelves = read_shelves("name,offset\ntop,10", full_firing())
  text = "name,min_heat,max_heat,shelf\nmug,1,2,\nmug,1,2,top"
  expect read_pieces(text, shelves: shelves) == [mug(1, 2), Piece { ..mug(1, 2), shelf: "top" }]
  expect refusal(() => read_pieces(text)) == `line 3: the shelf "top" wasn't supplied`
  expect refusal(() => read_pieces("{text}\nmug,1,2,middle", shelves: shelves))
    == `line 4: the shelf "middle" wasn't supplied`
}
