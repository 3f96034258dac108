// These tests run the real main on a simulated machine.
import server/scenarios { CommandResult, run_command, write_file }
import ./helpers { example_maturity, full_firing, log_csv_of, logged }
import ./units { Degrees, read_temperature }

const schedule_csv = "name,ramp,target,hold\ntop,2400,1200,0:20\n"
const log_csv = "time,temperature\n0:00,0\n0:15,600\n0:30,1196\n0:40,1196\n0:49,1196\n0:50,1000\n"
const maturity_csv = "temperature,rate\n1100,1\n1300,1\n"

const pieces_csv =
  "name,min_heat,max_heat,max_temperature,max_ramp,holds\nmug,20,30,1210,2500,top\n"

const cones_csv = "cone,temperature,ramp\n5,1110,\n6,1120,\n7,1160,120\n"
const shelves_csv = "name,offset,witness\nlow,-15,\ntop,15,\n"

const files = "schedule log maturity pieces"

fn with_tool(scene: fn()) {
  scenarios.run(
    main,
    autostart: false,
    files: [
      ("schedule", schedule_csv),
      ("log", log_csv),
      ("maturity", maturity_csv),
      ("pieces", pieces_csv),
      ("cones", cones_csv),
      ("shelves", shelves_csv),
    ],
    scene,
  )
}

fn refused(message: Str) -> CommandResult {
  CommandResult { exit_code: 2, stderr: "kiln-verdict: {message}\n" }
}

test "the exit code says whether the whole load is in range" with scenarios {
  with_tool(() => {
    good = run_command(files)
    expect good.exit_code == 0 and good.stdout.ends_with("\nmug: in range\n")

    write_file("pieces", "{pieces_csv}tile,1,2,,,\n")
    mixed = run_command(files)
    expect mixed.exit_code == 1 and mixed.stdout.contains("\nmug: in range\ntile: overfired\n")
  })
}

test "each option reaches the verdict" with scenarios {
  with_tool(() => {
    expect run_command("{files} --tolerance 3.5").stdout.contains("mug: underfired")
    expect run_command("{files} --timing 0").stdout.contains("held 0:19 of the 0:20")
    expect run_command("{files} --max-gap 14").stdout.contains("a gap near the peak")
    expect run_command("{files} --max-gap 14 --near-peak 600").stdout.contains("2 gaps near")
    expect run_command("{files} --max-gap 0").exit_code == 2

    write_file("log", log_csv.replace("0:40,1196", "0:40,1208").replace("1196", "1200"))
    expect run_command(files).exit_code == 0
    expect run_command("{files} --max-overshoot 7.99").stdout.contains("too far above the target")
    expect run_command("{files} --max-overshoot {each("-1", "5001")}").exit_code == 2

    write_file("log", log_csv.replace("0:50,1000\n", ""))
    expect run_command(files).stdout.contains("a heat of 61.00 is allowed")
    expect run_command("{files} --cooling 960").stdout.contains("a heat of 7.25 is allowed")
    expect run_command("{files} --cooling 0").exit_code == 2
  })
}

test "--max-gap says how recent a reading has to be, to show that the last row was cut off"
    with scenarios {
  with_tool(() => {
    write_file("log", log_csv.replace("0:50,1000\n", "1:05,100"))
    expect not run_command(files).stdout.contains("cut off")
    expect run_command("{files} --max-gap 16").stdout.contains("\nThe last row looks cut off, ")
  })
}

test "bad input gets a message that names its file, and no report" with scenarios {
  with_tool(() => {
    expect run_command("schedule lost maturity pieces") == refused("lost: no such file or folder")
    expect run_command("log schedule maturity pieces")
      == refused("log: there's no column named name")

    write_file("pieces", "{pieces_csv}tile,3,2,,,\n")
    expect run_command(files) == refused("pieces: line 3: min_heat is above max_heat")
    write_file("pieces", "{pieces_csv}tile,1,2,,,tpo\n")
    expect run_command(files)
      == refused(`pieces: tile needs the hold "tpo", which isn't in the schedule`)
  })
}

test "a chart reaches the pieces and the report, or is refused" with scenarios {
  with_tool(() => {
    write_file("pieces", "name,cone\nmug,6\n")
    expect run_command("{files} --cones cones").stdout.ends_with("21.91, cone 6\n\nmug: in range\n")
    expect run_command(files) == refused(`pieces: line 2: cone "6" needs a chart of cones`)
    write_file("cones", "{cones_csv}8,1301,\n")
    expect run_command("{files} --cones cones")
      == refused("cones: line 5: it's above the maturity table")
  })
}

test "the shelves reach the pieces and the report, or are refused" with scenarios {
  with_tool(() => {
    write_file("pieces", "name,min_heat,max_heat,max_temperature,shelf\nmug,20,30,1210,top\n")
    ran = run_command("{files} --shelves shelves")
    expect ran.exit_code == 1 and ran.stdout.contains("\nShelf top: peak 1211°, ")
    expect ran.stdout.ends_with("1211° is over its limit of 1210°\n")
    expect run_command(files) == refused(`pieces: line 2: the shelf "top" wasn't supplied`)
    write_file("shelves", "{shelves_csv}low,0,\n")
    expect run_command("{files} --shelves shelves")
      == refused("shelves: line 4: that shelf is already listed")
  })
}

test "a witness that doesn't fit changes the exit code" with scenarios {
  with_tool(() => {
    write_file("pieces", "name,cone,shelf\nmug,6,mid\n")
    write_file("shelves", "{shelves_csv}mid,0,6\n")
    expect run_command("{files} --cones cones --shelves shelves").exit_code == 0
    write_file("shelves", "{shelves_csv}mid,0,5\n")
    ran = run_command("{files} --cones cones --shelves shelves")
    expect ran.exit_code == 1 and ran.stdout.contains("\n  witness 5 doesn't fit; ")
  })
}

test "either limit on readings reaches the log, alone or with the other" with scenarios {
  with_tool(() => {
    expect run_command("{files} --min-reading 0 --max-reading 1196") == run_command(files)

    write_file("log", log_csv.replace("0:40,1196", "0:40,2047"))
    expect run_command("{files} --min-reading -10").stdout.contains("mug: overfired")
    expect run_command("{files} --max-reading 1400").stdout.contains("\nFalse readings: 1\n")
    write_file("log", log_csv.replace("0:40,1196", "0:40,-999"))
    expect run_command("{files} --max-reading 1400").exit_code == 2
    expect run_command("{files} --min-reading -10").stdout.contains("\nFalse readings: 1\n")
  })
}

test "bad limits on readings are refused" with scenarios {
  with_tool(() => {
    crossed = run_command("{files} --min-reading 1400 --max-reading 1")
    expect crossed.exit_code == 2
      and crossed.stderr.contains("--min-reading is above --max-reading")
    for option in ["--min-reading", "--max-reading"] {
      for limit in ["hot", "5001", "-461"] {
        ran = run_command("{files} {option} {limit}")
        expect ran.exit_code == 2 and ran.stderr.contains(option)
      }
    }

    expect run_command("{files} --max-reading 20")
      == refused("log: a log needs at least two good readings")
  })
}

// The program of `full_firing`, and a piece that it puts in range.
const glaze_csv = "name,ramp,target,hold\nclimb,180,1100,\ntop,60,1220,0:15\n"
const mug_csv = "name,min_heat,max_heat\nmug,45,100\n"

// The texts are in the order of `files`.
fn write_files(texts: List<Text>) {
  for at, name in files.split(' ').list() { write_file(name, texts[at]) }
}

fn fahrenheit(celsius: Degrees) -> Degrees { (celsius * 9).div(5, :half_even) + 32 }

test "a firing may be in Fahrenheit, with timestamps that run past midnight" with scenarios {
  rows = full_firing().log.readings.map(reading => {
    minute = 20 * 60 + reading.time / 60
    (day, hour) = (8 + minute / 1440, minute / 60 % 24)
    stamp = "2027-01-0{day} {hour.zero_pad(2)}:{(minute % 60).zero_pad(2)}"
    "{stamp},{fahrenheit(reading.temperature)}\n"
  })

  rates = example_maturity.lines()[1..].map(row => {
    (cell, some(rate)) = row.cut(',') else panic("a row has two cells")
    "{fahrenheit(read_temperature(cell) else panic("it's a temperature"))},{rate}\n"
  })

  with_tool(() => {
    write_files([
      "name,ramp,target,hold\nclimb,324,2012,\ntop,108,2228,0:15\n",
      "time,temperature\n{rows.join("")}",
      "temperature,rate\n{rates.join("")}",
      mug_csv,
    ])
    ran = run_command("{files} --tolerance 9 --near-peak 180 --max-overshoot 54 --cooling 180")
    expect ran.stdout.contains("\ntop hold     8:00  0:15  ")
    expect ran.stdout.ends_with("\nPeak 2228°, recorded heat 71.48\n\nmug: in range\n")
  })
}

test "files with a byte order mark and CRLF line endings get the same report" with scenarios {
  plain: List<Text> = [glaze_csv, log_csv_of(full_firing()), example_maturity, mug_csv]
  with_tool(() => {
    write_files(plain)
    expected = run_command(files)
    expect expected.exit_code == 0

    write_files(plain.map(text => "\u{feff}{text.replace("\n", "\r\n")}"))
    expect run_command(files) == expected
  })
}

const example_cones: Str = embed "../example/cones.csv"

test "a false reading, a cut-off row, cones and a witness all show in one report" with scenarios {
  log = log_csv_of(logged(full_firing(), 0, 495), [(120, "0")]) + "8:16,121"
  with_tool(() => {
    write_files([glaze_csv, log, example_maturity, "name,cone,shelf\ncup,6,low\npot,5 to 6,low\n"])
    write_file("cones", example_cones)
    write_file("shelves", "name,offset,witness\nlow,-15,6\n")
    ran = run_command("{files} --min-reading 1 --max-reading 1400 --cones cones --shelves shelves")
    expect ran.stdout.contains("""
      Peak 1220°, recorded heat 58.55, cone 6, perhaps 7
      False readings: 1
      The last row looks cut off, and was left out.
      The log ends at 1220°, so a heat of 27.15 is allowed for after that.

      Shelf low: peak 1205°, recorded heat 42.06, cone 5, perhaps 6
        witness 6 fits; offsets from -26 to 7 would fit

      cup: uncertain
      """)
    expect ran.stdout.ends_with("\npot: in range\n")
  })
}

type Input = Int where 0 <= it < 4

test "a damaged file gets a report or a refusal" (input: Input, position: u8, byte: u8?)
    with scenarios {
  text = [schedule_csv, log_csv, maturity_csv, pieces_csv][input]
  with_tool(() => {
    write_file(files.split(' ').list()[input], damaged(text, position, byte))
    expect_report_or_refusal(run_command(files))
  })
}

type ConeInput = Int where 0 <= it < 3

test "damage to the cones or the shelves gets a report or a refusal" (
  input: ConeInput,
  position: u8,
  byte: u8?,
) with scenarios {
  texts: List<Text> = [cones_csv, "{shelves_csv}mid,0,6\n", "name,cone,shelf\nmug,5 to 6,mid\n"]
  with_tool(() => {
    for at, name in ["cones", "shelves", "pieces"] {
      write_file(
        name,
        if at == input { damaged(texts[at], position, byte) } else { copy texts[at].bytes },
      )
    }

    expect_report_or_refusal(run_command("{files} --cones cones --shelves shelves"))
  })
}

// Replaces one byte, or with none cuts the text off there.
fn damaged(text: Str, position: u8, byte: u8?) -> List<u8> {
  var bytes = copy text.bytes
  at = Int(position) % bytes.size
  if byte is some(new) { bytes[at] = new } else { bytes.truncate(at) }
  bytes
}

fn expect_report_or_refusal(ran: CommandResult) {
  expect ran.exit_code <= 2
  expect ran.stdout.is_empty() == (ran.exit_code == 2)
  expect ran.stderr.is_empty() == (ran.exit_code != 2)
}
