// Stray quotes, in both the records and the plans.
import server/scenarios
import ./main { expect_run, expect_run_with_plans, plan_options, refusal, stay_in_march }
import ./plans { Plan }
import ./records
import ./roster { Visitor }
import ./samples { enters }

fn read_plans(text: Str) -> List<Plan> { plans.parse(text, [Visitor { name: "Bo" }]) }

test "ditto marks don't swallow a trip with no exit" {
  text = """
    visitor,date,direction,port
    Ana,2027-01-01,entry,Airport
    Ana,2027-01-30,exit,"
    Ana,2027-02-01,entry,"
    """
  expect records.parse(text) fails OpenQuote { line: 3, sign: :in_one_cell }
}

test "a heading or a note may have several lines or a comma, and mention a crossing" {
  note = each("Asked about her exit\non 2026-01-09", "2026-01-09\rexit", "2026-01-09,exit")
  port = each("", ",\"Port, gate\"")
  expect records.parse(
    "visitor,date,direction,\"Staff\nnote\"{port}\nAna,2026-01-01,entry,\"{note}\"{port}\n"
  ) == [Visitor { name: "Ana", crossings: [enters("2026-01-01")] }]
}

test "a note in the plans may have several lines or a comma, and mention dates" {
  note = each("Promised on\n2026-12-01", "2027-01-01\n2027-01-09", "2027-01-01,2027-01-09")
  expect read_plans("visitor,entry,exit,note\nBo,2027-03-01,2027-03-09,\"{note}\"\n").size == 1
}

test "a cell with a comma and a line break is refused, on the line where its row begins" {
  cell = "\"Seen twice,{each("\n", "\r", "\r\n")}by A, B and C\""
  above = "visitor,date,direction,note\nBo,,,\"two\nlines\"\n"
  (text, line) = each(
    ("{above}Ana,,,{cell}\n", 4),
    ("{above}{cell},,,\n", 4),
    ("{above}Ana,{cell}\n", 4),
    ("{above}Ana,,,{cell},,\n", 4),
    ("visitor,date,direction,{cell}\n", 1),
    ("\n\nvisitor,{cell},entry,entry\n", 3),
  )
  expect records.parse(text) fails OpenQuote { line, sign: :in_one_cell }
}

test "a note in the plans with a comma and a line break is refused" {
  note = "\"Was 2027-01-01 to 2027-01-09,{each("\n", "\r", "\r\n")}then moved\""
  (text, line) = each(
    ("visitor,entry,exit,note\nBo,2027-03-01,2027-03-09,{note}\n", 2),
    ("visitor,entry,exit,{note}\n", 1),
  )
  expect read_plans(text) fails OpenQuote { line, sign: :in_one_cell }
}

test "a header and rows that may all be joined lines are refused, but not if one can't be" {
  joined = """
    visitor,date,direction,"note
    Emi Sato",,,
    Ana,2026-10-01,entry,"
    Ana",2026-12-20,entry,

    """
  expect records.parse(joined) fails OpenQuote { line: 1, sign: :in_every_row }
  expect records.parse("{joined}Bo,,,,,,\n").size == 2
  expect records.parse("visitor,date,\"Staff\nnote\",direction,port\nBo,,\"two\nlines\",,\n").size
    == 1
}

test "lines of four cells can be joined into a row of seven or ten, but of no width between" {
  expect [5, 6, 7, 8, 9, 10].filter(width => can_join_into(width, 4)) == [7, 10]
}

table LineEnding | text: Str {
  lf             | "\n"
  cr_lf          | "\r\n"
  cr             | "\r"
  blank_line     | "\r\n\n"
}

// A line may have a quote before one of its cells, and one after one.
data Slips { opens: Size? = none, closes: Size? = none, ending: LineEnding = :lf }

// Moves the first `turn` columns to the end, and then makes each line's slips.
fn file_of(lines: [Text], turn: Size, slips: [Slips]) -> Text {
  var text = ""
  for at, line in lines {
    parts = line.split(',').map(cell => "{cell}")
    var cells = parts[turn..] + parts[..turn]
    if slips[at].opens is some(column) { cells[column].insert(0, "\"") }
    if slips[at].closes is some(column) { cells[column].add("\"") }
    text.add("{cells.join(",")}{slips[at].ending.text}")
  }

  text
}

// The files that these cases are for have four columns.
type Column = Int where 0 <= it <= 3
data DrawnSlips { opens: Column?, closes: Column?, ending: LineEnding }

// Every way for a quote in one line to be closed in a later one, by any line ending.
fn pairs_of_quotes(line_count: Size) -> List<List<Slips>> {
  var found = List<List<Slips>>()
  for first in 0..line_count {
    for last in first + 1..line_count {
      for place in 0..16 {
        for ending in LineEnding.all {
          var slips = List.filled(line_count, Slips {})
          for at in first..last { slips[at].ending = ending }
          slips[first].opens = place / 4
          slips[last].closes = place % 4
          found.push(slips)
        }
      }
    }
  }

  found
}

// One pair in a file of any size, or two that join their lines alike, so that the widths agree.
fn every_pair() -> List<List<Slips>> {
  [2, 3, 4].flat_map(count => pairs_of_quotes(count))
    + pairs_of_quotes(2).map(slips => slips + slips)
}

// Most files with many slips are refused, so this makes every choice of them, in the first two
// lines or more.
fn parts_of(slips: [DrawnSlips]) -> List<List<Slips>> {
  var found = List<List<Slips>>(), so_far: List<List<Slips>> = [[]]
  for at, drawn in slips {
    line = Slips { opens: drawn.opens, closes: drawn.closes, ending: drawn.ending }
    choices = [Slips {}, Slips { ..line, opens: none }, Slips { ..line, closes: none }, line]
    so_far = so_far.flat_map(above => choices.map(choice => above + [choice]))
    if at > 0 { found.extend(so_far) }
  }

  found
}

type FileKind = records | plans

// For the records this counts visitors, so a test that relies on it gives each one a single row.
fn count_rows(kind: FileKind, text: Str) -> Size {
  match kind {
    :records => records.parse(text).size
    :plans => read_plans(text).size
  }
}

fn wide_lines(kind: FileKind) -> List<Text> {
  match kind {
    :records => [
      "visitor,date,direction,port,note",
      "Ana,2026-01-01,entry,Air,",
      "Ana, 2026-01-09 , EXIT ,,late",
      "Bo,2026-02-01,Entry,Sea,",
    ]
    :plans => [
      "visitor,entry,exit,port,note",
      "Bo,2027-01-01,2027-01-02,Air,",
      "Bo, 2027-02-01 , 2027-02-02 ,,late",
      "Bo,2027-03-01,2027-03-01,Sea,",
    ]
  }
}

test "wherever a quote is left open, it never takes in a later record or trip" {
  (kind, ending) = (each(FileKind.all), each(LineEnding.lf, :cr_lf))
  var slips = List.filled(4, Slips { ending })
  opening_line = each(0..3)
  closing_line = each(opening_line + 1..4)
  slips[opening_line].opens = each(0..5)
  slips[closing_line].closes = each(0..5)

  text = file_of(wide_lines(kind), each(0..5), slips).trim_suffix(ending.text)
  expect count_rows(kind, text) fails _
}

// Returns a file that's accepted with a row missing, if there is one.
fn swallowing_file(kind: FileKind, lines: [Text], turn: Column, cases: [List<Slips>]) -> Text? {
  for slips in cases {
    text = file_of(lines[..slips.size], turn, slips)
    count = count_rows(kind, text) catch _ { continue }
    if count != slips.size - 1 { return text }
  }

  none
}

fn record_lines(has_crossings: [Bool]) -> List<Text> {
  var lines: List<Text> = ["visitor,date,direction,note"]
  for at, has_crossing in has_crossings {
    lines.push(if has_crossing { "V{at},2026-01-01,entry," } else { "V{at},,," })
  }

  lines
}

const plan_lines: List<Text> = [
  "visitor,entry,exit,note",
  "Bo,2027-01-01,2027-01-09,",
  "Bo,2027-02-01,2027-02-09,",
  "Bo,2027-03-01,2027-03-09,",
]

test "no pair of stray quotes swallows a row of records that are accepted" {
  lines = record_lines([each(true, false), each(true, false), each(true, false)])
  expect swallowing_file(:records, lines, each(0..4), every_pair()) == none
}

test "no pair of stray quotes swallows a row of plans that are accepted" {
  expect swallowing_file(:plans, plan_lines, each(0..4), every_pair()) == none
}

test "no mix of quotes and line endings swallows a row of a file that's accepted" (
  has_crossings: [Bool; 3],
  turn: Column,
  slips: [DrawnSlips; 4],
) {
  expect swallowing_file(:records, record_lines(has_crossings), turn, parts_of(slips)) == none
  expect swallowing_file(:plans, plan_lines, turn, parts_of(slips)) == none
}

const open_quote = "a quote may be left open, since a cell has both a comma and a line break"

test "stray quotes don't give one visitor's record to another" with scenarios {
  recorded = """
    visitor,country,date,direction
    Ana Ruiz,Peru,2026-10-01,entry
    Ana Ruiz,Peru,2026-10-10,exit
    Emi Sato,",,
    Ana Ruiz,",2026-12-20,entry

    """
  expect_run(recorded, stay_in_march, refusal(1, "line 4: {open_quote}"))
}

test "stray quotes don't swallow a record after a lone CR" with scenarios {
  recorded = "visitor,date,direction,note\nAna,2026-10-01,entry,\n"
    + "Ana,2026-10-10,exit,\"\rAna,2026-12-20,entry,\"\n"
  expect_run(recorded, stay_in_march, refusal(1, "line 3: {open_quote}"))
}

test "stray quotes don't swallow a planned trip after a lone CR" with scenarios {
  planned = "visitor,entry,exit,note\nAna,2027-03-01,2027-03-10,\"\r"
    + "Ana,2027-04-01,2027-05-30,\"\nAna,2027-06-01,2027-07-30,\n"
  expected = refusal(1, "plans.csv: line 2: {open_quote}")
  expect_run_with_plans("visitor,date,direction\nAna,,\n", planned, plan_options, expected)
}

test "a stray quote in the header doesn't swallow the only planned trip" with scenarios {
  planned = "visitor,entry,exit,\"note\nAna\",2027-03-01,2027-03-30,\n"
  message = "a quote may be left open, since a column has a line break in every row"
  expected = refusal(1, "plans.csv: line 1: {message}")
  expect_run_with_plans("visitor,date,direction\nAna,,\n", planned, plan_options, expected)
}
