import random

fn period_complaints(text: Str) -> List<Text> {
  Sheet.statuses.each_row(text, row => { _ = row.period() })
}

test "rows are read as a spreadsheet saves them, and numbered as it shows them" {
  text =
    "\u{feff}Name , Note,Company,dissolved\r\n\"Two\nlines, Ltd\",x, A ,\r\n\r\n,,,\r\nB Co,,B,\r\n"
  var seen = List<Text>()
  complaints = Sheet.companies.each_row(text, row => {
    seen.push("{row.number} {row.text("company")} {row.text("name")}")
  })

  expect complaints.is_empty()
  expect seen == ["2 A Two\nlines, Ltd", "5 B B Co"]
}

test "every bad row is named" {
  text = "company,status,from,to\nA,x,2026-02-30,\nA,x,,\nA,x,2026-01-02,2026-01-02\nA,x,2026-01-02,2026-01-01"
  expect period_complaints(text) == [
    `statuses.csv row 2: from is "2026-02-30", but must be a date such as 2026-03-31`,
    `statuses.csv row 3: from is blank`,
    `statuses.csv row 5: to is "2026-01-01", but must be on or after 2026-01-02`,
  ]
}

test "a missing column or a broken file is refused" {
  expect period_complaints("company,status,from,until\n")
    == [`statuses.csv: there is no column called "to"`]
  expect period_complaints("").size == 4
  expect period_complaints("company,status,from,to\n\"A,x,2026-01-01,\n")
    == ["statuses.csv line 2: a quote isn't closed"]
}

test "a column that's given twice is refused, even if it's spelled another way" {
  heading = each("to", "To", " to ")
  complaints = period_complaints("company,status,from,to,{heading}\nA,x,2026-01-01,,2026-01-02")
  expect complaints.size == 1 and complaints[0].starts_with("statuses.csv line 1: ")
}

test "a heading's faults come in order, and a repeated column or a ditto mark hides later ones" {
  misspelled = `holdings.csv: the heading "Voted By" must be spelled "voted_by"`
  no_holder = `holdings.csv: there is no column called "holder"`
  no_end = `holdings.csv: there is no column called "to"`
  repeated = "holdings.csv line 1: two columns have the same name"
  expect heading_complaints("") == [misspelled, no_holder, no_end]
  expect heading_complaints(",shares") == [misspelled, no_holder, repeated]
  expect heading_complaints(",voted_by,voted_by") == [misspelled, no_holder, no_end, repeated]
  expect heading_complaints(",shares,\"\n\"") == [ditto_in(:holdings, 1)]
}

// The row is too short, so it would bring a complaint of its own if it were read.
fn heading_complaints(more: Str) -> List<Text> {
  Sheet.holdings.each_row("company,class,shares,from,Voted By{more}\nA", _ => {})
}

test "a number is whole, unsigned and in range" {
  cell = each("1.5", "-1", "+1", "1e3", "\"1,000\"", "1001", "99999999999999999999", "")
  complaints = Sheet.companies.each_row("company,name,dissolved\nA,{cell},\nB,1000,\nC,0,", row => {
    _ = row.whole_number("name", 1000)
  })

  expect complaints.size == 1 and complaints[0].starts_with("companies.csv row 2: name is ")
}

test "a row with nothing but spaces or commas is blank, however many cells it has" {
  blank = each(" ", "\t", ",", ",,,,,,")
  expect period_complaints("company,status,from,to\nA,x,2026-01-01,\n{blank}\n").is_empty()
  expect period_complaints("{blank}\ncompany,status,from,to\nA,x,2026-01-01,\n").is_empty()
}

test "columns that aren't read may share a heading" {
  heading = each("note,note", "note,Note", " , ")
  expect period_complaints("company,status,from,to,{heading}\nA,x,2026-01-01,,a,b").is_empty()
}

fn padded(edit rng: random.Rng, cell: Str) -> Text {
  spaces: List<Text> = ["", "", " ", "\t", "\u{a0}"]
  "{spaces[rng.below(spaces.size)]}{cell}{spaces[rng.below(spaces.size)]}"
}

fn add_blank_rows(edit rng: random.Rng, edit lines: List<Text>) {
  while rng.below(3) == 0 {
    var cells = List<Text>()
    for _ in 0..=rng.below(9) { cells.push(padded(edit rng, "")) }
    lines.push(cells.join(","))
  }
}

test "what a file may have besides its rows changes nothing but their numbers" (seed: u64) {
  sheet = each(Sheet.all)
  var rng = random.new(seed)
  var columns: List<Text> = sheet.columns.words().map(column => "{column}")
  for _ in 0..rng.below(4) { columns.push("{["", "note", "Note"][rng.below(3)]}") }
  rng.shuffle(edit columns)

  var lines = List<Text>(), expected = List<Text>()
  for record in 0..=3 {
    add_blank_rows(edit rng, edit lines)
    var cells = List<Text>()
    for column in columns {
      cells.push(padded(edit rng, if record == 0 { column } else { "{column}{record}" }))
    }

    lines.push(cells.join(","))
    if record == 0 { continue }
    for column in sheet.columns.words() { expected.push("row {lines.size}: {column}{record}") }
  }

  add_blank_rows(edit rng, edit lines)
  text = "{each("", "\u{feff}")}{lines.join(each("\n", "\r\n"))}"
  var seen = List<Text>()
  complaints = sheet.each_row(text, row => {
    for column in sheet.columns.words() { seen.push("row {row.number}: {row.cell(column)}") }
  })

  expect complaints == []
  expect seen == expected
}

// Returns the lines of a file as the office might type it, with ditto marks in any of its cells.
fn typed_with_dittos(edit rng: random.Rng, sheet: Sheet, records: Int) -> List<Text> {
  var columns: List<Text> = sheet.columns.words().map(column => "{column}")
  for _ in 0..rng.below(3) { columns.push("note") }
  rng.shuffle(edit columns)

  entries: List<Text> = ["x", "x", "x", "x", "", "", `"x, y"`, "\"x,\ny\""]
  var rows: List<List<Text>> = [columns]
  for _ in 0..records {
    rows.push(columns.map(_ => entries[rng.below(entries.size)]))
  }

  // Marks mostly run down a column, where the rows that they join have the right width.
  usual_column = rng.below(columns.size)
  for _ in 0..rng.below(6) {
    column = if rng.below(6) > 0 { usual_column } else { rng.below(columns.size) }
    at = rng.below(rows.size)
    rows[at][column] = if rng.below(6) > 0 { `"` } else { padded(edit rng, `"`) }
  }

  // A row with nothing but marks may read as a blank one, so each record says something of its own.
  for edit cells in rows[1..] {
    if not cells.has("x") { cells[rng.below(columns.size)] = "x" }
  }

  rows.map(cells => cells.join(","))
}

test "wherever ditto marks are typed, every row is read or the file is refused" (seed: u64) {
  sheet = each(Sheet.all)
  line_ending = each("\n", "\r\n")
  var rng = random.new(seed)
  for records in 1..=5 {
    text = typed_with_dittos(edit rng, sheet, records).join(line_ending)
    var seen = 0
    complaints = sheet.each_row(text, _ => { seen += 1 })
    expect seen == records or not complaints.is_empty()
  }
}

fn ditto_in(sheet: Sheet, row: Int) -> Text {
  "{sheet.name}.csv row {row}: a lone quote may be a ditto mark, which joins this row to the next"
}

test "a cell of several lines can't begin with a line break or a comma, in any row or column" {
  sheet = each(Sheet.all)
  cell = each("\n", "\r\nx", "\rx", "  \nx", ",\n", ",x\ry", " \t\u{a0},x\ny")
  heading: List<Text> = sheet.columns.words().map(column => "{column}") + ["note"]
  for row in 0..2 {
    for column in 0..heading.size {
      var rows: List<List<Text>> = [heading, heading]
      rows[row][column] = "\"{cell}\""
      text = "\n{rows.map(cells => cells.join(",")).join("\n")}"
      expect sheet.each_row(text, _ => {}) == [ditto_in(sheet, row + 2)]
    }
  }
}

test "any other cell may have line breaks and commas" {
  cell = each("x\ny", "x,\r\n,y", " x\n", "é\n", "\"\"\n", ",", " , x", ",\u{2028}", " ", "")
  text = "company,status,from,to,\"{cell}\"\nA,x,2026-01-01,,\"{cell}\""
  expect period_complaints(text) == []
}

test "a blank row is skipped even if it has a line break in a cell" {
  blank = each("\"\n\"", ",\" \r\n \",,")
  expect period_complaints("{blank}\ncompany,status,from,to\n{blank}\nA,x,2026-01-01,") == []
}

test "ditto marks are named even if they leave a row the wrong width, and so are later faults" {
  text =
    "company,status,from,to\nA,x,\",\nB,\",2026-01-01,\nC,x,,\nD,x,2026-01-01,\"\nE,x,\",\nF,\""
  expect period_complaints(text) == [
    ditto_in(:statuses, 2),
    "statuses.csv row 3: from is blank",
    ditto_in(:statuses, 4),
    "statuses.csv line 7: a quote isn't closed",
  ]
}

// Returns a column's letters in any case, with any spaces, hyphens and underscores among them.
fn respelled(edit rng: random.Rng, column: Str) -> Text {
  gaps: List<Text> = ["", "_", "-", " ", "\t", "\n", "\u{a0}", "\u{3000}", "\u{2011}", " - ", "__"]
  var heading = ""
  for letter in column.chars {
    if letter != '_' {
      heading.add(if rng.below(4) == 0 { "{letter}".upper_ascii() } else { "{letter}" })
    }

    if letter == '_' or rng.below(12) == 0 { heading.add(gaps[rng.below(gaps.size)]) }
  }

  "{["", "", "", " ", "_", "-"][rng.below(6)]}{heading}"
}

test "however a heading's words are joined, its column is read or the complaint names it" (
  seed: u64,
) {
  sheet = each(Sheet.all)
  var rng = random.new(seed)
  columns: List<Text> = "{sheet.columns} {sheet.optional_columns}".words().map(name => "{name}")
  for column in columns {
    var headings = columns.filter(other => other != column) + ["\"{respelled(edit rng, column)}\""]
    rng.shuffle(edit headings)
    var is_read = false
    text = "{headings.join(",")}\n{headings.map(_ => "x").join(",")}"
    complaints = sheet.each_row(text, row => { is_read = row.is_filled(column) })
    expect is_read or complaints.any(complaint => {
      complaint.starts_with("{sheet.file_name()}: ") and complaint.ends_with("\"{column}\"")
    })
  }
}

fn holdings_complaints(headings: Str) -> List<Text> {
  Sheet.holdings.each_row("holder,company,class,shares,from,to,{headings}", _ => {})
}

test "a misspelled heading is refused even if it has no cells, or the right one is there too" {
  heading =
    each("votedby", "Voted-By", "voted__by", "_voted_by", "voted\u{2010}by", "voted\u{ad}by")
  expect holdings_complaints(each("{heading}", "voted_by, {heading} ", "{heading},voted_by"))
    == ["holdings.csv: the heading \"{heading}\" must be spelled \"voted_by\""]
}

test "any other misspelling is a spare column" {
  heading = each("voter", "voted.by", "voted\u{2013}by", "voted by 2", "equity per share", "-", "")
  expect holdings_complaints(heading) == []
}
