// Reads the register's CSV files a row at a time, and collects what's wrong with them.
import csv
import time
import unicode
import ./period { Day, Period, end_of_time }

// Each of `columns` is required, even one whose cells may be blank. Otherwise a misspelled heading
// would quietly leave every holding open, or every company alive.
pub table Sheet | columns: Str                                   | optional_columns: Str {
  companies     | "company name dissolved"                       | ""
  thresholds    | "status votes control"                         | ""
  classes       | "company class votes_per_share issued from to" | "equity_per_share"
  holdings      | "holder company class shares from to"          | "voted_by"
  statuses      | "company status from to"                       | ""
}

pub fn Sheet.file_name(self) -> Text { "{@name}.csv" }
pub fn Sheet.place(self, row: Int) -> Text { "{@file_name()} row {row}" }

pub data BadRow { message: Text }
pub type Row { pub readonly number: Int, names: [Text], cells: [Text] }

// Passes on each row that isn't blank, and returns a message for each thing that's wrong.
pub fn Sheet.each_row(self, text: Str, handle: fn(Row) fails BadRow) -> List<Text> {
  // csv.named_reader would refuse a blank row of the wrong width, and spare columns of one name.
  var reader = csv.reader(text, ','), complaints = List<Text>()
  {
    names = @read_heading(edit reader, edit complaints)
    if complaints.is_empty() { @read_rows(edit reader, names, edit complaints, handle) }
  } catch e {
    complaints.push("{@file_name()} line {e.line}: {e.kind.message()}")
  }

  complaints
}

// Returns the columns' names, which can only be trusted if it adds no complaint.
fn Sheet.read_heading(self, edit reader: csv.Reader, edit complaints: List<Text>) -> List<Text> {
  headings: List<Text> = if next_filled_row(edit reader) { reader.row } else { [] }
  if headings.any(may_follow_ditto) {
    complaints.push(@ditto_complaint(reader.row_number))
    return []
  }

  complaints.append(headings.filter_map(heading => @misspelling(unicode.trim(heading))))
  names = headings.map(heading => unicode.trim(heading).lower_ascii())
  @check_columns(names, reader.line, edit complaints)
  names
}

// Complains of each required column that's missing, but fails at the first column that's read and
// is repeated.
fn Sheet.check_columns(self, names: [Text], line: Size, edit complaints: List<Text>) {
  required = @columns.words().list()
  for column in required + @optional_columns.words().list() {
    count = names.count(name => name == column)
    if count > 1 { fail csv.ParseError { line, kind: :duplicate_column } }
    if count == 0 and required.has(column) {
      complaints.push("{@file_name()}: there is no column called \"{column}\"")
    }
  }
}

// Carries on after a bad row, but fails at one that has the wrong width or isn't valid CSV.
fn Sheet.read_rows(
  self,
  edit reader: csv.Reader,
  names: [Text],
  edit complaints: List<Text>,
  handle: fn(Row) fails BadRow,
) {
  while next_filled_row(edit reader) {
    // This comes first, since marks in different columns also give a row the wrong width.
    if reader.row.any(may_follow_ditto) {
      complaints.push(@ditto_complaint(reader.row_number))
      continue
    }

    if reader.row.size != names.size {
      fail csv.ParseError { line: reader.line, kind: :wrong_cell_count }
    }

    row = Row { number: reader.row_number, names, cells: reader.row }
    handle(row) catch e { complaints.push("{@place(row.number)}: {e.message}") }
  }
}

// Complains of a heading that's nearly an optional column's, which would otherwise pass for a spare
// one.
fn Sheet.misspelling(self, heading: Str) -> Text? {
  column =
    try @optional_columns.words().first_where(name => run_together(name) == run_together(heading))
  if heading.lower_ascii() == column { return none }
  "{@file_name()}: the heading \"{heading}\" must be spelled \"{column}\""
}

fn run_together(heading: Str) -> Text {
  var letters = ""
  for c in heading.chars {
    is_hyphen = c is '-' | '\u{ad}' | '\u{2010}' | '\u{2011}'
    if not (c.is_space() or is_hyphen or c == '_') { letters.push_char(c.lower_ascii()) }
  }

  letters
}

// Reads the next row that isn't blank, or returns false if there's none.
fn next_filled_row(edit reader: csv.Reader) -> Bool {
  while reader.next() {
    if reader.row.any(cell => not unicode.trim(cell).is_empty()) { return true }
  }

  false
}

// CSV takes a lone quote to open a cell that runs on to the next quote, even in a later row. Such a
// cell begins with what came after the mark, which is a comma or the end of the line.
fn may_follow_ditto(cell: Str) -> Bool {
  if not (cell.has('\n') or cell.has('\r')) { return false }
  (_, rest) = unicode.split_prefix_where(cell, c => c.is_space() and c is not '\n' | '\r')
  rest.get(0) is some('\n' | '\r' | ',')
}

fn Sheet.ditto_complaint(self, row: Int) -> Text {
  "{@place(row)}: a lone quote may be a ditto mark, which joins this row to the next"
}

// Returns a cell that may be blank.
pub fn Row.cell(self, column: Str) -> Str {
  at = @names.find(column) else panic("the sheet lists every column that's read")
  unicode.trim(@cells[at])
}

pub fn Row.text(self, column: Str) -> Str {
  cell = @cell(column)
  if cell.is_empty() { fail BadRow { message: "{column} is blank" } }
  cell
}

pub fn Row.invalid(self, column: Str, expected: Str) -> BadRow {
  BadRow { message: "{column} is \"{@cell(column)}\", but must be {expected}" }
}

pub fn Row.whole_number(self, column: Str, largest: Int) -> Int {
  claim if succeeds { 0 <= result <= largest }

  if @text(column).parse_digits(10) is some(number) and number <= largest { return number }
  fail @invalid(column, "a whole number in plain digits, up to {largest.with_commas()}")
}

// Whether the file has this optional column, and the cell isn't blank.
pub fn Row.is_filled(self, column: Str) -> Bool {
  @names.has(column) and not @cell(column).is_empty()
}

pub fn Row.optional_whole_number(self, column: Str, largest: Int) -> Int? {
  if not @is_filled(column) { return none }
  @whole_number(column, largest)
}

pub fn Row.day(self, column: Str) -> Day {
  date = time.Date.read(@text(column)) else fail @invalid(column, "a date such as 2026-03-31")
  date.day_number()
}

pub fn Row.optional_day(self, column: Str) -> Day? {
  claim if succeeds { (result is none) == @cell(column).is_empty() }

  if @cell(column).is_empty() { none } else { @day(column) }
}

pub fn Row.period(self) -> Period {
  // A period has the dates in its cells. Only a blank `to` leaves it open.
  claim if succeeds {
    time.Date.read(@cell("from"))?.day_number() == result.first
      and if @cell("to").is_empty() {
        result.last == end_of_time
      } else {
        time.Date.read(@cell("to"))?.day_number() == result.last
      }
  }

  first = @day("from")
  last = @optional_day("to") else end_of_time
  if last < first { fail @invalid("to", "on or after {@cell("from")}") }
  Period { first, last }
}
