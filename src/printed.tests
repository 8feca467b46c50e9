// Reads back the text of a report on one of the model's registers, as the office would.
import ./model { Days, last_day }

// The model's dates are all in January 1970.
fn day_of(date: Str) -> Int? { (try (try date.strip_prefix("1970-01-")).to_int()) - 1 }

// Returns a line without the days that it ends with, and those days.
pub fn cut_days(line: Str) -> (Text, Days)? {
  (size, first, last) = match line.words().list().last_items(4) {
    ["from", start, "to", end] => (" from {start} to {end}".size, day_of(start), day_of(end))
    [_, "from", start, "onward"] => (" from {start} onward".size, day_of(start), some(last_day))
    [_, _, "on", date] => (" on {date}".size, day_of(date), day_of(date))
    else => return none
  }

  days = Days { first: try first, last: try last }
  ("{line[..line.size - size].trim_suffix(",")}", days)
}

// page.stet has its own tests of the percentage that a count ends with.
fn without_percentage(line: Str) -> Str {
  is_count = line.ends_with("%)") or line.ends_with("(none are outstanding)")
  if is_count and line.contains(" vote") { line.cut_last('(').0.trim_end() } else { line }
}

// Returns what a section says about one day. A paragraph is a line, with the rows indented below
// it.
fn paragraphs_on(section: Str, day: Int) -> List<Text> {
  var paragraphs = List<Text>(), applies = true
  for at, line in section.lines() {
    if cut_days(line) is some((text, days)) {
      applies = days.has(day)
      if at == 0 and not applies { return [] }
      if applies { paragraphs.push(without_percentage(text)) }
    } else if not line.starts_with("    ") {
      applies = true
      paragraphs.push(without_percentage(line))
    } else if applies {
      paragraphs[paragraphs.size - 1] += "\n{line}"
    }
  }

  paragraphs
}

// Returns the paragraphs of each section that's about this day. Blank lines part the sections.
pub fn sections_on(report: Str, day: Int) -> List<List<Text>> {
  report.split_text("\n\n")
    .map(section => paragraphs_on(section, day))
    .filter(paragraphs => not paragraphs.is_empty())
}
