// A share of a company's votes that the office has chosen as a boundary, such as "more than 50%".

// Shares times votes per share can exceed an Int.
pub type Votes = i128

// A percentage has up to four decimal places, so it's a number of millionths.
const millionths = 1_000_000
type Percent = Decimal(4)
type Term = Int where 0 <= it <= millionths

// One that every company meets ("at least 0%") or that none can ("more than 100%") can't be made.
pub data Threshold { numerator: Term, denominator: Term, is_inclusive: Bool }
  where if is_inclusive { 0 < numerator <= denominator } else { numerator < denominator }

// Reads "more than" or "at least", and then a percentage such as 33.5% or a fraction such as 2/3.
pub fn Threshold.parse(text: Str) -> Threshold? {
  inclusive_share = text.strip_prefix("at least ")
  share = try (inclusive_share else text.strip_prefix("more than "))
  (numerator, denominator) = try parse_fraction(share.trim())
  is_inclusive = inclusive_share is not none
  is_useful = if is_inclusive { 0 < numerator <= denominator } else { numerator < denominator }
  if is_useful { Threshold { numerator, denominator, is_inclusive } } else { none }
}

fn parse_fraction(text: Str) -> (Term, Term)? {
  if text.strip_suffix("%") is some(number) {
    percent = try Percent.read(number)
    return (try Term.of(percent.units), millionths)
  }

  (above, below) = text.cut('/')
  (try Term.of(try above.parse_digits(10)), try Term.of(try (try below).parse_digits(10)))
}

// What it means to meet a threshold, in exact arithmetic.
pub spec fn reaches(threshold: Threshold, votes: Int, total: Int) -> Bool {
  held = votes * threshold.denominator
  boundary = total * threshold.numerator
  total > 0 and (held > boundary or (threshold.is_inclusive and held == boundary))
}

pub fn Threshold.is_met(self, votes: Votes, total: Votes) -> Bool {
  claim result == reaches(self, votes, total)

  // Holding nothing is never enough, and holding every vote always is.
  claim if votes <= 0 { not result }
  claim if votes >= total > 0 { result }

  if total <= 0 { return false }
  held = votes * @denominator
  boundary = total * @numerator
  if @is_inclusive { held >= boundary } else { held > boundary }
}

pub fn Threshold.is_stricter_than(self, other: Threshold) -> Bool {
  own = @numerator * other.denominator
  others = other.numerator * @denominator
  own > others or (own == others and other.is_inclusive and not @is_inclusive)
}

// Votes that meet one threshold also meet any that isn't stricter. This checks `is_stricter_than`,
// which the scale's code and its claims share.
pub proof fn easier_is_met(met: Threshold, easier: Threshold, votes: Int, total: Int) {
  require not easier.is_stricter_than(met) and reaches(met, votes, total)
  claim reaches(easier, votes, total)
}

// Strictness is an order that a sort can use.
pub proof fn strictness_is_an_order(a: Threshold, b: Threshold, c: Threshold) {
  claim not (a.is_stricter_than(b) and b.is_stricter_than(a))
  claim if a.is_stricter_than(c) { a.is_stricter_than(b) or b.is_stricter_than(c) }
}
