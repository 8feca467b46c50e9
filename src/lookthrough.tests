import ./equity { Portion }

fn held(total: i128, portions: [(CompanyId, i128)]) -> Equity {
  Equity { total, portions: portions.map(((holder, equity)) => Portion { holder, equity }) }
}

// Company 0 is the parent. Returns the others' interests in their lowest terms.
fn interests(equities: [Equity]) -> Text {
  answer = solve(equities, 0)
  answer.numerators[1..]
    .map(numerator => {
      common = numerator.magnitude.gcd(answer.denominator.magnitude).to_integer()
      above = numerator.div_rem_floor(common) else panic("a denominator isn't 0")
      below = answer.denominator.div_rem_floor(common) else panic("a denominator isn't 0")
      "{above.quotient}/{below.quotient}"
    })
    .join(" ")
}

test "interests multiply down a chain and add up across it, in any order" {
  equities = [Equity {}, held(10, [(2, 5), (0, 1)]), held(3, [(3, 1)]), held(5, [(0, 1), (0, 2)])]
  expect interests(equities) == "1/5 1/5 3/5"
}

test "all the sums in a circle hold at once" {
  expect interests([Equity {}, held(100, [(0, 60), (2, 20)]), held(100, [(1, 70)])])
    == "30/43 21/43"
}

test "a circle with no outside holder is all the parent's, however little the parent holds" {
  total: i128 = 1_000_000_000_000_000_000_000_000
  expect interests([Equity {}, held(total, [(0, 1), (2, total - 1)]), held(total, [(1, total)])])
    == "1/1 1/1"
}

test "a circle that the parent's equity doesn't lead to has no interest to pass on" {
  equities = [Equity {}, held(9, [(2, 9)]), held(7, [(1, 7)]), held(4, [(2, 3), (0, 1)])]
  expect interests(equities) == "0/1 0/1 1/4"
}

test "shares held in the parent change nothing" {
  expect interests([held(10, [(1, 9)]), held(10, [(0, 6)])]) == "3/5"
}

test "the check refuses an answer that's wrong, or isn't the smallest" {
  equities = [Equity {}, held(4, [(0, 1)]), held(1, [(3, 1)]), held(1, [(2, 1)])]
  trail = Trail.follow(equities, [true, false, false, false])
  (numerators, denominator, is_right) = each(
    ([4, 1, 0, 0], 4, true),
    ([4, 2, 0, 0], 4, false),
    ([4, 1, 0, 0], 8, false),
    ([4, 1, 3, 3], 4, false),
    ([0, 0, 0, 0], 0, false),
  )

  answer = Fractions {
    numerators: numerators.map(numerator => Integer.from_int(numerator)),
    denominator: Integer.from_int(denominator),
  }

  expect answer.passes_check(equities, 0, trail) == is_right
}

test "circles that are too tangled to eliminate pass their interests on like any other" {
  // Company 1 is two thirds the parent's. It has a sixth of each company in a circle of 51, and the
  // first of those has a sixth of each in another. In both, the other members have half.
  var equities: List<Equity> = [Equity {}, held(3, [(0, 2)])]
  for (above, first) in [(1, 2), (2, 53)] {
    for id in first..first + 51 {
      var portions: List<(CompanyId, i128)> = [(above, 50)]
      for other in first..first + 51 {
        if other != id { portions.push((other, 3)) }
      }

      equities.push(held(300, portions))
    }
  }

  equities.push(held(7, [(0, 1), (53, 1)]))
  expect not matrix.is_quick(factors(equities, List.filled_by(51, at => 2 + at)))
  expect interests(equities) == "2/3 {"2/9 ".repeat(51)}{"2/27 ".repeat(51)}29/189"
}
