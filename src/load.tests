import ./samples

// Returns what's said against the example once these rows are added to one of its files.
fn complaints(sheet: Sheet, rows: Str) -> List<Text> {
  var files = samples.example()
  match sheet {
    :companies => files.companies += rows
    :thresholds => files.thresholds += rows
    :classes => files.classes += rows
    :holdings => files.holdings += rows
    :statuses => files.statuses += rows
  }

  _ = load(files) catch e { return e.complaints }
  []
}

test "each row goes to its company and class" {
  register = load(samples.example())
  foods = register.companies[5]
  expect foods.name == "Harbour Foods"
  expect foods.classes.map(class => class.issues.map(issue => issue.row)) == [[6], [7, 8]]
  expect foods.classes[1].holdings.map(holding => (holding.holder, holding.shares))
    == [(7, 5000), (0, 1000)]
  expect foods.declarations.map(declaration => declaration.status) == [1]
  expect register.scale.control.name == "subsidiary"
}

test "a name that isn't listed is refused, so that a slip can't move votes out of the group" {
  expect complaints(
    :holdings,
    "Mt,MS,ordinary,1,2020-01-01,\nMT,X,a,1,2020-01-01,\nMT,MS,founder,1,2020-01-01,",
  )
    == [
      `holdings.csv row 15: holder is "Mt", but must be listed in companies.csv`,
      `holdings.csv row 16: company is "X", but must be listed in companies.csv`,
      `holdings.csv row 17: class is "founder", but must be listed for MS in classes.csv`,
    ]
  expect complaints(:statuses, "NP,sub,2020-01-01,\nNP,none,2020-01-01,")
    == [`statuses.csv row 8: status is "sub", but must be "none" or listed in thresholds.csv`]
}

test "two rows can't say different things about the same day" {
  expect complaints(:companies, "MS,Another,") == [`companies.csv row 10: "MS" is already in row 3`]
  expect complaints(:classes, "OF,ordinary,1,20,2023-06-30,")
    == ["classes.csv row 10: row 9 also gives this class's total on 2023-06-30"]
  expect complaints(:statuses, "KM,subsidiary,2022-04-01,")
    == ["statuses.csv row 8: row 3 also gives this company's status from 2022-04-01 onward"]
  expect complaints(:statuses, "OF,none,2023-07-01,").is_empty()
}

test "thresholds have to make sense, alone and together" {
  expect complaints(
    :thresholds,
    "none,at least 1%,no\nassociate,at least 2%,no\nx,at least 3%,maybe",
  )
    == [
      `thresholds.csv row 5: "none" is kept for a company with no status`,
      `thresholds.csv row 6: "associate" is already in row 4`,
      `thresholds.csv row 7: control is "maybe", but must be yes or no`,
    ]
  expect complaints(:thresholds, "x,50,no")[0].starts_with(`thresholds.csv row 5: votes is "50"`)
  expect complaints(:thresholds, "x,At least 1/5,No")
    == ["thresholds.csv row 5: the threshold is the same as in row 4"]
  expect complaints(:thresholds, "x,at least 75%,no")
    == ["thresholds.csv row 5: this doesn't mean control, but the lower threshold in row 3 does"]
  expect load(Files { ..samples.example(), thresholds: "status,votes,control" }) fails Refused {
    complaints: [`thresholds.csv: no status has "yes" under control`],
  }
}
