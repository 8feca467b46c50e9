import ./samples

// Returns what's said against the example once these rows are added to one of its files.
fn complaints(sheet: Sheet, rows: Str) -> List<Text> {
  var files = samples.example()
  match sheet {
    :companies => files.companies += rows
    :thresholds => files.thresholds += rows
    :classes => files.classes += rows
    :holdings => files.holdings += rows
    :statuses => files.statuses += rows
  }

  _ = load(files) catch e { return e.complaints }
  []
}

test "each row goes to its company and class" {
  register = load(samples.example())
  foods = register.companies[5]
  expect foods.name == "Harbour Foods"
  expect foods.classes.map(class => class.issues.map(issue => issue.row)) == [[6], [7, 8]]
  expect foods.classes[1].holdings.map(holding => (holding.holder, holding.shares))
    == [(7, 5000), (0, 1000)]
  expect foods.declarations.map(declaration => declaration.status) == [1]
  expect register.scale.control.name == "subsidiary"
}

test "a name that isn't listed is refused, so that a slip can't move votes out of the group" {
  expect complaints(
    :holdings,
    "Mt,MS,ordinary,1,2020-01-01,\nMT,X,a,1,2020-01-01,\nMT,MS,founder,1,2020-01-01,",
  )
    == [
      `holdings.csv row 15: holder is "Mt", but must be listed in companies.csv`,
      `holdings.csv row 16: company is "X", but must be listed in companies.csv`,
      `holdings.csv row 17: class is "founder", but must be listed for MS in classes.csv`,
    ]
  expect complaints(:statuses, "NP,sub,2020-01-01,\nNP,none,2020-01-01,")
    == [`statuses.csv row 8: status is "sub", but must be "none" or listed in thresholds.csv`]
}

test "two rows can't say different things about the same day" {
  expect complaints(:companies, "MS,Another,") == [`companies.csv row 10: "MS" is already in row 3`]
  expect complaints(:classes, "OF,ordinary,1,20,2023-06-30,")
    == ["classes.csv row 10: row 9 also gives this class's total on 2023-06-30"]
  expect complaints(:statuses, "KM,subsidiary,2022-04-01,")
    == ["statuses.csv row 8: row 3 also gives this company's status from 2022-04-01 onward"]
  expect complaints(:statuses, "OF,none,2023-07-01,").is_empty()
}

test "a row is compared with every earlier one, and not just the latest" {
  expect complaints(:classes, "HF,preferred,0,1,2021-01-01,2021-01-01")
    == ["classes.csv row 10: row 7 also gives this class's total on 2021-01-01"]
  expect complaints(:statuses, "OF,none,2023-07-01,\nOF,none,2021-01-01,2021-01-01")
    == ["statuses.csv row 9: row 7 also gives this company's status on 2021-01-01"]
}

test "a class or a status must match in case too" {
  expect complaints(:holdings, "NP,MS,Ordinary,1,2020-01-01,")
    == [`holdings.csv row 15: class is "Ordinary", but must be listed for MS in classes.csv`]
  status = each("Associate", "None")
  expect complaints(:statuses, "NP,{status},2020-01-01,") == [
    "statuses.csv row 8: status is \"{status}\", but must be \"none\" or listed in thresholds.csv",
  ]
}

test "thresholds have to make sense, alone and together" {
  expect complaints(
    :thresholds,
    "none,at least 1%,no\nassociate,at least 2%,no\nx,at least 3%,maybe",
  )
    == [
      `thresholds.csv row 5: "none" is kept for a company with no status`,
      `thresholds.csv row 6: "associate" is already in row 4`,
      `thresholds.csv row 7: control is "maybe", but must be yes or no`,
    ]
  expect complaints(:thresholds, "x,50,no")[0].starts_with(`thresholds.csv row 5: votes is "50"`)
  expect complaints(:thresholds, "x,At least 1/5,No")
    == ["thresholds.csv row 5: the threshold is the same as in row 4"]
  expect complaints(:thresholds, "x,at least 75%,no")
    == ["thresholds.csv row 5: this doesn't mean control, but the lower threshold in row 3 does"]
  expect load(Files { ..samples.example(), thresholds: "status,votes,control" }) fails Refused {
    complaints: [`thresholds.csv: no status has "yes" under control`],
  }
}

// Returns a row that could be added to the example.
table sound_row(sheet: Sheet) -> Str {
  :companies  => "X,Extra,2030-01-01"
  :thresholds => "investment,at least 5%,no"
  :classes    => "NP,ordinary,1,100,2020-01-01,2030-01-01"
  :holdings   => "NP,MS,ordinary,1,2020-01-01,2030-01-01"
  :statuses   => "NP,associate,2020-01-01,2030-01-01"
}

// Returns cells that can't be understood in this column.
fn bad_cells(sheet: Sheet, column: Str) -> List<Text> {
  not_dates: List<Text> = ["n/a", "open", "-", "2030", "2030-02-30", "31/12/2030", "2030-01-01x"]
  match (sheet, column) {
    (:companies, "name") => []
    (:companies, "company") | (:thresholds, "status") | (:classes, "class") => [""]
    (_, "to") | (_, "dissolved") => not_dates
    (_, "from") => not_dates + [""]
    (_, "shares") | (_, "issued") => ["", "n/a", "-1", "1.5", "1 000", "1000000000000001"]
    (_, "votes_per_share") => ["", "n/a", "-1", "0.1", "1000000001"]
    else => ["", "n/a"]
  }
}

test "a cell that can't be understood refuses the register, whichever column it's in" {
  sheet = each(Sheet.all)
  expect complaints(sheet, sound_row(sheet)).is_empty()
  for at, column in sheet.columns.words().list() {
    for cell in bad_cells(sheet, column) {
      var cells: List<Text> = sound_row(sheet).split(',').map(sound => "{sound}")
      cells[at] = cell
      said = complaints(sheet, cells.join(","))
      expect said.size == 1
      expect said[0].starts_with("{sheet.file_name()} row ") and said[0].contains(": {column} is ")
    }
  }
}

test "a row with a cell too many or too few refuses the register" {
  sheet = each(Sheet.all)
  row = each("{sound_row(sheet)},1", "{sound_row(sheet).cut_last(',').0}")
  said = complaints(sheet, row)
  expect said.size == 1 and said[0].starts_with("{sheet.file_name()} line ")
}

test "the largest numbers are accepted" {
  expect complaints(:classes, "NP,ordinary,1000000000,1000000000000000,2020-01-01,").is_empty()
  expect complaints(:holdings, "NP,MS,ordinary,1000000000000000,2020-01-01,").is_empty()
}

// Loads a register whose one class has these extra headings and cells.
fn equity_per_share(headings: Str, cells: Str) -> Int {
  register = load(Files {
    ..samples.example(),
    classes: "company,class,votes_per_share,issued,from,to,{headings}\nMT,a,7,9,2020-01-01,,{cells}",
    holdings: "holder,company,class,shares,from,to",
  })

  register.companies[0].classes[0].issues[0].equity_per_share
}

test "a share's equity is 1 unless its row gives another" {
  expect equity_per_share("note", "5") == 1
  expect equity_per_share("equity_per_share", each("", " ")) == 1
  expect equity_per_share("equity_per_share", "0") == 0
  expect equity_per_share(" Equity_Per_Share", " 1000000000 ") == 1_000_000_000
}

test "any other equity refuses the register" {
  cell = each("0.5", "-1", "+1", "1e3", "n/a", "1000000001", "99999999999999999999")
  expect equity_per_share("equity_per_share", cell) fails Refused {
    complaints: [
      "classes.csv row 2: equity_per_share is \"{cell}\", but must be a whole number in plain "
        + "digits, up to 1,000,000,000",
    ],
  }
}

test "equity can't be given twice" {
  expect equity_per_share("equity_per_share,Equity_per_share", "1,2") fails Refused { .. }
}

// Loads a register whose one holding, in A, has these extra headings and cells. Returns who votes
// it on each of the first four days of 1970.
fn voters(holder: Str, headings: Str, cells: Str) -> Text {
  register = load(Files {
    ..samples.example(),
    companies: "company,name,dissolved\nA,,\nP,,\nX,,\nEarly,,1970-01-02\nLate,,1970-01-03",
    classes: "company,class,votes_per_share,issued,from,to\nA,a,1,9,1970-01-01,",
    holdings: "holder,company,class,shares,from,to,{headings}\n{holder},A,a,1,1970-01-01,,{cells}",
    statuses: "company,status,from,to",
  })

  holding = register.companies[0].classes[0].holdings[0]
  List.filled_by(4, day => register.companies[holding.voter_on(day)].code).join(" ")
}

test "a holder votes its own row unless the row names another" {
  expect voters("X", "note", "P") == "X X X X"
  expect voters("X", "voted_by", each("", " ", "X")) == "X X X X"
  expect voters("A", "voted_by", "A") == "A A A A"
  expect voters("X", " Voted_By", " P ") == "P P P P"
}

test "an agreement lasts through the day on which its holder or voter is first dissolved" {
  expect voters("X", "voted_by", "Early") == "Early Early X X"
  expect voters("Early", "voted_by", "P") == "P P Early Early"
  expect voters("Early", "voted_by", "Late") == "Late Late Early Early"
  expect voters("Late", "voted_by", "Early") == "Early Early Late Late"
}

test "a voter must be listed, and can't be the company whose shares they are" {
  code = each("Z", "p", "none")
  expect voters(each("X", "A"), "voted_by", code) fails Refused {
    complaints: ["holdings.csv row 2: voted_by is \"{code}\", but must be listed in companies.csv"],
  }

  expect voters(each("X", "Early"), "voted_by", "A") fails Refused {
    complaints: [
      `holdings.csv row 2: voted_by is "A", but must be a company other than the one whose shares `
        + "they are",
    ],
  }
}

test "a voter can't be given twice" {
  expect voters("X", "voted_by,Voted_by", "P,P") fails Refused { .. }
}
