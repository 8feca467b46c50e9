import ./load { Files, load }
import ./register { Register }

// Each class is "company,class,votes_per_share,issued,equity_per_share", and each holding is
// "holder,company,class,shares". The companies are P, A, B and C, in that order.
fn register_of(classes: Str, holdings: Str) -> Register {
  load(Files {
    companies: "company,name,dissolved\nP,,\nA,,\nB,,\nC,,",
    thresholds: "status,votes,control\nsubsidiary,more than 50%,yes",
    classes: sheet("company,class,votes_per_share,issued,equity_per_share", classes),
    holdings: sheet("holder,company,class,shares", holdings),
    statuses: "company,status,from,to",
  })
}

fn sheet(heading: Str, rows: Str) -> Text {
  "{heading},from,to\n{rows.words().map(row => "{row},1970-01-01,\n").join("")}"
}

fn figures(classes: Str, holdings: Str) -> List<Figures> {
  register = register_of(classes, holdings)
  survey = Survey(register, 0, 0)
  interests = Interests(survey)
  listed(survey).map(id => interests.figures(id))
}

const ordinary = "A,o,1,100,1 B,o,1,100,1 C,o,1,100,1"

test "only members pass an interest on" {
  expect figures(ordinary, "P,A,o,60 A,B,o,50 B,C,o,90 P,C,o,10")
    == [:known(600_000, 600_000), :known(0, 300_000), :known(100_000, 100_000)]
}

test "an interest is rounded down only at the end" {
  expect figures("A,o,1,3,1 B,o,1,4,1", "P,A,o,2 A,B,o,3")
    == [:known(666_666, 666_666), :known(0, 500_000)]
}

test "a note names the first blank holder in companies.csv, even in a circle" {
  expect figures(ordinary, "P,C,o,101 C,B,o,60 C,A,o,60 B,A,o,1 A,B,o,1")
    == [:depends_on(2), :depends_on(1), :overallocated]
}

test "an overallocated class counts unless it has neither votes nor equity" {
  expect figures("A,o,1,100,1 A,x,{each("1,0,0", "0,0,1")}", "P,A,o,60 B,A,x,1") == [:overallocated]
  expect figures("A,o,1,100,1 A,x,0,0,0", "P,A,o,60 B,A,x,1") == [:known(600_000, 600_000)]
}

test "a blank member's votes alone blank nothing" {
  expect figures("A,o,1,1,0 B,o,1,1,0 B,x,0,4,1", "P,A,o,1 A,B,o,1 P,B,x,1")
    == [:no_equity, :known(250_000, 250_000)]
}

test "a blank member blanks what it holds, though the parent has no equity in it" {
  expect figures("A,o,1,1,0 B,o,1,4,1", "P,A,o,1 A,B,o,1 P,B,o,3") == [:no_equity, :depends_on(1)]
}

test "the parent's own classes put a note on nobody" {
  expect figures("P,o,1,1,1 A,o,1,1,1", "P,A,o,1 A,P,o,2") == [:known(whole, whole)]
}

test "the rows are those of every class, but not a company's own or an outsider's" {
  register =
    register_of("A,o,1,9,1 A,x,0,9,0 B,o,1,9,1", "P,A,x,1 A,A,o,1 P,A,o,5 C,A,o,1 P,A,o,0 P,B,o,0")

  survey = Survey(register, 0, 0)
  expect listed(survey) == [1] and survey.group_rows(1) == [2, 4]
}
