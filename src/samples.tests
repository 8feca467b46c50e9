// Registers that several files of tests share.
import ./load { Files }

const example_companies: [u8] = embed "../example/companies.csv"
const example_thresholds: [u8] = embed "../example/thresholds.csv"
const example_classes: [u8] = embed "../example/classes.csv"
const example_holdings: [u8] = embed "../example/holdings.csv"
const example_statuses: [u8] = embed "../example/statuses.csv"

pub const without_wholly_owned = """
  status,votes,control
  subsidiary,more than 50%,yes
  associate,at least 20%,no
  """

pub fn example() -> Files {
  Files {
    companies: example_companies.utf8_lossy(),
    thresholds: example_thresholds.utf8_lossy(),
    classes: example_classes.utf8_lossy(),
    holdings: example_holdings.utf8_lossy(),
    statuses: example_statuses.utf8_lossy(),
  }
}

// Each argument is a whole file, with its heading. Unless they're given, nothing is declared, and
// the thresholds are the example's.
pub fn files(
  companies: Str,
  classes: Str,
  holdings: Str,
  statuses: Str = "company,status,from,to",
  thresholds: [u8] = example_thresholds,
) -> Files {
  Files { companies, thresholds: thresholds.utf8_lossy(), classes, holdings, statuses }
}

// C controls B, which controls A. The parent comes last, and A holds a little of C.
pub fn backward_chain() -> Files {
  files(
    companies: """
      company,name,dissolved
      A,,
      B,,
      C,,
      P,,
      """,
    classes: """
      company,class,votes_per_share,issued,from,to
      A,common,1,100,2020-01-01,
      B,common,1,100,2020-01-01,
      C,common,1,100,2020-01-01,
      """,
    holdings: """
      holder,company,class,shares,from,to
      B,A,common,60,2020-01-01,2020-12-31
      B,A,common,70,2021-01-01,
      C,B,common,100,2020-01-01,
      P,C,common,80,2020-01-01,2021-06-30
      P,C,common,90,2021-07-01,
      A,C,common,10,2020-01-01,
      """,
  )
}

// Alpha is declared a subsidiary and Beta an associate, and each has issued 1,000 shares.
pub fn alpha_and_beta(holdings: Str) -> Files {
  files(
    companies: """
      company,name,dissolved
      P,Parent,
      A,Alpha,
      B,Beta,
      X,Outside,
      """,
    classes: """
      company,class,votes_per_share,issued,from,to
      A,ord,1,1000,2020-01-01,
      B,ord,1,1000,2020-01-01,
      """,
    holdings,
    statuses: """
      company,status,from,to
      A,subsidiary,2020-01-01,
      B,associate,2020-01-01,
      """,
    thresholds: without_wholly_owned,
  )
}
