// Registers that several files of tests share.
import ./load { Files }

const companies: [u8] = embed "../example/companies.csv"
const thresholds: [u8] = embed "../example/thresholds.csv"
const classes: [u8] = embed "../example/classes.csv"
const holdings: [u8] = embed "../example/holdings.csv"
const statuses: [u8] = embed "../example/statuses.csv"

pub fn example() -> Files {
  Files {
    companies: companies.utf8_lossy(),
    thresholds: thresholds.utf8_lossy(),
    classes: classes.utf8_lossy(),
    holdings: holdings.utf8_lossy(),
    statuses: statuses.utf8_lossy(),
  }
}
