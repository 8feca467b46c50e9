import time
import ./load { Files, load }
import ./samples

const trading = 0
const shipping = 1
const metals = 2
const logistics = 3
const foods = 5

fn day(text: Str) -> Int {
  (time.Date.read(text) else panic("the test's date is valid")).day_number()
}

fn rows(count: Count) -> List<(Int, Role)> {
  count.entries.map(entry => (entry.stake.row, entry.role))
}

test "control by pooled votes is traced back to the parent" {
  register = load(samples.example())
  survey = Survey(register, trading, day("2022-04-01"))
  count = full_count(survey, metals)
  expect (count.votes, count.total) == (520, 1000)
  expect rows(count) == [(3, :pooled), (5, :pooled)]
  expect chain(survey, metals) == [shipping]
  expect rows(founding_count(survey, shipping)) == [(2, :pooled)]
}

test "the stakes of a circle and of a dissolved company are shown, but not counted" {
  register = load(samples.example())
  survey = Survey(register, trading, day("2023-07-01"))
  expect rows(full_count(survey, logistics)) == [(6, :pooled), (7, :outside)]
  expect rows(full_count(survey, foods)) == [(10, :pooled), (11, :dissolved)]
  expect full_count(survey, foods).votes == 700
}

test "a subsidiary's stake in its own controller doesn't establish control" {
  files = samples.example()
  register = load(Files { ..files, holdings: files.holdings + "HF,MS,ordinary,1,2020-01-01," })
  survey = Survey(register, trading, day("2024-01-01"))
  expect rows(full_count(survey, shipping)) == [(2, :pooled), (15, :later)]
  expect rows(founding_count(survey, shipping)) == [(2, :pooled)]
  expect chain(survey, shipping) == [foods]
  expect chain(survey, metals) == [shipping]
}
