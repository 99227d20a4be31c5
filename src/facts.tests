import ./samples { date, facts_of, paved, road }

test "a result that nobody has measured is unknown, however late it is" {
  expect facts_of(road(), [], as_of: "9000-01-01").status(each("road", "income")) == :unknown
}

test "a result is only missed if it's short on or after the day that it's due" {
  expect facts_of(road(), [:measured("road", "2025-01-01", 39)]).status("road") == :missed
  expect facts_of(road(), [:measured("road", "2024-12-31", 39)]).status("road") == :unknown
  early = facts_of(road(), [:measured("road", "2024-12-31", 39)], as_of: "2024-12-31")
  expect early.status("road") == :not_due
}

test "evidence counts from the day that it was observed" {
  expect facts_of(road(), [paved()], as_of: "2024-12-31").status("road") == :unknown
  expect facts_of(road(), [paved()], as_of: "2025-01-01").status("road") == :achieved
}

test "early delivery brings an outcome forward, and late delivery doesn't put it back" {
  early = facts_of(road(), [:measured("road", "2024-06-01", 40)])
  expect early.due_day("travel") == date("2024-07-01").day_number()
  late = facts_of(road(), [:measured("road", "2025-06-01", 40)])
  expect late.due_day("travel") == date("2025-01-31").day_number()
  expect late.wait_ends(road().links[0]) == date("2025-07-01").day_number()
}

test "checking an assumption only starts the wait again if it had broken" {
  trade = road().links[1]
  checked: List<samples.Seen> = [
    :measured("travel", "2025-01-01", 45),
    :held("peace", "2026-01-01"),
  ]
  expect facts_of(road(), checked).wait_ends(trade) == date("2025-04-01").day_number()
  recovered = facts_of(road(), checked + [:broke("peace", "2025-02-01")])
  expect recovered.wait_ends(trade) == date("2026-04-01").day_number()
}
