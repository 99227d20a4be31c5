fn history_of(met_on: [DayNumber], short_on: [DayNumber]) -> History {
  met = met_on.map(day => Reading { day, is_met: true })
  History(met + short_on.map(day => Reading { day, is_met: false }))
}

test "the latest day decides" {
  expect history_of(met_on: [], short_on: []).standing == :unmeasured
  expect history_of(met_on: [9, 5], short_on: [1]).standing == :met(5)
  expect history_of(met_on: [5], short_on: [9, 7]).standing == :short(9)
}

test "a relapse moves the day that it has been met since" {
  expect history_of(met_on: [2, 8, 6], short_on: [4]).standing == :met(6)
}

test "readings that disagree on one day settle nothing, until a later one does" {
  expect history_of(met_on: [1, 5], short_on: [5]).standing == :disputed(5)
  expect history_of(met_on: [5, 6], short_on: [5]).standing == :met(6)
}

test "a result was only absent until it was first met" {
  expect history_of(met_on: [5], short_on: [1, 3, 5, 9]).absent_until == 3
  expect history_of(met_on: [], short_on: [1, 9]).absent_until == 9
  expect history_of(met_on: [5], short_on: [9]).absent_until is none
}

test "a history says how things stood on any day" {
  past = history_of(met_on: [2, 3, 6, 8], short_on: [4, 6])
  expect [1, 3, 5, 6, 8].map(day => past.standing_on(day))
    == [:unmeasured, :met(2), :short(4), :disputed(6), :met(8)]
  expect past.standing_from(4, 5) == :short(4) and past.standing_from(5, 5) == :unmeasured
  expect past.recovered_on(3) is none and past.recovered_on(9) == 8
}
