import ./samples { date, road, road_json }

fn road_with(before: Str, after: Str) -> Chain {
  json.decode<Chain>(road_json.replace(before, after))
}

fn flaw_in(chain: Chain) -> Flaw? {
  _ = chain.schedule() catch flaw { return flaw }
  none
}

test "a value that's exactly on its target meets it" {
  expect Target.at_least(40).is_met_by(40) and not Target.at_least(40).is_met_by(39.9999)
  expect Target.at_most(45).is_met_by(45) and not Target.at_most(45).is_met_by(45.0001)
}

test "delays add up along the chain, in whatever order it's written" {
  var chain = road()
  chain.outcomes.reverse()
  chain.links.reverse()
  expect chain.schedule() == road().schedule()
  expect chain.schedule().get("income") == date("2025-08-29").day_number()
}

test "a link waits for its last required result, and an outcome for its quickest link" {
  var chain = road()
  chain.links.push(Link {
    key: "direct",
    kind: "access-to-income",
    requires: ["road", "travel"],
    leads_to: "income",
    delay_days: 10,
  })

  expect chain.schedule().get("income") == date("2025-02-10").day_number()
}

test "a chain that makes no sense is refused, with the place" {
  (before, after, problem, field) = each(
    (`"key": "peace"`, `"key": "road"`, Problem.repeated_key, "assumptions[0]"),
    (`["road"]`, `["road", "road"]`, Problem.repeated_key, "links[0].requires[1]"),
    (`["road"]`, `["peace"]`, Problem.not_a_result, "links[0].requires[0]"),
    (`["peace"]`, `["road"]`, Problem.not_an_assumption, "links[1].assumes[0]"),
    (`"leads_to": "travel"`, `"leads_to": "road"`, Problem.not_an_outcome, "links[0].leads_to"),
    (`"leads_to": "travel"`, `"leads_to": "income"`, Problem.no_link, "outcomes[0]"),
    (`["road"]`, `["road", "income"]`, Problem.cycle, "outcomes[0]"),
    (`["traders"]`, `["income"]`, Problem.cycle, "outcomes[2]"),
    ("2025-01-01", "9999-12-01", Problem.too_late, "outcomes[1]"),
  )
  expect flaw_in(road_with(before, after)) == Flaw { problem, field }
}

test "a link has to require something, and its kind has one spelling" {
  expect road_with(`["road"]`, "[]") fails json.Error { path: "links[0].requires", .. }
  expect road_with("road-to", "Road-to") fails json.Error { path: "links[0].kind", .. }
}
