import ./chain { Assumption, Link }
import ./model { Model }
import ./samples { Seen, date, facts_of, fast, few_traders, paved, poor, road, slow, unpaved }
import ./sites { Assessment }

fn Disappointment.reasons(self) -> List<Text> {
  @undelivered_work.map(key => "undelivered {key}")
    + @lapsed_work.map(key => "lapsed {key}")
    + @failed_links.map(key => "failed {key}")
    + @broken_assumptions.map(key => "broken {key}")
    + @waiting_links.map(key => "waiting {key}")
    + @evidence_needed.map(key => "needed {key}")
}

// Describes each disappointment in a line, such as "income: failed trade".
fn walked(chain: Chain, evidence: [Seen], as_of: Str = "2027-01-01") -> List<Text> {
  disappointments(chain, facts_of(chain, evidence, as_of))
    .map(found => "{found.outcome}: {found.reasons().join(", ")}")
}

test "work that was never delivered takes no link down with it" {
  expect walked(road(), [unpaved(), slow(), few_traders(), poor()])
    == ["travel: undelivered road", "traders: undelivered road", "income: undelivered road"]
}

test "work that was delivered and then lost is told apart" {
  expect walked(road(), [paved(), unpaved(), slow()]) == ["travel: lapsed road"]
}

test "only the first link that failed is blamed" {
  expect walked(road(), [paved(), fast(), :held("peace", "2026-01-01"), few_traders(), poor()])
    == ["traders: failed trade", "income: failed trade"]
}

test "an assumption is the cause if it broke, and is asked for if nobody checked it" {
  expect walked(road(), [fast(), :broke("peace", "2025-04-01"), few_traders()])
    == ["traders: broken peace"]
  expect walked(road(), [fast(), few_traders()]) == ["traders: needed peace"]
}

test "the walk goes on through what's unknown, and stops at what's achieved" {
  expect walked(road(), [unpaved(), poor()])
    == ["income: undelivered road, needed travel, needed traders"]
  expect walked(road(), [unpaved(), :measured("traders", "2025-06-01", 20), poor()])
    == ["income: failed earn"]
}

test "after late work, a link gets its wait and then needs a new measurement" {
  evidence: List<Seen> = [:measured("road", "2025-12-20", 40), slow()]
  expect walked(road(), evidence, as_of: "2026-01-18") == ["travel: waiting faster"]
  expect walked(road(), evidence, as_of: "2026-01-19") == ["travel: needed travel"]
}

test "a baseline survey disappoints nobody" {
  expect walked(road(), [:measured("income", "2024-06-01", 600)]).is_empty()
}

test "each route to an outcome is followed" {
  var chain = road()
  chain.links.push(Link {
    key: "wages",
    kind: "road-to-jobs",
    requires: ["road"],
    leads_to: "income",
    delay_days: 30,
  })

  expect walked(chain, [paved(), slow(), few_traders(), poor()])[2]
    == "income: failed faster, failed wages"
}

test "a failed link's wait still says when its outcome was due, after the work lapses" {
  evidence: List<Seen> = [
    :measured("road", "2024-06-01", 40),
    :measured("travel", "2024-07-01", 120),
    unpaved(),
  ]
  expect walked(road(), evidence) == ["travel: failed faster"]
  expect facts_of(road(), evidence).due_day("travel") == date("2024-07-01").day_number()
}

test "only the assumptions that were broken when a link was decided are its cause" {
  var chain = road()
  chain.assumptions.push(Assumption { key: "fuel", title: "Fuel stays cheap" })
  chain.links[1].assumes.push("fuel")
  evidence: List<Seen> = [
    fast(),
    few_traders(),
    :broke("peace", "2026-02-01"),
    :broke("fuel", "2026-02-02"),
  ]
  expect walked(chain, evidence) == ["traders: broken peace"]
}

test "work that lapsed after one link failed is still reported for another that it blocks" {
  var chain = road()
  chain.links.push(Link { ..copy chain.links[0], key: "slowly", delay_days: 900 })
  expect walked(chain, [paved(), slow(), :measured("road", "2026-01-02", 12)])
    == ["travel: lapsed road, failed faster"]
  expect walked(chain, [paved(), slow(), :measured("road", "2026-01-01", 12)])
    == ["travel: lapsed road"]
}

// The disappointments, their reasons and the unexplained successes are the plain model's, and each
// disappointment has some reason. Returns the kinds of finding that there were.
fn expect_walked_as(plain: Model, facts: Facts) -> Set<Text> {
  var kinds = Set<Text>()
  (outcomes, found) = (plain.outcome_keys(), disappointments(plain.chain, facts))
  expect found.map(each => each.outcome) == outcomes.filter(key => plain.is_missed(key))
  for each in found {
    var reasons = Set<Text>()
    plain.add_reasons(each.outcome, edit reasons)
    expect each.reasons().sorted() == reasons.keys().sorted()
    expect not each.reasons().is_empty()
    for reason in each.reasons() { kinds.add(reason.cut(' ').0) }
  }

  unexplained = outcomes.filter(key => verdicts.is_unexplained(facts, plain.chain.links, key))
  expect unexplained == outcomes.filter(key => plain.is_unexplained(key))
  if not unexplained.is_empty() { kinds.add("unexplained") }
  kinds
}

test "a plain model finds the same, and no disappointment is left without a reason" {
  set_time_limit(120s)
  var kinds_seen = Set<Text>()
  for seed in 0..3000 {
    plain = model.random_model(u64(seed))
    facts = Facts(plain.chain, plain.observations(), plain.today)
    kinds_seen.add_all(expect_walked_as(plain, facts))
  }

  expect kinds_seen.size == 7  // The random projects reach every kind of finding.
}

test "the plain model finds the same at each site, where every disappointment has a reason too" {
  set_time_limit(120s)
  for seed in 0..500 {
    sited = model.random_sited_model(u64(seed))
    Assessment(sited.whole.chain, sited.surveys(), sited.whole.today)
      .each_site((site, facts) => { _ = expect_walked_as(sited.at(site), facts) })
  }
}
