import ./model { Model }
import ./samples { Seen, facts_of, road }

// The link from travel time to traders, which waits 90 days and assumes peace.
fn trade_verdict(evidence: [Seen], as_of: Str = "2027-01-01") -> Verdict {
  verdict(facts_of(road(), evidence, as_of), road().links[1])
}

// The same link, if it also required the road.
fn joint_verdict(evidence: [Seen]) -> Verdict {
  var chain = road()
  chain.links[1].requires = ["travel", "road"]
  verdict(facts_of(chain, evidence), chain.links[1])
}

fn travel(on: Str, is_met: Bool) -> Seen {
  :measured("travel", on, if is_met { 45 } else { 46 })
}

fn traders(on: Str, is_met: Bool) -> Seen {
  :measured("traders", on, if is_met { 12 } else { 11 })
}

fn peace() -> Seen { :held("peace", "2025-06-01") }

test "a link is blamed from the day that its waiting period ends" {
  faster = travel("2025-03-01", true)
  expect trade_verdict([faster, peace(), traders("2025-05-30", false)]) == :failed
  expect trade_verdict([faster, peace(), traders("2025-05-29", false)]) == :unknown
  expect trade_verdict([faster, traders("2025-05-29", false)], as_of: "2025-05-29") == :waiting
}

test "a link isn't blamed if any piece of its evidence is missing or disputed" {
  evidence: List<Seen> = [travel("2025-03-01", true), peace(), traders("2025-06-01", false)]
  var incomplete = copy evidence
  _ = incomplete.remove(each(0..3))
  expect trade_verdict(incomplete) == :unknown

  contrary = each(
    travel("2025-03-01", false),
    Seen.broke("peace", "2025-06-01"),
    traders("2025-06-01", true),
  )
  expect trade_verdict(evidence + [contrary]) == :unknown
}

test "a broken assumption or a missed result takes the blame off a link" {
  few = traders("2025-06-01", false)
  expect trade_verdict([travel("2025-03-01", true), :broke("peace", "2025-04-01"), few])
    == :assumption_broken
  expect trade_verdict([travel("2025-03-01", false), peace(), few]) == :blocked
  expect trade_verdict([travel("2025-01-01", false)], as_of: "2025-01-02") == :waiting
}

test "a link needs every one of its required results" {
  evidence: List<Seen> = [travel("2025-03-01", true), peace(), traders("2025-06-01", false)]
  expect joint_verdict(evidence) == :unknown
  expect joint_verdict(evidence + [:measured("road", "2025-03-03", 40)]) == :failed
  expect joint_verdict(evidence + [:measured("road", "2025-03-04", 40)]) == :unknown
}

test "a success bypasses a link only if a required result is known to have been absent" {
  many = traders("2025-06-01", true)
  expect trade_verdict([many, travel("2025-03-03", false)]) == :bypassed
  expect trade_verdict([many, travel("2025-03-02", false)]) == :unknown  // That's 91 days before.
  expect trade_verdict([many, travel("2025-06-01", false), travel("2026-01-01", true)]) == :bypassed
  expect trade_verdict([many, travel("2025-03-01", false), travel("2026-01-01", true)]) == :unknown
  expect trade_verdict([many]) == :unknown
  expect trade_verdict([many, travel("2024-01-01", false)]) == :unknown  // That's only a baseline.
  expect trade_verdict([many, travel("2025-03-01", true), travel("2026-01-01", false)]) == :worked
}

test "a link has only worked if its outcome was seen met once all that it requires was achieved" {
  many = traders("2025-06-01", true)
  expect trade_verdict([many, travel("2025-06-01", true)]) == :worked
  expect trade_verdict([many, travel("2025-06-02", true)]) == :unknown
  expect trade_verdict([many, travel("2025-06-02", true), traders("2025-06-02", true)]) == :worked

  relapsed = [travel("2025-03-01", true), travel("2025-04-01", false), travel("2026-01-01", true)]
  expect trade_verdict(relapsed + [many]) == :unknown
  expect trade_verdict(relapsed + [many, traders("2026-01-01", true)]) == :worked

  evidence: List<Seen> = [many, travel("2025-03-01", true), :measured("road", "2025-06-02", 40)]
  expect joint_verdict(evidence) == :unknown
}

test "a success isn't unexplained while another route might account for it" {
  var chain = road()
  evidence: List<Seen> = [traders("2025-06-01", true), travel("2025-03-03", false)]
  expect is_unexplained(facts_of(chain, evidence), chain.links, "traders")

  chain.links.push(Link {
    key: "word",
    kind: "word",
    requires: ["road"],
    leads_to: "traders",
    delay_days: 0,
  })

  expect not is_unexplained(facts_of(chain, evidence), chain.links, "traders")
  once_unbuilt = facts_of(chain, evidence + [:measured("road", "2025-05-31", 0)])
  expect not is_unexplained(once_unbuilt, chain.links, "traders")
  unbuilt = facts_of(chain, evidence + [:measured("road", "2025-06-01", 0)])
  expect is_unexplained(unbuilt, chain.links, "traders")
}

// Each result and each link has the same days and the same judgment as in the plain model.
pub fn expect_judged_as(plain: Model, facts: Facts) {
  for key in plain.result_keys() {
    expect facts.due_day(key) == plain.due(key)
    expect facts.status(key).name == plain.status(key)
  }

  for link in plain.chain.links {
    expect facts.wait_ends(link) == plain.wait_ends(link)
    expect verdict(facts, link).name == plain.verdict(link)
  }
}

test "a plain model gives each result and each link the same days and the same judgment" {
  set_time_limit(120s)
  var statuses_seen = Set<Text>(), verdicts_seen = Set<Text>()
  for seed in 0..3000 {
    plain = model.random_model(u64(seed))
    facts = Facts(plain.chain, plain.observations(), plain.today)
    expect_judged_as(plain, facts)
    for key in plain.result_keys() { statuses_seen.add(facts.status(key).name) }
    for link in plain.chain.links { verdicts_seen.add(verdict(facts, link).name) }
  }

  expect statuses_seen.size == 4 and verdicts_seen.size == Verdict.all.size
}

test "from one day to the next, only a measurement of its outcome unsettles a link" {
  set_time_limit(120s)
  var verdicts_kept = Set<Text>()
  for seed in 0..500 {
    plain = model.random_model(u64(seed))
    reports = List.filled_by(12, day => Facts(plain.chain, plain.observations(), day))
    for day in 1..reports.size {
      (earlier, later) = (reports[day - 1], reports[day])
      for link in plain.chain.links {
        found = verdict(earlier, link)
        if found is not :failed | :worked | :assumption_broken { continue }
        if plain.entries.any(entry => entry.key == link.leads_to and entry.day == day) { continue }
        expect verdict(later, link) == found and later.wait_ends(link) == earlier.wait_ends(link)
        verdicts_kept.add(found.name)
      }
    }
  }

  expect verdicts_kept.size == 3
}

test "the plain model agrees on links that are decided by a check after the last measurement" {
  set_time_limit(120s)
  var verdicts_seen = Set<Text>()
  for seed in 0..2000 {
    plain = model.much_checked_model(u64(seed))
    facts = Facts(plain.chain, plain.observations(), plain.today)
    expect_judged_as(plain, facts)
    for link in plain.chain.links {
      if 5 < facts.judged_on(link) < plain.today { verdicts_seen.add(plain.verdict(link)) }
    }
  }

  expect verdicts_seen == Set.of(["failed", "assumption_broken"])
}
