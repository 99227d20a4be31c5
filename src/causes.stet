// Finds everything in a chain that holds up a result, whichever outcomes depend on that.
import ./chain { Chain, Link }
import ./decisions { fell_short }
import ./facts { Facts }
import ./history { Standing }
import ./verdicts { is_blamed, is_excused, is_waiting, verdict }

pub type Finding = undelivered | lapsed | failed | broken | waiting | needed

// Something that holds up the result `at`, and so anything that depends on that.
pub data Cause { finding: Finding, key: Text, at: Text }

// Whether the work or the outcome `at` is itself to be reported in this way.
pub spec fn is_about_result(facts: Facts, finding: Finding, at: Str, is_work: Bool) -> Bool {
  match finding {
    :undelivered => is_work
      and facts.is_missed(at)
      and every seen in facts.readings(at) { not seen.is_met }
    :lapsed => is_work and facts.is_missed(at) and any seen in facts.readings(at) { seen.is_met }
    :needed =>
      facts.standing(at) is not :met(_) and not facts.is_missed(at) and not facts.has_time_left(at)
    :failed | :broken | :waiting => false
  }
}

// Whether the link gives a reason to report `key` in this way. None does until its outcome is due.
pub spec fn is_about_link(facts: Facts, finding: Finding, key: Str, link: Link) -> Bool {
  facts.is_due(link.leads_to) and match finding {
    :failed => key == link.key and is_blamed(facts, link)
    :waiting => key == link.key and is_waiting(facts, link)
    :broken =>
      is_assumed(link, key) and facts.assumed(link, key) is :short(_) and is_excused(facts, link)
    :needed => awaits_evidence(facts, link) and is_needed_to_judge(facts, link, key)
    :undelivered | :lapsed => false
  }
}

pub spec fn is_assumed(link: Link, key: Str) -> Bool {
  any assumed in link.assumes { assumed == key }
}

// The link can't be judged without more evidence of `key`. That's its outcome, if that wasn't short
// after the wait, or an assumption with no clear answer.
pub spec fn is_needed_to_judge(facts: Facts, link: Link, key: Str) -> Bool {
  (key == link.leads_to and not fell_short(facts.histories, link, facts.day_of(link)))
    or (is_assumed(link, key) and facts.assumed(link, key) is :unmeasured | :disputed(_))
}

// The link's wait is over and its outcome isn't achieved, but no broken assumption explains that.
pub spec fn awaits_evidence(facts: Facts, link: Link) -> Bool {
  facts.wait(link) is some(end)
    and end <= facts.as_of
    and facts.standing(link.leads_to) is not :met(_)
    and not is_excused(facts, link)
}

pub spec fn is_cause(chain: Chain, facts: Facts, finding: Finding, key: Str, at: Str) -> Bool {
  (any work in chain.work {
    work.key == key and key == at and is_about_result(facts, finding, at, true)
  })
    or (any outcome in chain.outcomes {
      outcome.key == key and key == at and is_about_result(facts, finding, at, false)
    })
    or any link in chain.links {
      link.leads_to == at and is_about_link(facts, finding, key, link)
    }
}

pub spec fn lists_causes(causes: [Cause], chain: Chain, facts: Facts) -> Bool {
  every finding: Finding, key: Text, at: Text {
    has_cause(causes, finding, key, at) == is_cause(chain, facts, finding, key, at)
  }
}

pub spec fn has_cause(causes: [Cause], finding: Finding, key: Str, at: Str) -> Bool {
  any cause in causes {
    cause.finding == finding and cause.key == key and cause.at == at
  }
}

pub fn causes_in(chain: Chain, facts: Facts) -> List<Cause> {
  claim lists_causes(result, chain, facts)

  of_work = chain.work.filter_map(work => work_cause(facts, work.key))
  of_outcomes = chain.outcomes
    .filter(outcome => facts.status(outcome.key) is :unknown)
    .map(outcome => Cause { finding: :needed, key: outcome.key, at: outcome.key })
  of_work + of_outcomes + chain.links.flat_map(link => link_causes(facts, link))
}

fn work_cause(facts: Facts, key: Str) -> Cause? {
  claim every finding: Finding {
    (result is some(cause) and cause.finding == finding)
      == is_about_result(facts, finding, key, true)
  }

  claim if result is some(cause) { cause.key == key and cause.at == key }

  finding: Finding = match facts.status(key) {
    :missed => if facts.history(key).was_ever_met { :lapsed } else { :undelivered }
    :unknown => :needed
    :achieved | :not_due => return none
  }

  Cause { finding, key, at: key }
}

fn link_causes(facts: Facts, link: Link) -> List<Cause> {
  claim every finding: Finding, key: Text, result_key: Text {
    has_cause(result, finding, key, result_key)
      == (link.leads_to == result_key and is_about_link(facts, finding, key, link))
  }

  at = link.leads_to
  if facts.standing(at) is :met(_) or facts.due_day(at) > facts.as_of { return [] }
  match verdict(facts, link) {
    :failed => [Cause { finding: :failed, key: link.key, at }]
    :waiting => [Cause { finding: :waiting, key: link.key, at }]
    :assumption_broken =>
      broken_assumptions(facts, link).map(key => Cause { finding: :broken, key, at })
    :unknown => evidence_to_judge(facts, link).map(key => Cause { finding: :needed, key, at })
    :worked | :bypassed | :blocked => []
  }
}

// Those of the link's assumptions that stood in a certain way for it, on the day that it's judged
// by.
fn assumptions_where(facts: Facts, link: Link, is_wanted: fn(Standing) -> Bool) -> List<Text> {
  day = facts.judged_on(link)
  start = facts.histories.started_on(link, day) else return []
  link.assumes.filter(key => is_wanted(facts.history(key).standing_from(start, day)))
}

fn broken_assumptions(facts: Facts, link: Link) -> List<Text> {
  claim every key: Text {
    result.has(key) == (is_assumed(link, key) and facts.assumed(link, key) is :short(_))
  }

  assumptions_where(facts, link, found => found is :short(_))
}

// What's still needed to judge a link whose required results are all achieved. If they aren't, the
// walk goes on to them instead.
fn evidence_to_judge(facts: Facts, link: Link) -> List<Text> {
  claim every key: Text {
    result.has(key) == (facts.wait(link) is not none and is_needed_to_judge(facts, link, key))
  }

  wait_ends = facts.wait_ends(link) else return []
  unchecked = assumptions_where(facts, link, found => found is :unmeasured | :disputed(_))
  outcome = facts.histories.standing(link.leads_to, facts.judged_on(link))
  if outcome is :short(on) and on >= wait_ends { unchecked } else { [link.leads_to] + unchecked }
}
