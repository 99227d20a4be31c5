// Walks back from each disappointing outcome to the first things that went wrong.
part proofs/walk

import json { Json }
import ./causes { Cause, Finding, causes_in, is_assumed, is_cause, lists_causes }
import ./chain { Chain, Link }
import ./facts { Facts }
import ./trails { Trails, is_within, lies_behind }
import ./verdicts { is_blamed }

// An outcome that was missed, and the keys of whatever stands behind that.
pub data Disappointment is Json {
  outcome: Text,
  undelivered_work: List<Text>,
  lapsed_work: List<Text>,  // It was delivered once, and has since been found short.
  failed_links: List<Text>,
  broken_assumptions: List<Text>,
  waiting_links: List<Text>,
  evidence_needed: List<Text>,
}

// `keys` has just what's to be reported in this way, of all that lies behind the outcome, once
// each.
spec fn reports(keys: [Text], chain: Chain, facts: Facts, outcome: Str, finding: Finding) -> Bool {
  keys.all_distinct(key => key) and every key: Text {
    keys.has(key) == any at: Text {
      is_cause(chain, facts, finding, key, at) and lies_behind(chain.links, facts, outcome, at)
    }
  }
}

spec fn Disappointment.is_traced(self, chain: Chain, facts: Facts) -> Bool {
  reports(@undelivered_work, chain, facts, @outcome, :undelivered)
    and reports(@lapsed_work, chain, facts, @outcome, :lapsed)
    and reports(@failed_links, chain, facts, @outcome, :failed)
    and reports(@broken_assumptions, chain, facts, @outcome, :broken)
    and reports(@waiting_links, chain, facts, @outcome, :waiting)
    and reports(@evidence_needed, chain, facts, @outcome, :needed)
}

// A link is only named as failed if it was judged so, and lies behind this outcome. None of the
// results that it requires is reported as undelivered, or as lapsed unless that was seen afterward.
spec fn Disappointment.blames_fairly(self, chain: Chain, facts: Facts) -> Bool {
  every key in @failed_links {
    any link in chain.links {
      link.key == key
        and is_blamed(facts, link)
        and lies_behind(chain.links, facts, @outcome, link.leads_to)
        and every required in link.requires {
          not @undelivered_work.has(required)
            and if @lapsed_work.has(required) {
              any seen in facts.readings(required) {
                not seen.is_met and seen.day > facts.day_of(link)
              }
            }
        }
    }
  }
}

// Work is called undelivered just when it lies behind this outcome, was missed and was never met.
spec fn Disappointment.reports_undelivered_work(self, chain: Chain, facts: Facts) -> Bool {
  every work in chain.work {
    @undelivered_work.has(work.key)
      == (lies_behind(chain.links, facts, @outcome, work.key)
        and facts.is_missed(work.key)
        and every seen in facts.readings(work.key) { not seen.is_met })
  }
}

// At most `steps` links lead from `key` to `outcome`, and each leads to a result that's due.
spec fn is_due_within(links: [Link], facts: Facts, outcome: Str, key: Str, steps: Int) -> Bool {
  decreases steps

  key == outcome
    or (steps > 0 and any link in links {
      facts.is_due(link.leads_to)
        and (any required in link.requires { required == key })
        and is_due_within(links, facts, outcome, link.leads_to, steps - 1)
    })
}

// The result, link or assumption has a way to the outcome on which every later result is due.
spec fn could_have_mattered(links: [Link], facts: Facts, outcome: Str, key: Str) -> Bool {
  any steps: Int {
    is_due_within(links, facts, outcome, key, steps) or any link in links {
      (link.key == key or is_assumed(link, key))
        and facts.is_due(link.leads_to)
        and is_due_within(links, facts, outcome, link.leads_to, steps)
    }
  }
}

spec fn Disappointment.lists(self, key: Str) -> Bool {
  @undelivered_work.has(key)
    or @lapsed_work.has(key)
    or @failed_links.has(key)
    or @broken_assumptions.has(key)
    or @waiting_links.has(key)
    or @evidence_needed.has(key)
}

// Nothing is reported that only bears on the outcome through a result that isn't due.
spec fn Disappointment.stops_at_what_is_not_due(self, chain: Chain, facts: Facts) -> Bool {
  every key: Text {
    if @lists(key) { could_have_mattered(chain.links, facts, @outcome, key) }
  }
}

pub fn disappointments(chain: Chain, facts: Facts) -> List<Disappointment> {
  claim every found in result {
    facts.is_missed(found.outcome)
      and any outcome in chain.outcomes { outcome.key == found.outcome }
  }

  claim every outcome in chain.outcomes {
    if facts.is_missed(outcome.key) {
      any found in result { found.outcome == outcome.key }
    }
  }

  claim every found in result { found.is_traced(chain, facts) }
  claim every found in result { found.blames_fairly(chain, facts) }
  claim every found in result { found.reports_undelivered_work(chain, facts) }
  claim every found in result { found.stops_at_what_is_not_due(chain, facts) }

  causes = causes_in(chain, facts)
  trails = Trails(chain.links, facts)
  missed = chain.outcomes.filter(outcome => facts.status(outcome.key) is :missed)
  missed.map(outcome => trace_back(chain, facts, causes, trails, outcome.key))
}

fn trace_back(
  chain: Chain,
  facts: Facts,
  causes: [Cause],
  trails: Trails,
  outcome: Str,
) -> Disappointment {
  proved require lists_causes(causes, chain, facts), trails.follows(chain.links, facts)
  claim result.outcome == outcome and result.is_traced(chain, facts)
  claim result.blames_fairly(chain, facts) and result.reports_undelivered_work(chain, facts)
  claim result.stops_at_what_is_not_due(chain, facts)

  behind = trails.behind(chain.links, facts, outcome)
  found = Disappointment {
    outcome,
    undelivered_work: keys_of(causes, :undelivered, behind),
    lapsed_work: keys_of(causes, :lapsed, behind),
    failed_links: keys_of(causes, :failed, behind),
    broken_assumptions: keys_of(causes, :broken, behind),
    waiting_links: keys_of(causes, :waiting, behind),
    evidence_needed: keys_of(causes, :needed, behind),
  }

  proof traced_blames_fairly(found, chain, facts)
  proof traced_reports_undelivered_work(found, chain, facts)
  proof traced_stops_at_what_is_not_due(found, chain, facts)
  found
}

fn keys_of(causes: [Cause], finding: Finding, behind: Set<Text>) -> List<Text> {
  claim result.all_distinct(key => key)
  claim every key: Text {
    result.has(key) == any cause in causes {
      cause.finding == finding and cause.key == key and behind.has(cause.at)
    }
  }

  var keys = Set<Text>()
  for done, cause in causes {
    invariant every key: Text {
      keys.has(key) == any each in causes[..done] {
        each.finding == finding and each.key == key and behind.has(each.at)
      }
    }

    if cause.finding == finding and behind.has(cause.at) { keys.add(cause.key) }
  }

  keys.keys()
}
