// Walks back from each disappointing outcome to the first things that went wrong.
import json { Json }
import ./chain { Chain, Link }
import ./facts { Facts }
import ./trails { Trails }
import ./verdicts { verdict }

// An outcome that was missed, and the keys of whatever stands behind that.
pub data Disappointment is Json {
  outcome: Text,
  undelivered_work: List<Text>,
  lapsed_work: List<Text>,  // It was delivered once, and has since been found short.
  failed_links: List<Text>,
  broken_assumptions: List<Text>,
  waiting_links: List<Text>,
  evidence_needed: List<Text>,
}

type Finding = undelivered | lapsed | failed | broken | waiting | needed

// Something that holds up the result `at`, and so anything that depends on that.
data Cause { finding: Finding, key: Text, at: Text }

pub fn disappointments(chain: Chain, facts: Facts) -> List<Disappointment> {
  causes = causes_in(chain, facts)
  trails = Trails(chain.links, facts)
  missed = chain.outcomes.filter(outcome => facts.status(outcome.key) is :missed)
  missed.map(outcome => {
    behind = trails.behind(chain.links, facts, outcome.key)
    Disappointment {
      outcome: outcome.key,
      undelivered_work: keys_of(causes, :undelivered, behind),
      lapsed_work: keys_of(causes, :lapsed, behind),
      failed_links: keys_of(causes, :failed, behind),
      broken_assumptions: keys_of(causes, :broken, behind),
      waiting_links: keys_of(causes, :waiting, behind),
      evidence_needed: keys_of(causes, :needed, behind),
    }
  })
}

fn keys_of(causes: [Cause], finding: Finding, behind: Set<Text>) -> List<Text> {
  var keys = Set<Text>()
  for cause in causes {
    if cause.finding == finding and behind.has(cause.at) { keys.add(cause.key) }
  }

  keys.keys()
}

fn causes_in(chain: Chain, facts: Facts) -> List<Cause> {
  of_work = chain.work.filter_map(work => work_cause(facts, work.key))
  of_outcomes = chain.outcomes
    .filter(outcome => facts.status(outcome.key) is :unknown)
    .map(outcome => Cause { finding: :needed, key: outcome.key, at: outcome.key })
  of_work + of_outcomes + chain.links.flat_map(link => link_causes(facts, link))
}

fn work_cause(facts: Facts, key: Str) -> Cause? {
  finding: Finding = match facts.status(key) {
    :missed => if facts.history(key).was_ever_met { :lapsed } else { :undelivered }
    :unknown => :needed
    :achieved | :not_due => return none
  }

  Cause { finding, key, at: key }
}

fn link_causes(facts: Facts, link: Link) -> List<Cause> {
  at = link.leads_to
  match verdict(facts, link) {
    :failed => [Cause { finding: :failed, key: link.key, at }]
    :waiting => [Cause { finding: :waiting, key: link.key, at }]
    :assumption_broken => link.assumes
      .filter(key => facts.standing(key) is :short(_))
      .map(key => Cause { finding: :broken, key, at })
    :unknown => evidence_to_judge(facts, link).map(key => Cause { finding: :needed, key, at })
    :worked | :bypassed | :blocked => []
  }
}

// What's still needed to judge a link whose required results are all achieved. If they aren't, the
// walk goes on to them instead.
fn evidence_to_judge(facts: Facts, link: Link) -> List<Text> {
  wait_ends = facts.wait_ends(link) else return []
  var keys = List<Text>()
  if not (facts.standing(link.leads_to) is :short(on) and on >= wait_ends) {
    keys.push(link.leads_to)
  }

  for key in link.assumes {
    if facts.standing(key) is :unmeasured | :disputed(_) { keys.push(key) }
  }

  keys
}
