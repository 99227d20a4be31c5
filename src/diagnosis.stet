// The report on where one project stalled.
import error
import json { Json }
import time { Date, DayNumber }
import server/db { Tx }
import server/http
import server/verbs { Verbs }
import ./access { Member }
import ./chain { Assumption, Chain, Link, Site }
import ./facts { Facts, Status }
import ./queries { Only }
import ./revisions { Revision }
import ./sites { Assessment }
import ./surveys
import ./today { AsOf }
import ./verdicts { Verdict, has_no_explanation }
import ./walk { Disappointment }

pub fn add_routes(edit router: http.Router<Text>) {
  // This is the usual limit. Stating it lets many long overviews run at once, where they'd
  // otherwise be stopped for the CPU time that they use in all.
  router.with(http.Options { time_limit: 30s }, group => {
    group.query("GET /projects/:project/diagnosis", show_diagnosis)
  })
}

// A site's diagnosis has `site`. The project's covers what's project-wide, and has `sites` and
// `site_links` as an overview of the rest.
data Diagnosis is Json {
  revision: Int,
  as_of: Date,
  site: Text? = none,
  disappointments: List<Disappointment>,
  unexplained_successes: List<Success>,
  results: List<ResultState>,
  assumptions: List<AssumptionState>,
  links: List<LinkState>,
  sites: List<SiteState>? = none,
  site_links: List<SiteLink>? = none,
}

// `without` has the required results that the evidence rules out.
data Success { outcome: Text, without: List<Text> }

data ResultState {
  key: Text,
  title: Text,
  status: Status,
  due_on: Date,
  achieved_since: Date?,
  short_on: Date?,
  disputed_on: Date?,
}

type AssumptionStatus = holds | broken | unknown
data AssumptionState { key: Text, title: Text, status: AssumptionStatus }
data LinkState { key: Text, kind: Text, verdict: Verdict, wait_ends_on: Date? }

data SiteState { key: Text, title: Text, missed: List<Text>, unexplained: List<Text> }

// `verdicts` has the keys of the sites where the link has each verdict, by the verdict's name.
data SiteLink { key: Text, kind: Text, verdicts: Map<Text, List<Text>> = Map() }

data Place is http.Query { site: Text? = none }

fn show_diagnosis(
  member: Member,
  edit tx: Tx,
  _: Only<AsOf, Place>,
  when: AsOf,
  place: Place,
) -> Diagnosis {
  as_of = when.date()
  Revision { revision, chain, .. } = revisions.required(edit tx, member.revisions())
  assessed = Assessment(chain, surveys.load(edit tx, member.evidence()), as_of.day_number())
  if place.site is some(key) {
    site = assessed.chain.site(key) else fail error.not_found("This chain has no such site.")
    return Diagnosis { ..diagnose(assessed.chain, assessed.at(site), revision), site: key }
  }

  (sites, site_links) = overview(assessed)
  Diagnosis { ..diagnose(assessed.project_wide, assessed.facts, revision), sites, site_links }
}

fn overview(assessed: Assessment) -> (List<SiteState>, List<SiteLink>) {
  local = assessed.by_site
  var states = List<SiteState>()
  var links = local.links.map(link => SiteLink { key: link.key, kind: link.kind })
  assessed.each_site((site, facts) => {
    states.push(site_state(local, facts, site))
    for at, link in local.links {
      links[at].verdicts.get_or_insert(verdicts.verdict(facts, link).name, []).push(site.key)
    }
  })

  (states, links)
}

fn site_state(local: Chain, facts: Facts, site: Site) -> SiteState {
  outcomes = local.outcomes.map(outcome => outcome.key)
  results = local.work.map(work => work.key) + outcomes
  SiteState {
    key: site.key,
    title: site.title,
    missed: results.filter(key => facts.status(key) is :missed),
    unexplained: outcomes.filter(key => verdicts.is_unexplained(facts, local.links, key)),
  }
}

fn diagnose(chain: Chain, facts: Facts, revision: Int) -> Diagnosis {
  Diagnosis {
    revision,
    as_of: date_of(facts.as_of),
    disappointments: walk.disappointments(chain, facts),
    unexplained_successes: unexplained_successes(chain, facts),
    results: chain.work.map(work => result_state(facts, work.key, work.title))
      + chain.outcomes.map(outcome => result_state(facts, outcome.key, outcome.title)),
    assumptions: chain.assumptions.map(assumption => assumption_state(facts, assumption)),
    links: chain.links.map(link => link_state(facts, link)),
  }
}

fn unexplained_successes(chain: Chain, facts: Facts) -> List<Success> {
  claim every found in result { has_no_explanation(facts, chain.links, found.outcome) }
  claim every outcome in chain.outcomes {
    if has_no_explanation(facts, chain.links, outcome.key) {
      any found in result { found.outcome == outcome.key }
    }
  }

  chain.outcomes
    .filter(outcome => verdicts.is_unexplained(facts, chain.links, outcome.key))
    .map(outcome => success(chain, facts, outcome.key))
}

fn success(chain: Chain, facts: Facts, outcome: Str) -> Success {
  claim result.outcome == outcome

  since = facts.standing(outcome).met_since() else panic("an unexplained success is achieved")
  absent = chain.links
    .filter(link => link.leads_to == outcome)
    .flat_map(link => link.requires.filter(key => verdicts.rules_out(facts, link, key, since)))
  Success { outcome, without: Set.of(absent).keys() }
}

fn result_state(facts: Facts, key: Str, title: Str) -> ResultState {
  standing = facts.standing(key)
  ResultState {
    key,
    title,
    status: facts.status(key),
    due_on: date_of(facts.due_day(key)),
    achieved_since: if standing is :met(since) { date_of(since) } else { none },
    short_on: if standing is :short(on) { date_of(on) } else { none },
    disputed_on: if standing is :disputed(on) { date_of(on) } else { none },
  }
}

fn assumption_state(facts: Facts, assumption: Assumption) -> AssumptionState {
  status: AssumptionStatus = match facts.standing(assumption.key) {
    :met(_) => :holds
    :short(_) => :broken
    :disputed(_) | :unmeasured => :unknown
  }

  AssumptionState { key: assumption.key, title: assumption.title, status }
}

fn link_state(facts: Facts, link: Link) -> LinkState {
  LinkState {
    key: link.key,
    kind: link.kind,
    verdict: verdicts.verdict(facts, link),
    wait_ends_on: facts.wait_ends(link).map(day => date_of(day)),
  }
}

fn date_of(day: Int) -> Date {
  Date.from_day_number(DayNumber.of(day) else panic("a wait ends within a century of today"))
}
