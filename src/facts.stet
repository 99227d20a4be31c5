// A chain set against its evidence on one day: what each result's status is.
import time { DayNumber }
import ./chain { Amount, Chain, Link, Target, Targets }
import ./decisions { is_judgment_day }
import ./history { History, Reading, Standing, is_met_since, is_short_since }
import ./waits { Histories }

pub data Measurement { day: DayNumber, value: Amount }

// One site's evidence, or the project-wide evidence, by the key of its subject.
pub data Observations {
  measurements: Map<Text, List<Measurement>> = Map(),
  checks: Map<Text, List<Reading>> = Map(),
}

spec fn Observations.measured(self, key: Str) -> [Measurement] {
  if @measurements.get(key) is some(found) { found } else { [] }
}

spec fn Observations.checked(self, key: Str) -> [Reading] {
  if @checks.get(key) is some(found) { found } else { [] }
}

// `not_due` is short of its target, with time left.
pub type Status = achieved | missed | not_due | unknown

pub type Facts {
  pub readonly as_of: DayNumber,
  pub readonly histories: Histories,
  judged: Map<Link, DayNumber>,
  pub readonly due: Map<Text, Int>,
}
  // Nothing that was observed after `as_of` can bear on a report.
  claim @histories.ends_by(@as_of)
  claim every link, day in @judged { is_judgment_day(@histories, link, @as_of, day) }

// A result's readings are its measurements up to `as_of`, each set against its target.
spec fn Observations.readings(self, key: Str, target: Target, as_of: Int) -> [Reading] {
  @measured(key)
    .filter(each => each.day <= as_of)
    .map(each => Reading { day: each.day, is_met: target.is_met_by(each.value) })
}

// Each part of the chain has just these observations up to `as_of`. A result goes by its target in
// `targets`, or else by the chain's.
pub spec fn Facts.are_from(self, observed: Observations, chain: Chain, targets: Targets) -> Bool {
  (every work in chain.work {
    @readings(work.key)
      == observed.readings(work.key, targets.get(work.key) else work.target, @as_of)
  })
    and (every outcome in chain.outcomes {
      @readings(outcome.key)
        == observed.readings(outcome.key, targets.get(outcome.key) else outcome.target, @as_of)
    })
    and every assumption in chain.assumptions {
      @readings(assumption.key)
        == observed.checked(assumption.key).filter(check => check.day <= @as_of)
    }
}

// An outcome is due by the end of any wait that leads to it.
pub spec fn Facts.are_due_by_waits(self, links: [Link]) -> Bool {
  every link in links {
    if @wait(link) is some(end) { @due.get(link.leads_to) is some(due) and due <= end }
  }
}

pub spec fn Facts.agree_on(self, other: Facts, key: Str) -> Bool {
  @history(key) == other.history(key) and @due.get(key) == other.due.get(key)
}

// Leaves out whatever was observed after `as_of`.
pub fn Facts.new(chain: Chain, observed: Observations, as_of: DayNumber) -> Facts {
  claim chain.subjects_differ() and chain.links_lead_to_outcomes()
  claim result.as_of == as_of and result.are_from(observed, chain, Map())
  claim every work in chain.work { result.due.get(work.key) == some(work.due_on.day_number()) }
  claim result.are_due_by_waits(chain.links)

  planned = chain.schedule() catch _ { panic("a chain is checked before it's saved") }
  histories = Histories { by_key: observed.histories(chain, Map(), as_of) }
  judge(chain, histories, as_of, planned, chain.links)
}

// The facts about the whole chain at one site. `local`, which is its by-site part, takes that
// site's evidence, targets and planned days, and the other parts keep their histories and their due
// days. Every link is then judged afresh. sites.no_site_sways shows that this changes no
// project-wide one.
pub fn Facts.at_site(
  self,
  chain: Chain,
  local: Chain,
  observed: Observations,
  targets: Targets,
  planned: Map<Text, DayNumber>,
) -> Facts {
  proved require local.subjects_differ(), local.links_lead_to_outcomes()
  claim result.as_of == @as_of and result.are_from(observed, local, targets)
  claim every work in local.work {
    if planned.get(work.key) is some(day) { result.due.get(work.key) == some(day) }
  }

  claim result.are_due_by_waits(local.links)
  claim every key: Text { local.has_subject(key) or result.agree_on(self, key) }

  own = observed.histories(local, targets, @as_of)
  histories = Histories { by_key: overlaid(@histories.by_key, own) }
  var facts = judge(chain, histories, @as_of, planned, local.links)
  facts.due = overlaid(@due, facts.due.filter((key, _) => own.has(key)))
  facts
}

// Judges all of the chain's links by these histories. A result is due on its planned day, or at the
// end of the wait of one of `links` if that's sooner. So early delivery brings an outcome forward.
// Late delivery doesn't put it back, since an outcome that slipped is a disappointment to explain.
fn judge(
  chain: Chain,
  take histories: Histories,
  as_of: DayNumber,
  planned: Map<Text, DayNumber>,
  links: [Link],
) -> Facts {
  proved require histories.ends_by(as_of)
  claim result.as_of == as_of and identical(result.histories, old histories)
  claim result.are_due_by_waits(links)
  claim every key, day in planned {
    if every link in links { link.leads_to != key } { result.due.get(key) == some(day) }
  }

  judged = decisions.judgment_days(chain, histories, as_of)
  var facts = Facts { as_of, histories, judged, due: Map() }
  for key, day in planned { facts.due[key] = day }
  for link in links {
    end = facts.wait_ends(link) else continue
    facts.due[link.leads_to] = min(end, facts.due[link.leads_to])
  }

  facts
}

// Returns `base`, with the entries of `newer` in place of any that have the same keys.
fn overlaid<V: Copy + Equal>(take base: Map<Text, V>, newer: Map<Text, V>) -> Map<Text, V> {
  claim every key: Text {
    identical(result.get(key), if newer.has(key) { newer.get(key) } else { (old base).get(key) })
  }

  for key, value in newer { base[key] = value }
  base
}

fn Observations.histories(
  self,
  chain: Chain,
  targets: Targets,
  as_of: DayNumber,
) -> Map<Text, History> {
  proved require chain.subjects_differ()
  claim every _, past in result {
    every seen in past.readings { seen.day <= as_of }
  }

  claim every work in chain.work {
    result.get(work.key) is some(past)
      and past.readings == @readings(work.key, targets.get(work.key) else work.target, as_of)
  }

  claim every outcome in chain.outcomes {
    result.get(outcome.key) is some(past)
      and past.readings
        == @readings(outcome.key, targets.get(outcome.key) else outcome.target, as_of)
  }

  claim every assumption in chain.assumptions {
    result.get(assumption.key) is some(past)
      and past.readings == @checked(assumption.key).filter(check => check.day <= as_of)
  }

  claim every key, _ in result { chain.has_subject(key) }

  var histories = Map<Text, History>()
  for work in chain.work {
    target = targets.get(work.key) else work.target
    histories[work.key] = @result_history(work.key, target, as_of)
  }

  for outcome in chain.outcomes {
    target = targets.get(outcome.key) else outcome.target
    histories[outcome.key] = @result_history(outcome.key, target, as_of)
  }

  for assumption in chain.assumptions {
    histories[assumption.key] = @assumption_history(assumption.key, as_of)
  }

  histories
}

fn Observations.result_history(self, key: Str, target: Target, as_of: DayNumber) -> History {
  claim result.readings == @readings(key, target, as_of)
  claim every seen in result.readings { seen.day <= as_of }

  by_then = (@measurements.get(key) else []).filter(each => each.day <= as_of)
  History(by_then.map(each => Reading { day: each.day, is_met: target.is_met_by(each.value) }))
}

fn Observations.assumption_history(self, key: Str, as_of: DayNumber) -> History {
  claim result.readings == @checked(key).filter(check => check.day <= as_of)

  History((@checks.get(key) else []).filter(check => check.day <= as_of))
}

pub fn Facts.history(self, key: Str) -> read History { @histories.of(key) }
pub fn Facts.standing(self, key: Str) -> Standing { @history(key).standing }
pub spec fn Facts.readings(self, key: Str) -> [Reading] { @history(key).readings }

pub fn Facts.due_day(self, result_key: Str) -> Int {
  @due.get(result_key) else panic("every result is scheduled")
}

// Returns the day whose evidence one of the chain's links is judged by. It's `as_of`, unless an
// earlier day settled the link.
pub fn Facts.judged_on(self, link: Link) -> DayNumber {
  claim result == @day_of(link) and is_judgment_day(@histories, link, @as_of, result)

  // No measurement of its outcome is left out.
  claim every seen in @readings(link.leads_to) { seen.day <= result }

  @judged.get(link) else panic("every link of the chain is judged")
}

pub fn Facts.wait_ends(self, link: Link) -> Int? { @histories.wait_ends(link, @judged_on(link)) }

// These are for claims, which can't rely on a call that may panic.
pub spec fn Facts.day_of(self, link: Link) -> Int { @judged.get(link) else @as_of }
pub spec fn Facts.wait(self, link: Link) -> Int? { @histories.wait_ends(link, @day_of(link)) }

pub spec fn Facts.assumed(self, link: Link, key: Str) -> Standing {
  @histories.assumed(link, key, @day_of(link))
}

pub proof fn stands_as_of(facts: Facts, key: Str) {
  claim facts.histories.standing(key, facts.as_of) == facts.standing(key)
}

pub spec fn Facts.is_due(self, key: Str) -> Bool { @due.get(key) is some(due) and due <= @as_of }

pub spec fn Facts.is_missed(self, key: Str) -> Bool {
  @standing(key) is :short(on) and @due.get(key) is some(due) and due <= on
}

pub spec fn Facts.has_time_left(self, key: Str) -> Bool {
  @standing(key) is :short(_) and @due.get(key) is some(due) and @as_of < due
}

// A result that was short before it was due, as in a baseline survey, hasn't been missed.
pub fn Facts.status(self, key: Str) -> Status {
  claim if @readings(key).is_empty() { result is :unknown }
  claim (result is :achieved)
    == any reading in @readings(key) { is_met_since(@readings(key), reading.day) }
  claim (result is :missed) == any reading in @readings(key) {
    is_short_since(@readings(key), reading.day) and reading.day >= @due_day(key)
  }

  claim (result is :missed) == @is_missed(key)
  claim (result is :not_due) == @has_time_left(key)

  due = @due_day(key)
  match @standing(key) {
    :met(_) => :achieved
    :short(on) if on >= due => :missed
    :short(_) if @as_of < due => :not_due
    :short(_) | :disputed(_) | :unmeasured => :unknown
  }
}
