// A slow, plain reading of the rules in README.md, which shares no logic with the service.
import random
import time { Date, DayNumber }
import ./chain { Amount, Assumption, Chain, Key, Link, Outcome, Site, Target, Work }
import ./facts { Measurement, Observations }
import ./history { Reading }
import ./sites { Surveys }

// A measurement has a `value`, which is made to fit `is_good`. The model itself never reads that.
pub data Entry { key: Text, day: DayNumber, is_good: Bool, value: Amount? }
pub data Model { chain: Chain, entries: List<Entry>, today: DayNumber }

// Few days and few keys, so that ties, disputes and shared causes are common.
pub fn random_model(seed: u64) -> Model {
  var rng = random.new(seed)
  var chain = Chain { work: [], outcomes: [], links: [] }
  var results = List<Key>(), targets = Map<Text, Target>()
  for key in ["w0", "w1"] {
    due_on = Date.from_day_number(rng.below(4))
    targets[key] = random_target(edit rng)
    chain.work.push(Work { key, title: key, unit: "km", target: targets[key], due_on })
    results.push(key)
  }

  for key in ["a0", "a1"] { chain.assumptions.push(Assumption { key, title: key }) }
  for key in ["o0", "o1", "o2", "o3"] {
    targets[key] = random_target(edit rng)
    chain.outcomes.push(Outcome { key, title: key, unit: "km", target: targets[key] })
    for route in 0..=rng.below(2) {
      requires = Set.of([0, 1].map(_ => copy results[rng.below(results.size)])).keys()
      assumes = chain.assumptions.filter(_ => rng.below(4) == 0).map(each => each.key)
      link_key = "{key}-{route}"
      delay_days = rng.below(3)
      chain.links.push(Link {
        key: link_key,
        kind: if rng.below(4) == 0 { "rare" } else { "{key}-kind" },
        requires,
        leads_to: key,
        delay_days,
        assumes,
      })
    }

    results.push(key)
  }

  rng.shuffle(edit chain.outcomes)
  rng.shuffle(edit chain.links)
  keys = results + chain.assumptions.map(each => each.key)
  entries = List.filled_by(rng.below(30), _ => random_entry(edit rng, keys, targets))
  Model { chain, entries, today: 4 + rng.below(10) }
}

fn random_entry(edit rng: random.Rng, keys: [Text], targets: Map<Text, Target>) -> Entry {
  (key, is_good) = (copy keys[rng.below(keys.size)], rng.below(5) < 3)
  value = targets.get(key).map(target => random_value(edit rng, target, is_good))
  Entry { key, day: rng.below(12), is_good, value }
}

// Every link assumes three things, which are checked often, and mostly after the last measurement.
pub fn much_checked_model(seed: u64) -> Model {
  var plain = random_model(seed), rng = random.new(~seed)
  plain.chain.assumptions.push(Assumption { key: "a2", title: "a2" })
  for edit link in plain.chain.links { link.assumes = ["a0", "a1", "a2"] }
  for edit entry in plain.entries { entry.day /= 2 }
  for _ in 0..rng.below(16) {
    (key, day) = ("a{rng.below(3)}", 4 + rng.below(10))
    plain.entries.push(Entry { key, day, is_good: rng.below(3) > 0, value: none })
  }

  Model { ..plain, today: 13 }
}

fn random_target(edit rng: random.Rng) -> Target {
  amounts: [Amount; 3] = [-2.5, 0, 5]
  amount = amounts[rng.below(3)]
  if rng.below(2) == 0 { :at_least(amount) } else { :at_most(amount) }
}

// Most values are on their target, or as close to it as they can be.
fn random_value(edit rng: random.Rng, target: Target, is_good: Bool) -> Amount {
  margins: [Amount; 3] = if is_good { [0, 0.0001, 7] } else { [-0.0001, -0.0001, -7] }
  margin = margins[rng.below(3)]
  match target {
    :at_least(least) => least + margin
    :at_most(most) => most - margin
  }
}

pub fn Model.observations(self) -> Observations {
  var observed = Observations {}
  for entry in @entries {
    if entry.value is some(value) {
      observed.measurements.get_or_insert(entry.key, []).push(Measurement { day: entry.day, value })
    } else {
      observed.checks.get_or_insert(entry.key, [])
        .push(Reading { day: entry.day, is_met: entry.is_good })
    }
  }

  observed
}

pub fn Model.outcome_keys(self) -> List<Text> { @chain.outcomes.map(outcome => outcome.key) }
pub fn Model.result_keys(self) -> List<Text> { @chain.work.map(work => work.key) + @outcome_keys() }

data Diary {
  good_since: Int? = none,
  bad_on: Int? = none,
  was_good: Bool = false,
  was_bad: Bool = false,
}

// Lives through the days one at a time.
fn Model.diary(self, key: Str) -> Diary {
  var diary = Diary {}
  for day in 0..=@today {
    seen = @entries.filter(entry => entry.key == key and entry.day == day)
    if seen.is_empty() { continue }
    (good, bad) = (seen.any(entry => entry.is_good), seen.any(entry => not entry.is_good))
    diary = Diary {
      good_since: if bad { none } else { diary.good_since else day },
      bad_on: if good { none } else { day },
      was_good: diary.was_good or good,
      was_bad: diary.was_bad or bad,
    }
  }

  diary
}

fn Model.links_to(self, key: Str) -> List<Link> {
  @chain.links.filter(link => link.leads_to == key)
}

fn Model.planned(self, key: Str) -> Int {
  if @chain.work.first_where(each => each.key == key) is some(work) {
    return work.due_on.day_number()
  }

  var quickest = Int.max_value()
  for link in @links_to(key) {
    var slowest = 0
    for required in link.requires { slowest = max(slowest, @planned(required)) }
    quickest = min(quickest, slowest + link.delay_days)
  }

  quickest
}

// The model as it was on the first day that decided the link, since its outcome was last measured.
// If no day did, it's today's.
fn Model.when_judged(self, link: Link) -> Model {
  var kept: Model? = none
  for today in 0..=@today {
    if @entries.any(entry => entry.key == link.leads_to and entry.day == today) { kept = none }
    then = Model { ..copy self, today }
    if kept is none and then.decision_today(link) is not none { kept = then }
  }

  kept else self
}

fn Model.decision_today(self, link: Link) -> Text? {
  if @diary(link.leads_to).good_since is some(since) {
    came_without = link.requires.any(key => @was_still_absent(key, since))
    by_then = Model { ..copy self, today: min(@today, since + link.delay_days) }
    was_already_true = link.requires.any(key => not by_then.diary(key).was_good)
    has_worked = @was_seen_working(link) and not came_without and not was_already_true
    return if has_worked { "worked" } else { none }
  }

  if not @has_had_time(link) { return none }
  assumed = link.assumes.map(key => @assumption_for(link, key))
  if assumed.all(status => status == "holds") { return "failed" }
  if assumed.has("broken") { "assumption_broken" } else { none }
}

pub fn Model.wait_ends(self, link: Link) -> Int? { @when_judged(link).wait_ends_today(link) }

fn Model.wait_ends_today(self, link: Link) -> Int? {
  var start = 0
  for key in link.requires { start = max(start, try @diary(key).good_since) }
  for key in link.assumes {
    diary = @diary(key)
    if diary.was_bad and diary.good_since is some(day) { start = max(start, day) }
  }

  start + link.delay_days
}

pub fn Model.is_missed(self, key: Str) -> Bool {
  day = @diary(key).bad_on else return false
  day >= @planned(key) or @links_to(key).any(link => @when_judged(link).has_had_time(link))
}

fn Model.has_had_time(self, link: Link) -> Bool {
  @wait_ends_today(link) is some(end) and @diary(link.leads_to).bad_on is some(day) and day >= end
}

// On some day that the outcome was measured, all that the link requires stood as it does today.
fn Model.was_seen_working(self, link: Link) -> Bool {
  @entries.any(entry => {
    entry.key == link.leads_to and entry.day <= @today and link.requires.all(key => {
      then = Model { ..copy self, today: entry.day }.diary(key).good_since
      then is not none and then == @diary(key).good_since
    })
  })
}

pub fn Model.due(self, key: Str) -> Int {
  var day = @planned(key)
  for link in @links_to(key) { day = min(day, @wait_ends(link) else continue) }
  day
}

pub fn Model.status(self, key: Str) -> Text {
  diary = @diary(key)
  if diary.good_since is not none { return "achieved" }
  if @is_missed(key) { return "missed" }
  if diary.bad_on is not none and @today < @due(key) { "not_due" } else { "unknown" }
}

pub fn Model.assumption_status(self, key: Str) -> Text {
  diary = @diary(key)
  if diary.good_since is not none { return "holds" }
  if diary.bad_on is not none { "broken" } else { "unknown" }
}

// For a link, an assumption is unchecked unless somebody looked once all that it requires was
// there.
fn Model.assumption_for(self, link: Link, key: Str) -> Text {
  is_checked = @entries.any(entry => {
    entry.key == key and entry.day <= @today and link.requires.all(required => {
      @diary(required).good_since is some(since) and since <= entry.day
    })
  })

  if is_checked { @assumption_status(key) } else { "unknown" }
}

pub fn Model.verdict(self, link: Link) -> Text {
  if @when_judged(link).decision_today(link) is some(decision) { return decision }
  if @diary(link.leads_to).good_since is some(since) {
    return if link.requires.any(key => @rules_out(link, key, since)) {
      "bypassed"
    } else {
      "unknown"
    }
  }

  required = link.requires.map(key => @status(key))
  if required.has("missed") { return "blocked" }
  is_in_wait = @wait_ends(link) is some(end) and @today < end
  if is_in_wait or required.has("not_due") { "waiting" } else { "unknown" }
}

// Adds a line for each thing that went wrong, is awaited or has to be checked, at `key` or before.
pub fn Model.add_reasons(self, key: Str, edit reasons: Set<Text>) {
  diary = @diary(key)
  if diary.good_since is not none { return }
  if @status(key) == "unknown" { reasons.add("needed {key}") }
  if key.starts_with("w") and @is_missed(key) {
    reasons.add(if diary.was_good { "lapsed {key}" } else { "undelivered {key}" })
  }

  if @due(key) > @today { return }
  for link in @links_to(key) {
    found = @verdict(link)
    if found != "failed" and found != "assumption_broken" {
      for required in link.requires { @add_reasons(required, edit reasons) }
    }

    if found == "failed" or found == "waiting" { reasons.add("{found} {link.key}") }

    lacks_evidence = found == "unknown" and @wait_ends(link) is not none
    if lacks_evidence and not @has_had_time(link) { reasons.add("needed {key}") }
    for assumed in link.assumes {
      status = @when_judged(link).assumption_for(link, assumed)
      if found == "assumption_broken" and status == "broken" { reasons.add("broken {assumed}") }
      if lacks_evidence and status == "unknown" { reasons.add("needed {assumed}") }
    }
  }
}

// The results that an unexplained success came about without.
pub fn Model.absent_from(self, outcome: Str) -> Set<Text> {
  var absent = Set<Text>()
  since = @diary(outcome).good_since else return absent
  for link in @links_to(outcome) {
    for key in link.requires {
      if @rules_out(link, key, since) { absent.add(key) }
    }
  }

  absent
}

pub fn Model.is_unexplained(self, outcome: Str) -> Bool {
  since = @diary(outcome).good_since else return false
  @links_to(outcome).all(link => link.requires.any(key => @rules_out(link, key, since)))
}

fn Model.rules_out(self, link: Link, key: Str, since: Int) -> Bool {
  was_just_short = @diary(key).bad_on is some(day) and since - day <= link.delay_days
  (@is_missed(key) and not @diary(key).was_good and was_just_short) or @was_still_absent(key, since)
}

fn Model.was_still_absent(self, key: Str, since: Int) -> Bool {
  @entries.any(entry => {
    entry.key == key
      and since <= entry.day <= @today
      and not Model { ..copy self, today: entry.day }.diary(key).was_good
  })
}

// A project that may have sites. `whole` has the chain and the project-wide entries.
pub data SitedModel { whole: Model, entries_at: Map<Text, List<Entry>> = Map() }

pub fn random_sited_model(seed: u64) -> SitedModel {
  var whole = random_model(seed), rng = random.new(~seed)
  var by_site = Set<Text>()
  for key in ["w0", "w1", "a0", "a1", "o0", "o1", "o2", "o3"] {
    needs_site =
      whole.links_to(key).any(link => (link.requires + link.assumes).any(each => by_site.has(each)))
    if needs_site or rng.below(4) == 0 { by_site.add(key) }
  }

  for edit work in whole.chain.work { work.by_site = by_site.has(work.key) }
  for edit outcome in whole.chain.outcomes { outcome.by_site = by_site.has(outcome.key) }
  for edit assumption in whole.chain.assumptions {
    assumption.by_site = by_site.has(assumption.key)
  }

  whole.entries.retain(entry => not by_site.has(entry.key))

  var sited = SitedModel { whole }
  for at, key in ["s2", "s0", "s1"] {
    sited.whole.chain.sites.push(Site { key, title: key })
    sited.redraw_site(at, edit rng)
  }

  sited
}

// Gives one site new targets, dates and entries.
pub fn SitedModel.redraw_site(edit self, at: Size, edit rng: random.Rng) {
  var site = Site { ..copy @whole.chain.sites[at], targets: Map(), due_on: Map() }
  var targets = Map<Text, Target>()
  for work in @whole.chain.work.filter(each => each.by_site) {
    targets[work.key] = work.target
    if rng.below(2) == 0 { site.due_on[work.key] = Date.from_day_number(rng.below(8)) }
  }

  for outcome in @whole.chain.outcomes.filter(each => each.by_site) {
    targets[outcome.key] = outcome.target
  }

  for key in targets.keys().filter(_ => rng.below(2) == 0) {
    targets[key] = random_target(edit rng)
    site.targets[key] = targets[key]
  }

  keys = targets.keys()
    + @whole.chain.assumptions.filter(each => each.by_site).map(each => Text(each.key))
  @entries_at[site.key] =
    List.filled_by(rng.below(4 * keys.size + 1), _ => random_entry(edit rng, keys, targets))
  @whole.chain.sites[at] = site
}

// The site as a project of its own, with its targets and dates, its entries and the project's.
pub fn SitedModel.at(self, site: Site) -> Model {
  var own = copy @whole
  own.entries += @entries_at[site.key]
  for edit work in own.chain.work {
    work.target = site.targets.get(work.key) else work.target
    work.due_on = site.due_on.get(work.key) else work.due_on
  }

  for edit outcome in own.chain.outcomes {
    outcome.target = site.targets.get(outcome.key) else outcome.target
  }

  own
}

pub fn SitedModel.site_links(self) -> List<Link> {
  @whole.chain.links.filter(
    link => @whole.chain.outcomes.any(each => each.key == link.leads_to and each.by_site)
  )
}

// The project as it would be if it had nothing by site.
pub fn SitedModel.project_wide(self) -> Model {
  var rest = copy @whole
  rest.chain.work.retain(work => not work.by_site)
  rest.chain.outcomes.retain(outcome => not outcome.by_site)
  rest.chain.assumptions.retain(assumption => not assumption.by_site)
  rest.chain.links.retain(link => not @site_links().has(link))
  rest
}

pub fn SitedModel.surveys(self) -> Surveys {
  var surveys = Surveys { project_wide: @whole.observations() }
  for site, entries in @entries_at {
    surveys.by_site[site] = Model { ..copy @whole, entries }.observations()
  }

  surveys
}

pub data Pair { from: Text, to: Text }

// Each `from` and `to` may be a kind that random chains use, or one that they never do.
pub fn random_merge(seed: u64) -> List<Pair> {
  var rng = random.new(seed)
  var kinds: List<Text> = ["o0-kind", "o1-kind", "o2-kind", "o3-kind", "rare", "new", "unused"]
  rng.shuffle(edit kinds)
  kinds[2..3 + rng.below(5)].map(from => Pair { from, to: kinds[rng.below(2)] })
}

// The kinds that each row of the tally includes, by the row's name.
pub fn tally_rows(models: [SitedModel], merge: [Pair]) -> Map<Text, List<Text>> {
  var rows = Map<Text, List<Text>>()
  for link in models.flat_map(sited => sited.whole.chain.links) { rows[link.kind] = [link.kind] }
  for pair in merge {
    if rows.swap_remove(pair.from) is some(moved) { rows.get_or_insert(pair.to, []).append(moved) }
  }

  rows
}

// Where the project goes in the row that includes these kinds, or none if it uses none of them.
pub fn SitedModel.tallied_as(self, kinds: [Text]) -> Text? {
  rest = @project_wide()
  column_for(rest.verdicts_of(rest.chain.links, kinds) + @sites_tallied_as(kinds))
}

pub fn SitedModel.sites_tallied_as(self, kinds: [Text]) -> List<Text> {
  @whole.chain.sites.filter_map(site => column_for(@at(site).verdicts_of(@site_links(), kinds)))
}

fn Model.verdicts_of(self, links: [Link], kinds: [Text]) -> List<Text> {
  links.filter(link => kinds.has(link.kind)).map(link => @verdict(link))
}

fn column_for(found: [Text]) -> Text? {
  if found.is_empty() { return none }
  if found.has("failed") { "failed" } else if found.has("worked") { "worked" } else { "undecided" }
}
