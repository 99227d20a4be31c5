// A project's expected chain of results, as its team records it.
import graph
import json { Json }
import time { Date, DayNumber }

// Names a part of a chain, or a kind of link. With only one way to spell it, the same kind in two
// projects can't be split by a capital or a space.
pub type Key = Text
  where 1 <= it.size <= 64 and it.bytes.all(b => b is 'a'..='z' | '0'..='9' | '-'),
    "must be 1 to 64 lower-case letters, digits or hyphens"

pub type Title = Text where 1 <= it.char_count() <= 300
pub type Unit = Text where 1 <= it.char_count() <= 60
pub type Amount = Decimal(4)
pub type Delay = Int where 0 <= it <= 36_500
pub type Target = at_least(Amount) | at_most(Amount)
pub type Targets = Map<Text, Target>

// A result is either work, which the project delivers itself, or an outcome, which links lead to.
// A part that's `by_site` is observed and judged at each site. Any other is project-wide.
pub data Work {
  key: Key,
  title: Title,
  unit: Unit,
  target: Target,
  due_on: Date,
  by_site: Bool = false,
}

pub data Outcome { key: Key, title: Title, unit: Unit, target: Target, by_site: Bool = false }

// A condition outside the project's control.
pub data Assumption { key: Key, title: Title, by_site: Bool = false }

type Required = List<Key> where 1 <= it.size <= 20
type Assumed = List<Key> where it.size <= 20

// Once everything in `requires` is achieved, `leads_to` should follow within the delay, as long as
// everything in `assumes` holds. Several links to one outcome are separate routes to it.
pub data Link {
  key: Key,
  kind: Key,
  requires: Required,
  leads_to: Key,
  delay_days: Delay,
  assumes: Assumed = [],
}

// A place that the project serves. Its own targets and dates go by their results' keys.
pub data Site { key: Key, title: Title, targets: Targets = Map(), due_on: Map<Text, Date> = Map() }

const max_parts = 200
const max_sites = 50

type WorkList = List<Work> where it.size <= max_parts
type OutcomeList = List<Outcome> where it.size <= max_parts
type AssumptionList = List<Assumption> where it.size <= max_parts
type LinkList = List<Link> where it.size <= max_parts
type SiteList = List<Site> where it.size <= max_sites

pub data Chain {
  work: WorkList,
  outcomes: OutcomeList,
  assumptions: AssumptionList = [],
  links: LinkList,
  sites: SiteList = [],
}

pub Chain is Json { is_saved = true }

pub fn Target.is_met_by(self, value: Amount) -> Bool {
  claim if self is :at_least(least) { result == not (value < least) }
  claim if self is :at_most(most) { result == not (value > most) }

  match self {
    :at_least(least) => value >= least
    :at_most(most) => value <= most
  }
}

// What a piece of evidence is about.
pub data Subject { kind: SubjectKind, by_site: Bool }
pub type SubjectKind = result(unit: Text) | assumption

pub fn Chain.subject(self, key: Str) -> Subject? {
  if @work.first_where(each => each.key == key) is some(work) {
    return Subject { kind: :result(work.unit), by_site: work.by_site }
  }

  if @outcomes.first_where(each => each.key == key) is some(outcome) {
    return Subject { kind: :result(outcome.unit), by_site: outcome.by_site }
  }

  assumption = try @assumptions.first_where(each => each.key == key)
  Subject { kind: :assumption, by_site: assumption.by_site }
}

pub fn Chain.site(self, key: Str) -> read Site? { @sites.first_where(site => site.key == key) }

pub spec fn Chain.has_subject(self, key: Str) -> Bool {
  (any work in @work { work.key == key })
    or (any outcome in @outcomes { outcome.key == key })
    or any assumption in @assumptions { assumption.key == key }
}

pub spec fn Chain.is_by_site(self, key: Str) -> Bool {
  (any work in @work { work.by_site and work.key == key })
    or (any outcome in @outcomes { outcome.by_site and outcome.key == key })
    or any assumption in @assumptions { assumption.by_site and assumption.key == key }
}

fn Chain.by_site_keys(self) -> Set<Key> {
  claim every key: Key { result.has(key) == @is_by_site(key) }

  Set.of(
    @work.filter(work => work.by_site).map(work => work.key)
      + @outcomes.filter(outcome => outcome.by_site).map(outcome => outcome.key)
      + @assumptions.filter(assumption => assumption.by_site).map(assumption => assumption.key)
  )
}

// It has just what's by site in `whole`, or just what's project-wide. A link is by site if its
// outcome is.
pub spec fn Chain.is_part_of(self, whole: Chain, by_site: Bool) -> Bool {
  @work == whole.work.filter(work => work.by_site == by_site)
    and @outcomes == whole.outcomes.filter(outcome => outcome.by_site == by_site)
    and @assumptions == whole.assumptions.filter(assumption => assumption.by_site == by_site)
    and @links == whole.links.filter(link => whole.is_by_site(link.leads_to) == by_site)
}

pub fn Chain.only(self, by_site: Bool) -> Chain {
  claim result.is_part_of(self, by_site)
  claim if @subjects_differ() and @links_lead_to_outcomes() {
    result.subjects_differ() and result.links_lead_to_outcomes()
  }

  keys = @by_site_keys()
  Chain {
    work: @work.filter(work => work.by_site == by_site),
    outcomes: @outcomes.filter(outcome => outcome.by_site == by_site),
    assumptions: @assumptions.filter(assumption => assumption.by_site == by_site),
    links: @links.filter(link => keys.has(link.leads_to) == by_site),
  }
}

pub table Problem   | message: Literal {
  repeated_key      | "This key is used twice."
  not_a_result      | "This isn't the key of any work or outcome."
  not_an_outcome    | "This isn't the key of an outcome."
  not_an_assumption | "This isn't the key of an assumption."
  no_link           | "No link leads to this outcome."
  cycle             | "This outcome depends on itself."
  too_late          | "This outcome would be due after the year 9999."
  no_sites          | "Something is by site, so there has to be a site."
  not_by_site       | "A site can only have targets for by-site results, and dates for by-site work."
  needs_site        | "This is by site, so the link's outcome has to be too."
}

// `field` is a path in the chain's JSON, such as links[2].requires[0].
pub data Flaw { problem: Problem, field: Text }

// No two results or assumptions share a key, so evidence can only be about one of them.
pub spec fn Chain.subjects_differ(self) -> Bool {
  @work.all_distinct(work => work.key)
    and @outcomes.all_distinct(outcome => outcome.key)
    and (every work in @work {
      every outcome in @outcomes { work.key != outcome.key }
    })
    and every assumption in @assumptions {
      (every work in @work { work.key != assumption.key })
        and every outcome in @outcomes { outcome.key != assumption.key }
    }
}

pub spec fn Chain.links_lead_to_outcomes(self) -> Bool {
  every link in @links {
    any outcome in @outcomes { outcome.key == link.leads_to }
  }
}

// No project-wide link requires or assumes something by site.
pub spec fn Chain.keeps_sites_apart(self) -> Bool {
  every link in @links {
    @is_by_site(link.leads_to)
      or ((every key in link.requires { not @is_by_site(key) })
        and every key in link.assumes { not @is_by_site(key) })
  }
}

// Fails with a Flaw if the chain makes no sense, as a whole or at any site.
pub fn Chain.check(self) {
  claim if succeeds { @keeps_sites_apart() }

  _ = @schedule()
  @check_sites()
  routes = @routes()
  for site in @sites { _ = @due_days(routes, site.due_on) }
}

// Returns the day on which each result is due if all of the work is on time, by the chain's own
// dates. Fails with a Flaw if its keys or its links make no sense.
pub fn Chain.schedule(self) -> Map<Text, DayNumber> {
  claim if succeeds { @subjects_differ() and @links_lead_to_outcomes() }
  claim if succeeds {
    every work in @work { result.get(work.key) == some(work.due_on.day_number()) }
  }

  @check_keys_differ()
  @check_links()
  @due_days(@routes(), Map())
}

// Like `schedule`, with some of the work's dates replaced. An outcome is due as soon as its
// quickest link should have produced it.
pub fn Chain.due_days(self, routes: [Routes], dates: Map<Text, Date>) -> Map<Text, DayNumber> {
  claim if succeeds and @subjects_differ() {
    every work in @work {
      result.get(work.key) == some((dates.get(work.key) else work.due_on).day_number())
    }
  }

  var due = Map<Text, DayNumber>()
  for work in @work {
    due[work.key] = (dates.get(work.key) else work.due_on).day_number()
  }

  for each in routes {
    index = each.outcome
    quickest = each.links.map(at => @links[at].planned_day(due)).min()
      else fail Flaw { problem: :no_link, field: "outcomes[{index}]" }
    due[@outcomes[index].key] = DayNumber.of(quickest)
      else fail Flaw { problem: :too_late, field: "outcomes[{index}]" }
  }

  due
}

fn Link.planned_day(self, due: Map<Text, DayNumber>) -> Int {
  days = @requires.map(key => due.get(key) else panic("earlier results are scheduled first"))
  @delay_days + (days.max() else panic("a link requires at least one result"))
}

fn Chain.check_keys_differ(self) {
  claim if succeeds { @subjects_differ() }

  var seen = Set<Text>()
  add_new_keys(edit seen, "work", @work.map(work => work.key))
  add_new_keys(edit seen, "outcomes", @outcomes.map(outcome => outcome.key))
  add_new_keys(edit seen, "assumptions", @assumptions.map(assumption => assumption.key))
  add_new_keys(edit seen, "links", @links.map(link => link.key))
  add_new_keys(edit seen, "sites", @sites.map(site => site.key))
}

fn add_new_keys(edit seen: Set<Text>, field: Str, keys: [Key]) {
  claim if succeeds { keys.all_distinct(key => key) }
  claim if succeeds {
    every key in keys { seen.has(key) and not (old seen).has(key) }
  }

  claim every key in old seen { seen.has(key) }

  for index, key in keys {
    if not seen.add(key) {
      fail Flaw { problem: :repeated_key, field: "{field}[{index}]" }
    }
  }
}

fn Chain.check_links(self) {
  claim if succeeds { @links_lead_to_outcomes() }

  outcomes = Set.of(@outcomes.map(outcome => outcome.key))
  results = outcomes.union(Set.of(@work.map(work => work.key)))
  assumptions = Set.of(@assumptions.map(assumption => assumption.key))
  for index, link in @links {
    if not outcomes.has(link.leads_to) {
      fail Flaw { problem: :not_an_outcome, field: "links[{index}].leads_to" }
    }

    check_references("links[{index}].requires", link.requires, results, :not_a_result)
    check_references("links[{index}].assumes", link.assumes, assumptions, :not_an_assumption)
  }
}

fn check_references(field: Str, keys: [Key], known: Set<Key>, problem: Problem) {
  if keys.find_where(key => not known.has(key)) is some(index) {
    fail Flaw { problem, field: "{field}[{index}]" }
  }

  var seen = Set<Text>()
  add_new_keys(edit seen, field, keys)
}

fn Chain.check_sites(self) {
  claim if succeeds { @keeps_sites_apart() }

  by_site = @by_site_keys()
  if @sites.is_empty() and not by_site.is_empty() {
    fail Flaw { problem: :no_sites, field: "sites" }
  }

  work = by_site.intersection(Set.of(@work.map(each => each.key)))
  results = by_site.difference(Set.of(@assumptions.map(each => each.key)))
  for index, site in @sites {
    check_by_site("sites[{index}].targets", site.targets.keys(), results)
    check_by_site("sites[{index}].due_on", site.due_on.keys(), work)
  }

  for index, link in @links {
    if by_site.has(link.leads_to) { continue }
    check_project_wide("links[{index}].requires", link.requires, by_site)
    check_project_wide("links[{index}].assumes", link.assumes, by_site)
  }
}

fn check_by_site(field: Str, keys: [Text], by_site: Set<Key>) {
  if keys.first_where(key => not by_site.has(key)) is some(key) {
    fail Flaw { problem: :not_by_site, field: "{field}.{key}" }
  }
}

fn check_project_wide(field: Str, keys: [Key], by_site: Set<Key>) {
  if keys.find_where(key => by_site.has(key)) is some(index) {
    fail Flaw { problem: :needs_site, field: "{field}[{index}]" }
  }
}

// The position of an outcome, and those of the links that lead to it.
pub type Routes { outcome: Size, links: List<Size> }

// Returns each outcome's routes, after those of the outcomes that it depends on.
pub fn Chain.routes(self) -> List<Routes> {
  var positions = Map<Text, Size>(), links_to = List.filled(@outcomes.size, List<Size>())
  for at, outcome in @outcomes { positions[outcome.key] = at }
  for at, link in @links { links_to[positions[link.leads_to]].push(at) }

  dependencies = graph.Graph.of(links_to, (edges, links) => {
    for at in links {
      edges.add_all(@links[at].requires.filter_map(key => positions.get(key)))
    }
  })

  order = dependencies.reverse_toposort() catch cycle {
    fail Flaw { problem: :cycle, field: "outcomes[{cycle.nodes[0]}]" }
  }

  order.map(outcome => Routes { outcome, links: links_to[outcome] })
}
