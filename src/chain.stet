// A project's expected chain of results, as its team records it.
import graph
import json { Json }
import time { Date, DayNumber }

// Names a part of a chain, or a kind of link. With only one way to spell it, the same kind in two
// projects can't be split by a capital or a space.
pub type Key = Text
  where 1 <= it.size <= 64 and it.bytes.all(b => b is 'a'..='z' | '0'..='9' | '-'),
    "must be 1 to 64 lower-case letters, digits or hyphens"

pub type Title = Text where 1 <= it.char_count() <= 300
pub type Unit = Text where 1 <= it.char_count() <= 60
pub type Amount = Decimal(4)
pub type Delay = Int where 0 <= it <= 36_500
pub type Target = at_least(Amount) | at_most(Amount)

// A result is either work, which the project delivers itself, or an outcome, which links lead to.
pub data Work { key: Key, title: Title, unit: Unit, target: Target, due_on: Date }
pub data Outcome { key: Key, title: Title, unit: Unit, target: Target }

// A condition outside the project's control.
pub data Assumption { key: Key, title: Title }

type Required = List<Key> where 1 <= it.size <= 20
type Assumed = List<Key> where it.size <= 20

// Once everything in `requires` is achieved, `leads_to` should follow within the delay, as long as
// everything in `assumes` holds. Several links to one outcome are separate routes to it.
pub data Link {
  key: Key,
  kind: Key,
  requires: Required,
  leads_to: Key,
  delay_days: Delay,
  assumes: Assumed = [],
}

const max_parts = 200

type WorkList = List<Work> where it.size <= max_parts
type OutcomeList = List<Outcome> where it.size <= max_parts
type AssumptionList = List<Assumption> where it.size <= max_parts
type LinkList = List<Link> where it.size <= max_parts

pub data Chain {
  work: WorkList,
  outcomes: OutcomeList,
  assumptions: AssumptionList = [],
  links: LinkList,
}

pub Chain is Json { is_saved = true }

pub fn Target.is_met_by(self, value: Amount) -> Bool {
  claim if self is :at_least(least) { result == not (value < least) }
  claim if self is :at_most(most) { result == not (value > most) }

  match self {
    :at_least(least) => value >= least
    :at_most(most) => value <= most
  }
}

// What a piece of evidence is about.
pub type Subject = result(unit: Text) | assumption

pub fn Chain.subject(self, key: Str) -> Subject? {
  if @work.first_where(each => each.key == key) is some(work) { return :result(work.unit) }
  if @outcomes.first_where(each => each.key == key) is some(outcome) {
    return :result(outcome.unit)
  }

  if @assumptions.any(each => each.key == key) { :assumption } else { none }
}

pub table Problem   | message: Literal {
  repeated_key      | "This key is used twice."
  not_a_result      | "This isn't the key of any work or outcome."
  not_an_outcome    | "This isn't the key of an outcome."
  not_an_assumption | "This isn't the key of an assumption."
  no_link           | "No link leads to this outcome."
  cycle             | "This outcome depends on itself."
  too_late          | "This outcome would be due after the year 9999."
}

// `field` is a path in the chain's JSON, such as links[2].requires[0].
pub data Flaw { problem: Problem, field: Text }

// No two results or assumptions share a key, so evidence can only be about one of them.
pub spec fn Chain.subjects_differ(self) -> Bool {
  @work.all_distinct(work => work.key)
    and @outcomes.all_distinct(outcome => outcome.key)
    and (every work in @work {
      every outcome in @outcomes { work.key != outcome.key }
    })
    and every assumption in @assumptions {
      (every work in @work { work.key != assumption.key })
        and every outcome in @outcomes { outcome.key != assumption.key }
    }
}

pub spec fn Chain.links_lead_to_outcomes(self) -> Bool {
  every link in @links {
    any outcome in @outcomes { outcome.key == link.leads_to }
  }
}

// Returns the day on which each result is due if all of the work is on time. An outcome is due as
// soon as its quickest link should have produced it. Fails with a Flaw if the chain makes no sense.
pub fn Chain.schedule(self) -> Map<Text, DayNumber> {
  claim if succeeds { @subjects_differ() and @links_lead_to_outcomes() }
  claim if succeeds {
    every work in @work { result.get(work.key) == some(work.due_on.day_number()) }
  }

  @check_keys_differ()
  @check_links()

  var due = Map<Text, DayNumber>()
  for work in @work { due[work.key] = work.due_on.day_number() }
  for index in @outcome_order() {
    key = @outcomes[index].key
    routes = @links.filter(link => link.leads_to == key).map(link => link.planned_day(due))
    quickest = routes.min() else fail Flaw { problem: :no_link, field: "outcomes[{index}]" }
    due[key] = DayNumber.of(quickest)
      else fail Flaw { problem: :too_late, field: "outcomes[{index}]" }
  }

  due
}

fn Link.planned_day(self, due: Map<Text, DayNumber>) -> Int {
  days = @requires.map(key => due.get(key) else panic("earlier results are scheduled first"))
  @delay_days + (days.max() else panic("a link requires at least one result"))
}

fn Chain.check_keys_differ(self) {
  claim if succeeds { @subjects_differ() }

  var seen = Set<Text>()
  add_new_keys(edit seen, "work", @work.map(work => work.key))
  add_new_keys(edit seen, "outcomes", @outcomes.map(outcome => outcome.key))
  add_new_keys(edit seen, "assumptions", @assumptions.map(assumption => assumption.key))
  add_new_keys(edit seen, "links", @links.map(link => link.key))
}

fn add_new_keys(edit seen: Set<Text>, field: Str, keys: [Key]) {
  claim if succeeds { keys.all_distinct(key => key) }
  claim if succeeds {
    every key in keys { seen.has(key) and not (old seen).has(key) }
  }

  claim every key in old seen { seen.has(key) }

  for index, key in keys {
    if not seen.add(key) {
      fail Flaw { problem: :repeated_key, field: "{field}[{index}]" }
    }
  }
}

fn Chain.check_links(self) {
  claim if succeeds { @links_lead_to_outcomes() }

  outcomes = Set.of(@outcomes.map(outcome => outcome.key))
  results = outcomes.union(Set.of(@work.map(work => work.key)))
  assumptions = Set.of(@assumptions.map(assumption => assumption.key))
  for index, link in @links {
    if not outcomes.has(link.leads_to) {
      fail Flaw { problem: :not_an_outcome, field: "links[{index}].leads_to" }
    }

    check_references("links[{index}].requires", link.requires, results, :not_a_result)
    check_references("links[{index}].assumes", link.assumes, assumptions, :not_an_assumption)
  }
}

fn check_references(field: Str, keys: [Key], known: Set<Key>, problem: Problem) {
  if keys.find_where(key => not known.has(key)) is some(index) {
    fail Flaw { problem, field: "{field}[{index}]" }
  }

  var seen = Set<Text>()
  add_new_keys(edit seen, field, keys)
}

// Returns the outcomes' positions, each after those of the outcomes that it depends on.
fn Chain.outcome_order(self) -> List<u32> {
  dependencies = graph.Graph.of(@outcomes, (edges, outcome) => {
    for link in @links {
      if link.leads_to != outcome.key { continue }
      edges.add_all(link.requires.filter_map(key => @outcomes.find_where(each => each.key == key)))
    }
  })

  dependencies.reverse_toposort() catch cycle {
    fail Flaw { problem: :cycle, field: "outcomes[{cycle.nodes[0]}]" }
  }
}
