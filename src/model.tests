// A slow, plain reading of the rules in README.md, which shares no logic with the service.
import random
import time { Date, DayNumber }
import ./chain { Assumption, Chain, Key, Link, Outcome, Work }
import ./facts { Measurement, Observations }
import ./history { Reading }

pub data Entry { key: Text, day: DayNumber, is_good: Bool }
pub data Model { chain: Chain, entries: List<Entry>, today: DayNumber }

// Few days and few keys, so that ties, disputes and shared causes are common.
pub fn random_model(seed: u64) -> Model {
  var rng = random.new(seed)
  var chain = Chain { work: [], outcomes: [], links: [] }
  var results = List<Key>()
  for key in ["w0", "w1"] {
    due_on = Date.from_day_number(rng.below(4))
    chain.work.push(Work { key, title: key, unit: "km", target: :at_least(5), due_on })
    results.push(key)
  }

  for key in ["a0", "a1"] { chain.assumptions.push(Assumption { key, title: key }) }
  for key in ["o0", "o1", "o2", "o3"] {
    chain.outcomes.push(Outcome { key, title: key, unit: "km", target: :at_least(5) })
    for route in 0..=rng.below(2) {
      requires = Set.of([0, 1].map(_ => copy results[rng.below(results.size)])).keys()
      assumes = chain.assumptions.filter(_ => rng.below(4) == 0).map(each => each.key)
      link_key = "{key}-{route}"
      delay_days = rng.below(3)
      chain.links.push(Link {
        key: link_key,
        kind: "k",
        requires,
        leads_to: key,
        delay_days,
        assumes,
      })
    }

    results.push(key)
  }

  rng.shuffle(edit chain.outcomes)
  rng.shuffle(edit chain.links)
  keys = results + chain.assumptions.map(each => each.key)
  entries = List.filled_by(rng.below(30), _ => {
    Entry { key: keys[rng.below(keys.size)], day: rng.below(12), is_good: rng.below(5) < 3 }
  })

  Model { chain, entries, today: 4 + rng.below(10) }
}

pub fn Model.observations(self) -> Observations {
  var observed = Observations {}
  for entry in @entries {
    if entry.key.starts_with("a") {
      observed.checks.get_or_insert(entry.key, [])
        .push(Reading { day: entry.day, is_met: entry.is_good })
    } else {
      measurement = Measurement { day: entry.day, value: if entry.is_good { 5 } else { 4 } }
      observed.measurements.get_or_insert(entry.key, []).push(measurement)
    }
  }

  observed
}

data Diary {
  good_since: Int? = none,
  bad_on: Int? = none,
  was_good: Bool = false,
  was_bad: Bool = false,
}

// Lives through the days one at a time.
fn Model.diary(self, key: Str) -> Diary {
  var diary = Diary {}
  for day in 0..=@today {
    seen = @entries.filter(entry => entry.key == key and entry.day == day)
    if seen.is_empty() { continue }
    (good, bad) = (seen.any(entry => entry.is_good), seen.any(entry => not entry.is_good))
    diary = Diary {
      good_since: if bad { none } else { diary.good_since else day },
      bad_on: if good { none } else { day },
      was_good: diary.was_good or good,
      was_bad: diary.was_bad or bad,
    }
  }

  diary
}

fn Model.links_to(self, key: Str) -> List<Link> {
  @chain.links.filter(link => link.leads_to == key)
}

fn Model.planned(self, key: Str) -> Int {
  if @chain.work.first_where(each => each.key == key) is some(work) {
    return work.due_on.day_number()
  }

  var quickest = Int.max_value()
  for link in @links_to(key) {
    var slowest = 0
    for required in link.requires { slowest = max(slowest, @planned(required)) }
    quickest = min(quickest, slowest + link.delay_days)
  }

  quickest
}

fn Model.wait_ends(self, link: Link) -> Int? {
  var start = 0
  for key in link.requires { start = max(start, try @diary(key).good_since) }
  for key in link.assumes {
    diary = @diary(key)
    if diary.was_bad and diary.good_since is some(day) { start = max(start, day) }
  }

  start + link.delay_days
}

pub fn Model.is_missed(self, key: Str) -> Bool {
  day = @diary(key).bad_on else return false
  day >= @planned(key) or @links_to(key).any(link => @has_had_time(link))
}

fn Model.has_had_time(self, link: Link) -> Bool {
  @wait_ends(link) is some(end) and @diary(link.leads_to).bad_on is some(day) and day >= end
}

// Adds a line for each thing that's known to have gone wrong at `key` or before it.
pub fn Model.add_faults(self, key: Str, edit faults: Set<Text>) {
  diary = @diary(key)
  if diary.good_since is not none { return }
  if key.starts_with("w") and @is_missed(key) {
    faults.add(if diary.was_good { "lapsed {key}" } else { "undelivered {key}" })
  }

  for link in @links_to(key) {
    for required in link.requires { @add_faults(required, edit faults) }
    if not @has_had_time(link) { continue }
    if link.assumes.all(each => @diary(each).good_since is not none) {
      faults.add("failed {link.key}")
    }

    for assumed in link.assumes {
      if @diary(assumed).bad_on is not none { faults.add("broken {assumed}") }
    }
  }
}

pub fn Model.is_unexplained(self, outcome: Str) -> Bool {
  since = @diary(outcome).good_since else return false
  @links_to(outcome).all(link => link.requires.any(key => {
    (@is_missed(key) and not @diary(key).was_good) or @entries.any(entry => {
      entry.key == key
        and since <= entry.day <= @today
        and not Model { ..copy self, today: entry.day }.diary(key).was_good
    })
  }))
}
