// What several files' tests share.
import json
import time { Date }
import ./chain { Amount, Chain, Site }
import ./facts { Facts, Measurement, Observations }
import ./history { Reading }

// The spec's example. With the road on time, the outcomes are due on 31 January, 1 May and
// 29 August 2025.
pub const road_json: Str = `
  {
    "work": [
      {"key": "road", "title": "Road paved", "unit": "km", "target": {"at_least": 40}, "due_on": "2025-01-01"}
    ],
    "outcomes": [
      {"key": "travel", "title": "Travel time falls", "unit": "minutes", "target": {"at_most": 45}},
      {"key": "traders", "title": "Traders come", "unit": "a week", "target": {"at_least": 12}},
      {"key": "income", "title": "Incomes rise", "unit": "USD", "target": {"at_least": 900}}
    ],
    "assumptions": [{"key": "peace", "title": "The district stays safe"}],
    "links": [
      {"key": "faster", "kind": "road-to-access", "requires": ["road"], "leads_to": "travel", "delay_days": 30},
      {"key": "trade", "kind": "access-to-trade", "requires": ["travel"], "leads_to": "traders", "delay_days": 90, "assumes": ["peace"]},
      {"key": "earn", "kind": "trade-to-income", "requires": ["traders"], "leads_to": "income", "delay_days": 120}
    ]
  }
  `

pub fn road() -> Chain {
  json.try_decode<Chain>(road_json) else panic("the sample is a chain")
}

// The road serves three villages, each with outcomes of its own.
pub fn villages() -> Chain {
  var chain = road()
  for key in ["ford", "hill", "lake"] { chain.sites.push(Site { key, title: "By the {key}" }) }
  for edit outcome in chain.outcomes { outcome.by_site = true }
  chain
}

// Incomes should rise soon after the road, and again more than a year after the school.
pub const school_json: Str = `
  {
    "work": [
      {"key": "road", "title": "Road paved", "unit": "km", "target": {"at_least": 40}, "due_on": "2025-01-01"},
      {"key": "school", "title": "School built", "unit": "rooms", "target": {"at_least": 4}, "due_on": "2025-01-01"}
    ],
    "outcomes": [
      {"key": "skills", "title": "Skills grow", "unit": "score", "target": {"at_least": 50}},
      {"key": "income", "title": "Incomes rise", "unit": "USD", "target": {"at_least": 900}}
    ],
    "links": [
      {"key": "sell", "kind": "road-to-income", "requires": ["road"], "leads_to": "income", "delay_days": 30},
      {"key": "learn", "kind": "school-to-skills", "requires": ["school"], "leads_to": "skills", "delay_days": 365},
      {"key": "earn", "kind": "skills-to-income", "requires": ["skills"], "leads_to": "income", "delay_days": 30}
    ]
  }
  `

pub const empty_json: Str = `{"work": [], "outcomes": [], "links": []}`

pub fn date(text: Str) -> Date { Date.read(text) else panic("a test's dates are valid") }

// A measurement or a check, with its subject and its day.
pub type Seen = measured(Text, Text, Amount) | held(Text, Text) | broke(Text, Text)

// Some findings about the road's chain. Only `paved` and `fast` meet their targets.
pub fn paved() -> Seen { :measured("road", "2025-01-01", 40) }
pub fn unpaved() -> Seen { :measured("road", "2025-06-01", 12) }
pub fn fast() -> Seen { :measured("travel", "2025-03-01", 40) }
pub fn slow() -> Seen { :measured("travel", "2026-01-01", 120) }
pub fn few_traders() -> Seen { :measured("traders", "2026-01-01", 3) }
pub fn poor() -> Seen { :measured("income", "2026-01-01", 600) }

pub fn facts_of(chain: Chain, evidence: [Seen], as_of: Str = "2027-01-01") -> Facts {
  var observed = Observations {}
  for seen in evidence {
    match seen {
      :measured(key, on, value) => observed.measurements.get_or_insert(key, [])
        .push(Measurement { day: date(on).day_number(), value })
      :held(key, on) | :broke(key, on) => observed.checks.get_or_insert(key, [])
        .push(Reading { day: date(on).day_number(), is_met: seen is :held(_, _) })
    }
  }

  Facts(chain, observed, date(as_of).day_number())
}
