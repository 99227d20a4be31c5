// The server's reports on random projects, compared with the plain model's.
import json
import keys { KeyChecks }
import time { Date }
import server/scenarios
import ../main { secrets, with_server }
import ../model { Model, Pair, SitedModel }
import ./helpers { Project, add_crew, checked, measured, reasons_in, texts_in }

with scenarios, Keys, KeyChecks = secrets()

fn day_text(day: Int) -> Text { "{Date.from_day_number(day)}" }

fn body_of(seen: model.Entry, site: Str?) -> Text {
  day = day_text(seen.day)
  value = seen.value else return checked(seen.key, day, seen.is_good, site)
  measured(seen.key, day, value, site)
}

// Posts the model's evidence. Some entries are contradicted too, by one that's then withdrawn.
fn Project.record_with_mistakes(self, entries: [model.Entry], site: Str? = none) {
  for at, seen in entries {
    @record([body_of(seen, site)])
    if at % 5 != 0 { continue }

    mistakes: List<model.Entry> = if seen.value is none {
      [model.Entry { ..copy seen, is_good: not seen.is_good }]
    } else {
      [model.Entry { ..copy seen, value: -99 }, model.Entry { ..copy seen, value: 99 }]
    }

    for mistake in mistakes {
      expect @withdraw(@post(body_of(mistake, site)).int_at("id")).status() == 200
    }
  }
}

fn expect_diagnosis(found: json.Node, plain: Model) {
  outcomes = plain.outcome_keys()
  disappointments = found.at("disappointments").items().list()
  expect disappointments.map(each => each.at("outcome").text())
    == outcomes.filter(key => plain.is_missed(key))
  for each in disappointments {
    var reasons = Set<Text>()
    plain.add_reasons(each.at("outcome").text(), edit reasons)
    expect reasons_in(each).sorted() == reasons.keys().sorted()
  }

  expect found.at("unexplained_successes")
      .items()
      .map(each => (each.at("outcome").text(), texts_in(each.at("without")).sorted()))
    == outcomes
      .filter(key => plain.is_unexplained(key))
      .map(key => (Text(key), plain.absent_from(key).keys().sorted()))

  for at, key in plain.result_keys() {
    state = found.at("results").item(at)
    expect state.at("key").text() == key and state.at("status").text() == plain.status(key)
    expect state.at("due_on").text() == day_text(plain.due(key))
  }

  for at, assumption in plain.chain.assumptions {
    expect found.at("assumptions").item(at).at("status").text()
      == plain.assumption_status(assumption.key)
  }

  for at, link in plain.chain.links {
    state = found.at("links").item(at)
    expect state.at("key").text() == link.key and state.at("verdict").text() == plain.verdict(link)
    expect state.at("wait_ends_on").opt_text() == plain.wait_ends(link).map(day => day_text(day))
  }
}

fn expect_overview(found: json.Node, sited: SitedModel) {
  whole = sited.whole.chain
  outcomes = whole.outcomes.filter(each => each.by_site).map(each => each.key)
  results = whole.work.filter(each => each.by_site).map(each => each.key) + outcomes
  expect found.at("sites").items().map(each => each.at("key").text())
    == whole.sites.map(site => site.key)
  for at, site in whole.sites {
    (state, plain) = (found.at("sites").item(at), sited.at(site))
    expect texts_in(state.at("missed")) == results.filter(key => plain.is_missed(key))
    expect texts_in(state.at("unexplained")) == outcomes.filter(key => plain.is_unexplained(key))
  }

  states = found.at("site_links").items().list()
  expect states.map(each => each.at("key").text()) == sited.site_links().map(link => link.key)
  for at, link in sited.site_links() {
    var expected = Map<Text, List<Text>>()
    for site in whole.sites {
      expected.get_or_insert(sited.at(site).verdict(link), []).push(site.key)
    }

    expect states[at].at("verdicts").decode<Map<Text, List<Text>>>() == expected
  }
}

fn expect_tally(found: json.Node, ids: [Text], models: [SitedModel], merge: [Pair]) {
  rows = model.tally_rows(models, merge)
  counts = found.at("kinds").items().list()
  expect counts.map(count => count.at("kind").text()).sorted() == rows.keys().sorted()
  expect counts.map(count => (-count.at("failed").int(), count.at("kind").text())).is_sorted()
  listed = found.at("projects").items().map(project => project.at("id").text())
  expect listed.sorted() == ids.sorted()
  for count in counts {
    kinds = rows[count.at("kind").text()]
    expect texts_in(count.at("includes")) == kinds.sorted()
    places = models.map(plain => plain.tallied_as(kinds))
    expect count.at("projects").int() == places.count(place => place is not none)
    site_places = models.flat_map(plain => plain.sites_tallied_as(kinds))
    for column in ["failed", "worked", "undecided"] {
      expect count.at(column).int() == places.count(place => place == column)
      expect count.at("sites").at(column).int() == site_places.count(place => place == column)
    }

    var failed_in = List<Text>()
    for at, id in ids {
      if places[at] == "failed" { failed_in.push(id) }
    }

    expect texts_in(count.at("failed_in")) == listed.filter(id => failed_in.has(id))
  }
}

// The tally's rows for the kinds that the merge doesn't name, just as they were sent.
fn rows_apart_from(merge: [Pair], found: json.Node) -> List<Text> {
  named = merge.map(pair => pair.from) + merge.map(pair => pair.to)
  found.at("kinds")
    .items()
    .filter(row => not named.has(row.at("kind").text()))
    .map(row => row.json())
}

// This covers what the proofs leave out: loading the evidence, and putting answers into replies.
fn expect_reports(models: [SitedModel]) {
  crew = add_crew("ann")
  projects = models.map(sited => {
    project = crew.add_project("Random", json.encode(sited.whole.chain))
    project.record_with_mistakes(sited.whole.entries)
    for site, entries in sited.entries_at { project.record_with_mistakes(entries, site) }
    project
  })

  for today in [2, 7, 13] {
    query = "?as_of={day_text(today)}"
    var then = copy models
    for edit sited in then { sited.whole.today = today }
    for at, project in projects {
      found = json.parse(project.diagnosis(query).body)
      expect_diagnosis(found.root(), then[at].project_wide())
      expect_overview(found.root(), then[at])
      for site in then[at].whole.chain.sites {
        at_site = json.parse(project.diagnosis("{query}&site={site.key}").body)
        expect_diagnosis(at_site.root(), then[at].at(site))
      }
    }

    ids = projects.map(project => project.id)
    unmerged = json.parse(crew.manager.tally(query).body)
    expect_tally(unmerged.root(), ids, then, [])
    for seed in 3 * today..3 * today + 3 {
      merge = model.random_merge(u64(seed))
      pairs = merge.map(pair => "{pair.from}:{pair.to}").join(",")
      merged = json.parse(crew.manager.tally("{query}&merge={pairs}").body)
      expect_tally(merged.root(), ids, then, merge)
      expect rows_apart_from(merge, merged.root()) == rows_apart_from(merge, unmerged.root())
    }
  }
}

test "the server's reports on random projects agree with a plain model" {
  set_time_limit(120s)
  models = List.filled_by(20, seed => SitedModel { whole: model.random_model(u64(seed)) })
  with_server(() => expect_reports(models))
}

test "the server's reports on random projects with sites agree with a plain model" {
  set_time_limit(120s)
  models = List.filled_by(8, seed => model.random_sited_model(u64(seed)))
  with_server(() => expect_reports(models))
}
