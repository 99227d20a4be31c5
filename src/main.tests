// These tests run the real server beside an empty database, on a simulated network and clock.
import json
import keys { FakeKeys, KeyChecks }
import tasks
import time { Date }
import server/db { Schema }
import server/scenarios { Reply }
import server/test_db
import ./chain { Chain }
import ./model { Model, Pair, SitedModel }
import ./samples { road, villages }
import ./scenes/helpers {
  Person, Project, add_crew, add_person, checked, listed_in, measured, reasons_in, texts_in,
}

with scenarios, Keys, KeyChecks = secrets()

pub const admin_token: Str = "the admin's token for tests"

// The test database accepts any client, so its password is empty.
pub fn secrets() -> FakeKeys {
  FakeKeys.with_keys([("DATABASE_URL", "".bytes), ("ADMIN_TOKEN", admin_token.bytes)])
}

pub fn with_server(scene: fn()) { test_db.run(main, database.Migrations.steps, scene) }

fn with_trade_as(kind: Str, chain: Chain) -> Text {
  json.encode(chain).replace("access-to-trade", kind)
}

// One manager's four projects, whose teams have three names for the kind of the link `trade`.
data Portfolio { manager: Person, coast: Project }

fn add_portfolio(name: Str) -> Portfolio {
  crew = add_crew(name)
  valley = crew.add_project("Valley", with_trade_as("access-to-trade", road()))
  coast = crew.add_project("Coast", with_trade_as("market-access", road()))
  upland = crew.add_project("Upland", with_trade_as("more-traders", road()))
  delta = crew.add_project("Delta", with_trade_as("market-access", villages()))

  groundwork = [measured("road", "2025-01-01", 41), checked("peace", "2025-09-01", true)]
  for (project, traders) in [(valley, 3), (copy coast, 3), (upland, 15)] {
    project.record(groundwork)
    project.record([
      measured("travel", "2025-03-01", 40),
      measured("traders", "2025-09-01", traders),
    ])
  }

  delta.record(groundwork)
  for (site, travel) in [("ford", 40), ("hill", 38), ("lake", 60)] {
    delta.record([
      measured("travel", "2025-03-01", travel, site),
      measured("traders", "2025-09-01", 3, site),
    ])
  }

  Portfolio { manager: crew.manager, coast }
}

fn Portfolio.tally(self, query: Str = "") -> Reply { @manager.tally(query) }

// A row's projects, those that failed, worked and are undecided, and then the same for its sites.
fn numbers_in(tally: Reply, row: Int) -> List<Int> {
  fields = "projects failed worked undecided sites.failed sites.worked sites.undecided"
  fields.words().map(field => tally.int_at("kinds.{row}.{field}"))
}

const all_trade: Str = "?merge=market-access:access-to-trade,more-traders:access-to-trade"
const trading: Str = "?merge=access-to-trade:trading,more-traders:trading"

test "without a merge, each kind has its own row" {
  with_server(() => {
    tally = add_portfolio("ann").tally()
    kinds = listed_in(tally, "kinds", "kind")
    expect kinds
      == ["market-access", "access-to-trade", "road-to-access", "more-traders", "trade-to-income"]
    expect listed_in(tally, "kinds", "failed") == ["2", "1", "1", "0", "0"]
    for at, kind in kinds {
      expect tally.json_at("kinds.{at}.includes") == "[\"{kind}\"]"
    }
  })
}

test "a merge gives several kinds one row, and leaves the others as they were" {
  with_server(() => {
    portfolio = add_portfolio("ann")
    (plain, merged) = (portfolio.tally(), portfolio.tally(all_trade))
    expect listed_in(merged, "kinds", "kind")
      == ["access-to-trade", "road-to-access", "trade-to-income"]
    expect numbers_in(merged, 0) == [4, 3, 1, 0, 2, 0, 1]
    expect merged.json_at("kinds.0.includes")
      == `["access-to-trade","market-access","more-traders"]`
    expect listed_in(merged, "projects", "name") == ["Coast", "Delta", "Upland", "Valley"]
    expect merged.json_at("kinds.0.failed_in")
      == json.encode([0, 1, 3].map(at => merged.text_at("projects.{at}.id")))
    expect merged.json_at("kinds.1") == plain.json_at("kinds.2")
    expect merged.json_at("kinds.2") == plain.json_at("kinds.4")
  })
}

test "kinds can be merged under a new name, which then says where their row goes" {
  with_server(() => {
    merged = add_portfolio("ann").tally(trading)
    expect listed_in(merged, "kinds", "kind")
      == ["market-access", "road-to-access", "trading", "trade-to-income"]
    expect numbers_in(merged, 2) == [2, 1, 1, 0, 0, 0, 0]
    expect merged.json_at("kinds.2.includes") == `["access-to-trade","more-traders"]`
  })
}

test "a merged tally can look back" {
  with_server(() => {
    merged = add_portfolio("ann").tally("{all_trade}&as_of=2025-08-31")
    expect listed_in(merged, "kinds", "kind")
      == ["road-to-access", "access-to-trade", "trade-to-income"]
    expect numbers_in(merged, 1) == [4, 0, 0, 4, 0, 0, 3]
  })
}

fn stored_projects() -> List<List<Text?>> {
  test_db.rows("select * from project order by id")
    + test_db.rows("select * from membership order by project_id, account_id")
    + test_db.rows("select * from chain_revision order by project_id, revision")
    + test_db.rows("select * from evidence order by project_id, id")
}

test "a merge changes nothing that's stored, and nothing that a later request is told" {
  with_server(() => {
    portfolio = add_portfolio("ann")
    (stored, plain) = (stored_projects(), portfolio.tally())
    for query in [Text(all_trade), trading, "{all_trade}&as_of=2025-08-31"] {
      expect portfolio.tally(query).int_at("kinds.size") < plain.int_at("kinds.size")
    }

    expect portfolio.tally().body == plain.body
    diagnosis = portfolio.coast.diagnosis()
    expect diagnosis.text_at("links.1.key") == "trade"
    expect diagnosis.text_at("links.1.kind") == "market-access"
    expect stored_projects() == stored
  })
}

test "tallies that are asked for at once each go by their own merge" {
  with_server(() => {
    (ann, bo) = (add_portfolio("ann"), add_portfolio("bo"))
    asked = [
      (copy ann, all_trade),
      (copy bo, ""),
      (copy ann, ""),
      (copy bo, trading),
      (ann, trading),
      (bo, all_trade),
    ]
    alone = asked.map(((portfolio, query)) => portfolio.tally(query).body)
    expect Set.of(alone).size == asked.size
    expect tasks.map(asked, ((portfolio, query)) => portfolio.tally(query).body) == alone
  })
}

fn unused_pairs(count: Size) -> Text { List.filled_by(count, at => "k{at + 1}:z").join(",") }

test "a merge of kinds that nobody uses changes nothing, and nor does an empty one" {
  with_server(() => {
    portfolio = add_portfolio("ann")
    for merge in [Text("wells:water"), "wells:market-access", "", unused_pairs(50)] {
      expect portfolio.tally("?merge={merge}").body == portfolio.tally().body
    }
  })
}

test "a merge that makes no sense is refused" {
  with_server(() => {
    ann = add_person("ann")
    merges =
      "market-access Market:trade a:b:c a:b, a:b,a:c a:b,a:b a:b,b:c a:a %20 %ff:a a:b&merge=c:d"
    for merge in "{merges} {unused_pairs(51)}".words() {
      reply = ann.tally("?merge={merge}")
      expect reply.status() == 400 and reply.text_at("field") == "merge"
    }
  })
}

fn day_text(day: Int) -> Text { "{Date.from_day_number(day)}" }

fn body_of(seen: model.Entry, site: Str?) -> Text {
  day = day_text(seen.day)
  value = seen.value else return checked(seen.key, day, seen.is_good, site)
  measured(seen.key, day, value, site)
}

// Posts the model's evidence. Some entries are contradicted too, by one that's then withdrawn.
fn Project.record_with_mistakes(self, entries: [model.Entry], site: Str? = none) {
  for at, seen in entries {
    @record([body_of(seen, site)])
    if at % 5 != 0 { continue }

    mistakes: List<model.Entry> = if seen.value is none {
      [model.Entry { ..copy seen, is_good: not seen.is_good }]
    } else {
      [model.Entry { ..copy seen, value: -99 }, model.Entry { ..copy seen, value: 99 }]
    }

    for mistake in mistakes {
      expect @withdraw(@post(body_of(mistake, site)).int_at("id")).status() == 200
    }
  }
}

fn expect_diagnosis(found: json.Node, plain: Model) {
  outcomes = plain.chain.outcomes.map(outcome => outcome.key)
  disappointments = found.at("disappointments").items().list()
  expect disappointments.map(each => each.at("outcome").text())
    == outcomes.filter(key => plain.is_missed(key))
  for each in disappointments {
    var reasons = Set<Text>()
    plain.add_reasons(each.at("outcome").text(), edit reasons)
    expect reasons_in(each).sorted() == reasons.keys().sorted()
  }

  expect found.at("unexplained_successes")
      .items()
      .map(each => (each.at("outcome").text(), texts_in(each.at("without")).sorted()))
    == outcomes
      .filter(key => plain.is_unexplained(key))
      .map(key => (Text(key), plain.absent_from(key).keys().sorted()))

  for at, key in plain.chain.work.map(work => work.key) + outcomes {
    state = found.at("results").item(at)
    expect state.at("key").text() == key and state.at("status").text() == plain.status(key)
    expect state.at("due_on").text() == day_text(plain.due(key))
  }

  for at, assumption in plain.chain.assumptions {
    expect found.at("assumptions").item(at).at("status").text()
      == plain.assumption_status(assumption.key)
  }

  for at, link in plain.chain.links {
    state = found.at("links").item(at)
    expect state.at("key").text() == link.key and state.at("verdict").text() == plain.verdict(link)
    expect state.at("wait_ends_on").opt_text() == plain.wait_ends(link).map(day => day_text(day))
  }
}

fn expect_overview(found: json.Node, sited: SitedModel) {
  whole = sited.whole.chain
  outcomes = whole.outcomes.filter(each => each.by_site).map(each => each.key)
  results = whole.work.filter(each => each.by_site).map(each => each.key) + outcomes
  expect found.at("sites").items().map(each => each.at("key").text())
    == whole.sites.map(site => site.key)
  for at, site in whole.sites {
    (state, plain) = (found.at("sites").item(at), sited.at(site))
    expect texts_in(state.at("missed")) == results.filter(key => plain.is_missed(key))
    expect texts_in(state.at("unexplained")) == outcomes.filter(key => plain.is_unexplained(key))
  }

  states = found.at("site_links").items().list()
  expect states.map(each => each.at("key").text()) == sited.site_links().map(link => link.key)
  for at, link in sited.site_links() {
    var expected = Map<Text, List<Text>>()
    for site in whole.sites {
      expected.get_or_insert(sited.at(site).verdict(link), []).push(site.key)
    }

    expect states[at].at("verdicts").decode<Map<Text, List<Text>>>() == expected
  }
}

fn expect_tally(found: json.Node, ids: [Text], models: [SitedModel], merge: [Pair]) {
  rows = model.tally_rows(models, merge)
  counts = found.at("kinds").items().list()
  expect counts.map(count => count.at("kind").text()).sorted() == rows.keys().sorted()
  expect counts.map(count => (-count.at("failed").int(), count.at("kind").text())).is_sorted()
  listed = found.at("projects").items().map(project => project.at("id").text())
  expect listed.sorted() == ids.sorted()
  for count in counts {
    kinds = rows[count.at("kind").text()]
    expect texts_in(count.at("includes")) == kinds.sorted()
    places = models.map(plain => plain.tallied_as(kinds))
    expect count.at("projects").int() == places.count(place => place is not none)
    site_places = models.flat_map(plain => plain.sites_tallied_as(kinds))
    for column in ["failed", "worked", "undecided"] {
      expect count.at(column).int() == places.count(place => place == column)
      expect count.at("sites").at(column).int() == site_places.count(place => place == column)
    }

    var failed_in = List<Text>()
    for at, id in ids {
      if places[at] == "failed" { failed_in.push(id) }
    }

    expect texts_in(count.at("failed_in")) == listed.filter(id => failed_in.has(id))
  }
}

// The tally's rows for the kinds that the merge doesn't name, just as they were sent.
fn rows_apart_from(merge: [Pair], found: json.Node) -> List<Text> {
  named = merge.map(pair => pair.from) + merge.map(pair => pair.to)
  found.at("kinds")
    .items()
    .filter(row => not named.has(row.at("kind").text()))
    .map(row => row.json())
}

// This covers what the proofs leave out: loading the evidence, and putting answers into replies.
fn expect_reports(models: [SitedModel]) {
  crew = add_crew("ann")
  projects = models.map(sited => {
    project = crew.add_project("Random", json.encode(sited.whole.chain))
    project.record_with_mistakes(sited.whole.entries)
    for site, entries in sited.entries_at { project.record_with_mistakes(entries, site) }
    project
  })

  for today in [2, 7, 13] {
    query = "?as_of={day_text(today)}"
    var then = copy models
    for edit sited in then { sited.whole.today = today }
    for at, project in projects {
      found = json.parse(project.diagnosis(query).body)
      expect_diagnosis(found.root(), then[at].project_wide())
      expect_overview(found.root(), then[at])
      for site in then[at].whole.chain.sites {
        at_site = json.parse(project.diagnosis("{query}&site={site.key}").body)
        expect_diagnosis(at_site.root(), then[at].at(site))
      }
    }

    ids = projects.map(project => project.id)
    unmerged = json.parse(crew.manager.tally(query).body)
    expect_tally(unmerged.root(), ids, then, [])
    for seed in 3 * today..3 * today + 3 {
      merge = model.random_merge(u64(seed))
      pairs = merge.map(pair => "{pair.from}:{pair.to}").join(",")
      merged = json.parse(crew.manager.tally("{query}&merge={pairs}").body)
      expect_tally(merged.root(), ids, then, merge)
      expect rows_apart_from(merge, merged.root()) == rows_apart_from(merge, unmerged.root())
    }
  }
}

test "the server's reports on random projects agree with a plain model" {
  set_time_limit(120s)
  models = List.filled_by(20, seed => SitedModel { whole: model.random_model(u64(seed)) })
  with_server(() => expect_reports(models))
}

test "the server's reports on random projects with sites agree with a plain model" {
  set_time_limit(120s)
  models = List.filled_by(8, seed => model.random_sited_model(u64(seed)))
  with_server(() => expect_reports(models))
}
