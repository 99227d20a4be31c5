// These tests run the real server beside an empty database, on a simulated network and clock.
import json
import keys { FakeKeys, KeyChecks }
import tasks
import time { Date }
import server/db { Schema }
import server/scenarios { Reply }
import server/test_db
import ./chain { Chain, Site }
import ./model { Model, Pair, SitedModel }
import ./samples { date, road, road_json, school_json, villages }
import ./scenes/helpers {
  Person, Project, add_crew, add_person, add_project, add_villages, checked, create_project,
  listed_in, measured, reasons_in, run_sql, set_role, texts_in,
}

with scenarios, Keys, KeyChecks = secrets()

pub const admin_token: Str = "the admin's token for tests"

// The test database accepts any client, so its password is empty.
pub fn secrets() -> FakeKeys {
  FakeKeys.with_keys([("DATABASE_URL", "".bytes), ("ADMIN_TOKEN", admin_token.bytes)])
}

pub fn with_server(scene: fn()) { test_db.run(main, database.Migrations.steps, scene) }

test "a manager's tally covers the projects that they manage, and no others" {
  with_server(() => {
    (own, shared_one, observed) = (add_project("ann"), add_project("bo"), add_project("cy"))
    for project in [copy own, copy shared_one, copy observed] { project.stall_at_trade() }
    ann = own.manager
    _ = set_role(shared_one.manager, shared_one.path, ann, "manager")
    _ = set_role(observed.manager, observed.path, ann, "team")
    _ = create_project(ann, "No chain yet")

    report = ann.tally()
    expect report.int_at("projects.size") == 2
    expect report.text_at("kinds.0.kind") == "access-to-trade"
    expect report.int_at("kinds.0.failed") == 2
    expect report.text_at("kinds.0.failed_in.1") == shared_one.id
    expect report.json_at("kinds.1")
      == `{"kind":"road-to-access","projects":2,"failed":0,"worked":2,"undecided":0,"failed_in":[],`
        + `"sites":{"failed":0,"worked":0,"undecided":0},"includes":["road-to-access"]}`

    expect ann.tally("?as_of=2025-12-31").int_at("kinds.0.failed") == 0
    expect own.team.tally().json_at("kinds") == "[]"
    expect ann.client.delete(shared_one.path).status() == 204
    expect ann.tally().int_at("kinds.0.failed") == 1
  })
}

test "a manager's tallies take turns, and each is answered" {
  with_server(() => {
    project = add_project("ann")
    project.stall_at_trade()
    replies = tasks.map_index(6, _ => project.manager.tally())
    expect replies.all(reply => reply.int_at("kinds.0.failed") == 1)
  })
}

test "a site's diagnosis covers the whole chain, by its own evidence and the project's" {
  with_server(() => {
    project = add_villages("ann")
    whole = project.diagnosis()
    expect listed_in(whole, "results", "key") == ["road"]
      and listed_in(whole, "assumptions", "key") == ["peace"]
    expect whole.json_at("links") == "[]" and whole.json_at("disappointments") == "[]"

    project.find_few_traders()
    hill = project.diagnosis("?site=hill")
    expect hill.text_at("site") == "hill" and hill.text_at("links.1.wait_ends_on") == "2025-05-31"
    expect listed_in(hill, "results", "status") == ["achieved", "achieved", "missed", "unknown"]
    expect project.walked("?site=hill") == ["traders: failed trade"]
    expect project.walked("?site=lake") == ["travel: failed faster", "traders: failed faster"]
    expect project.walked("?site=lake&as_of=2025-03-02").is_empty()
    for other in ["town", "road", "Lake"] {
      expect project.diagnosis("?site={other}").status() == 404
    }
  })
}

// The road is by site too, and is due later by the lake. It hasn't reached there or the ford.
fn add_unreached_villages(name: Str) -> Project {
  var staged = villages()
  staged.work[0].by_site = true
  staged.sites[2].due_on["road"] = date("2025-06-01")
  project = add_project(name, json.encode(staged))
  for (site, minutes) in [("ford", 40), ("lake", 100)] {
    project.record([
      measured("road", "2025-03-01", 0, site),
      measured("travel", "2025-03-01", minutes, site),
    ])
  }

  project
}

test "a site's own date for its work says when its outcomes are due" {
  with_server(() => {
    project = add_unreached_villages("ann")
    lake = project.diagnosis("?site=lake&as_of=2025-04-01")
    expect lake.text_at("results.1.status") == "not_due"
    expect lake.text_at("results.1.due_on") == "2025-07-01"
    expect project.diagnosis("?site=ford").text_at("results.1.due_on") == "2025-01-31"
  })
}

test "at a site, the walk stops at what isn't due there" {
  with_server(() => {
    var staged = json.decode<Chain>(school_json.replace(`"unit"`, `"by_site": true, "unit"`))
    staged.sites = villages().sites
    staged.sites[2].due_on["school"] = date("2025-03-01")
    project = add_project("ann", json.encode(staged))
    for site in ["ford", "lake"] {
      project.record([
        measured("road", "2025-01-01", 41, site),
        measured("school", "2025-06-01", 1, site),
        measured("income", "2025-06-01", 500, site),
      ])
    }

    traced: List<Text> = ["income: undelivered school, failed sell, needed skills"]
    expect project.walked("?site=ford&as_of=2026-02-28") == traced
    expect project.walked("?site=lake&as_of=2026-02-28") == ["income: failed sell, needed skills"]
    expect project.walked("?site=lake&as_of=2026-03-01") == traced
  })
}

// One list of each site in an overview, as JSON.
fn at_each_site(overview: Reply, field: Str) -> List<Text> {
  List.filled_by(overview.int_at("sites.size"), at => overview.json_at("sites.{at}.{field}"))
}

test "the overview shows which village missed out" {
  with_server(() => {
    project = add_villages("ann")
    found = project.diagnosis()
    expect found.json_at("site_links.0")
      == `{"key":"faster","kind":"road-to-access",`
        + `"verdicts":{"worked":["ford","hill"],"failed":["lake"]}}`
    expect found.json_at("site_links.2.verdicts") == `{"unknown":["ford","hill","lake"]}`
    expect at_each_site(found, "missed") == ["[]", "[]", `["travel"]`]
    expect found.text_at("sites.2.title") == "By the lake"
    expect project.diagnosis("?as_of=2025-03-02").json_at("site_links.0.verdicts.unknown")
      == `["lake"]`

    project.find_few_traders()
    expect project.diagnosis().json_at("site_links.1.verdicts")
      == `{"failed":["ford","hill"],"blocked":["lake"]}`
  })
}

test "a revision can move one site's target, and add a site of which nothing is known" {
  with_server(() => {
    project = add_villages("ann")
    project.find_few_traders()
    var revised = villages()
    revised.sites[2].targets["travel"] = :at_most(70)
    revised.sites.push(Site { key: "pass", title: "Over the pass" })
    expect project.revise(revised, 1).status() == 200

    found = project.diagnosis()
    expect [0, 1, 2].map(at => found.json_at("site_links.{at}.verdicts")) == [
      `{"worked":["ford","hill","lake"],"unknown":["pass"]}`,
      `{"failed":["ford","hill","lake"],"unknown":["pass"]}`,
      `{"blocked":["ford","hill","lake"],"unknown":["pass"]}`,
    ]

    expect at_each_site(found, "missed") == [`["traders"]`, `["traders"]`, `["traders"]`, "[]"]
  })
}

test "the overview shows where work was missed, and where a success is unexplained" {
  with_server(() => {
    found = add_unreached_villages("ann").diagnosis("?as_of=2025-04-01")
    expect found.json_at("site_links.0.verdicts")
      == `{"bypassed":["ford"],"unknown":["hill"],"waiting":["lake"]}`
    expect at_each_site(found, "missed") == [`["road"]`, "[]", "[]"]
    expect at_each_site(found, "unexplained") == [`["travel"]`, "[]", "[]"]
  })
}

test "a chain that was stored before there were sites has an empty overview" {
  with_server(() => {
    project = add_project("ann")
    run_sql("""
      insert into chain_revision (project_id, revision, author_id, chain)
      select project_id, 2, author_id, {road_json}::jsonb from chain_revision
      """)
    project.stall_at_trade()

    found = project.diagnosis()
    expect found.int_at("revision") == 2 and found.text_at("links.1.verdict") == "failed"
    expect found.json_at("sites") == "[]" and found.json_at("site_links") == "[]"
    expect project.diagnosis("?site=ford").status() == 404
  })
}

test "the tally counts a project once, and its sites apart" {
  with_server(() => {
    (project, other) = (add_villages("ann"), add_project("bo"))
    project.find_few_traders()
    _ = set_role(other.manager, other.path, project.manager, "manager")
    other.record([measured("road", "2025-01-01", 41), measured("travel", "2025-03-01", 40)])

    report = project.manager.tally()
    fields = "kind projects failed worked undecided sites.failed sites.worked sites.undecided"
    lines = [0, 1, 2].map(
      at => fields.words().map(field => report.json_at("kinds.{at}.{field}")).join(" ")
    )
    expect lines == [
      `"access-to-trade" 2 1 0 1 2 0 1`,
      `"road-to-access" 2 1 1 0 1 2 0`,
      `"trade-to-income" 2 0 0 2 0 0 3`,
    ]
  })
}

fn with_trade_as(kind: Str, chain: Chain) -> Text {
  json.encode(chain).replace("access-to-trade", kind)
}

// One manager's four projects, whose teams have three names for the kind of the link `trade`.
data Portfolio { manager: Person, coast: Project }

fn add_portfolio(name: Str) -> Portfolio {
  crew = add_crew(name)
  valley = crew.add_project("Valley", with_trade_as("access-to-trade", road()))
  coast = crew.add_project("Coast", with_trade_as("market-access", road()))
  upland = crew.add_project("Upland", with_trade_as("more-traders", road()))
  delta = crew.add_project("Delta", with_trade_as("market-access", villages()))

  groundwork = [measured("road", "2025-01-01", 41), checked("peace", "2025-09-01", true)]
  for (project, traders) in [(valley, 3), (copy coast, 3), (upland, 15)] {
    project.record(groundwork)
    project.record([
      measured("travel", "2025-03-01", 40),
      measured("traders", "2025-09-01", traders),
    ])
  }

  delta.record(groundwork)
  for (site, travel) in [("ford", 40), ("hill", 38), ("lake", 60)] {
    delta.record([
      measured("travel", "2025-03-01", travel, site),
      measured("traders", "2025-09-01", 3, site),
    ])
  }

  Portfolio { manager: crew.manager, coast }
}

fn Portfolio.tally(self, query: Str = "") -> Reply { @manager.tally(query) }

// A row's projects, those that failed, worked and are undecided, and then the same for its sites.
fn numbers_in(tally: Reply, row: Int) -> List<Int> {
  fields = "projects failed worked undecided sites.failed sites.worked sites.undecided"
  fields.words().map(field => tally.int_at("kinds.{row}.{field}"))
}

const all_trade: Str = "?merge=market-access:access-to-trade,more-traders:access-to-trade"
const trading: Str = "?merge=access-to-trade:trading,more-traders:trading"

test "without a merge, each kind has its own row" {
  with_server(() => {
    tally = add_portfolio("ann").tally()
    kinds = listed_in(tally, "kinds", "kind")
    expect kinds
      == ["market-access", "access-to-trade", "road-to-access", "more-traders", "trade-to-income"]
    expect listed_in(tally, "kinds", "failed") == ["2", "1", "1", "0", "0"]
    for at, kind in kinds {
      expect tally.json_at("kinds.{at}.includes") == "[\"{kind}\"]"
    }
  })
}

test "a merge gives several kinds one row, and leaves the others as they were" {
  with_server(() => {
    portfolio = add_portfolio("ann")
    (plain, merged) = (portfolio.tally(), portfolio.tally(all_trade))
    expect listed_in(merged, "kinds", "kind")
      == ["access-to-trade", "road-to-access", "trade-to-income"]
    expect numbers_in(merged, 0) == [4, 3, 1, 0, 2, 0, 1]
    expect merged.json_at("kinds.0.includes")
      == `["access-to-trade","market-access","more-traders"]`
    expect listed_in(merged, "projects", "name") == ["Coast", "Delta", "Upland", "Valley"]
    expect merged.json_at("kinds.0.failed_in")
      == json.encode([0, 1, 3].map(at => merged.text_at("projects.{at}.id")))
    expect merged.json_at("kinds.1") == plain.json_at("kinds.2")
    expect merged.json_at("kinds.2") == plain.json_at("kinds.4")
  })
}

test "kinds can be merged under a new name, which then says where their row goes" {
  with_server(() => {
    merged = add_portfolio("ann").tally(trading)
    expect listed_in(merged, "kinds", "kind")
      == ["market-access", "road-to-access", "trading", "trade-to-income"]
    expect numbers_in(merged, 2) == [2, 1, 1, 0, 0, 0, 0]
    expect merged.json_at("kinds.2.includes") == `["access-to-trade","more-traders"]`
  })
}

test "a merged tally can look back" {
  with_server(() => {
    merged = add_portfolio("ann").tally("{all_trade}&as_of=2025-08-31")
    expect listed_in(merged, "kinds", "kind")
      == ["road-to-access", "access-to-trade", "trade-to-income"]
    expect numbers_in(merged, 1) == [4, 0, 0, 4, 0, 0, 3]
  })
}

fn stored_projects() -> List<List<Text?>> {
  test_db.rows("select * from project order by id")
    + test_db.rows("select * from membership order by project_id, account_id")
    + test_db.rows("select * from chain_revision order by project_id, revision")
    + test_db.rows("select * from evidence order by project_id, id")
}

test "a merge changes nothing that's stored, and nothing that a later request is told" {
  with_server(() => {
    portfolio = add_portfolio("ann")
    (stored, plain) = (stored_projects(), portfolio.tally())
    for query in [Text(all_trade), trading, "{all_trade}&as_of=2025-08-31"] {
      expect portfolio.tally(query).int_at("kinds.size") < plain.int_at("kinds.size")
    }

    expect portfolio.tally().body == plain.body
    diagnosis = portfolio.coast.diagnosis()
    expect diagnosis.text_at("links.1.key") == "trade"
    expect diagnosis.text_at("links.1.kind") == "market-access"
    expect stored_projects() == stored
  })
}

test "tallies that are asked for at once each go by their own merge" {
  with_server(() => {
    (ann, bo) = (add_portfolio("ann"), add_portfolio("bo"))
    asked = [
      (copy ann, all_trade),
      (copy bo, ""),
      (copy ann, ""),
      (copy bo, trading),
      (ann, trading),
      (bo, all_trade),
    ]
    alone = asked.map(((portfolio, query)) => portfolio.tally(query).body)
    expect Set.of(alone).size == asked.size
    expect tasks.map(asked, ((portfolio, query)) => portfolio.tally(query).body) == alone
  })
}

fn unused_pairs(count: Size) -> Text { List.filled_by(count, at => "k{at + 1}:z").join(",") }

test "a merge of kinds that nobody uses changes nothing, and nor does an empty one" {
  with_server(() => {
    portfolio = add_portfolio("ann")
    for merge in [Text("wells:water"), "wells:market-access", "", unused_pairs(50)] {
      expect portfolio.tally("?merge={merge}").body == portfolio.tally().body
    }
  })
}

test "a merge that makes no sense is refused" {
  with_server(() => {
    ann = add_person("ann")
    merges =
      "market-access Market:trade a:b:c a:b, a:b,a:c a:b,a:b a:b,b:c a:a %20 %ff:a a:b&merge=c:d"
    for merge in "{merges} {unused_pairs(51)}".words() {
      reply = ann.tally("?merge={merge}")
      expect reply.status() == 400 and reply.text_at("field") == "merge"
    }
  })
}

fn day_text(day: Int) -> Text { "{Date.from_day_number(day)}" }

fn body_of(seen: model.Entry, site: Str?) -> Text {
  day = day_text(seen.day)
  value = seen.value else return checked(seen.key, day, seen.is_good, site)
  measured(seen.key, day, value, site)
}

// Posts the model's evidence. Some entries are contradicted too, by one that's then withdrawn.
fn Project.record_with_mistakes(self, entries: [model.Entry], site: Str? = none) {
  for at, seen in entries {
    @record([body_of(seen, site)])
    if at % 5 != 0 { continue }

    mistakes: List<model.Entry> = if seen.value is none {
      [model.Entry { ..copy seen, is_good: not seen.is_good }]
    } else {
      [model.Entry { ..copy seen, value: -99 }, model.Entry { ..copy seen, value: 99 }]
    }

    for mistake in mistakes {
      expect @withdraw(@post(body_of(mistake, site)).int_at("id")).status() == 200
    }
  }
}

fn expect_diagnosis(found: json.Node, plain: Model) {
  outcomes = plain.chain.outcomes.map(outcome => outcome.key)
  disappointments = found.at("disappointments").items().list()
  expect disappointments.map(each => each.at("outcome").text())
    == outcomes.filter(key => plain.is_missed(key))
  for each in disappointments {
    var reasons = Set<Text>()
    plain.add_reasons(each.at("outcome").text(), edit reasons)
    expect reasons_in(each).sorted() == reasons.keys().sorted()
  }

  expect found.at("unexplained_successes")
      .items()
      .map(each => (each.at("outcome").text(), texts_in(each.at("without")).sorted()))
    == outcomes
      .filter(key => plain.is_unexplained(key))
      .map(key => (Text(key), plain.absent_from(key).keys().sorted()))

  for at, key in plain.chain.work.map(work => work.key) + outcomes {
    state = found.at("results").item(at)
    expect state.at("key").text() == key and state.at("status").text() == plain.status(key)
    expect state.at("due_on").text() == day_text(plain.due(key))
  }

  for at, assumption in plain.chain.assumptions {
    expect found.at("assumptions").item(at).at("status").text()
      == plain.assumption_status(assumption.key)
  }

  for at, link in plain.chain.links {
    state = found.at("links").item(at)
    expect state.at("key").text() == link.key and state.at("verdict").text() == plain.verdict(link)
    expect state.at("wait_ends_on").opt_text() == plain.wait_ends(link).map(day => day_text(day))
  }
}

fn expect_overview(found: json.Node, sited: SitedModel) {
  whole = sited.whole.chain
  outcomes = whole.outcomes.filter(each => each.by_site).map(each => each.key)
  results = whole.work.filter(each => each.by_site).map(each => each.key) + outcomes
  expect found.at("sites").items().map(each => each.at("key").text())
    == whole.sites.map(site => site.key)
  for at, site in whole.sites {
    (state, plain) = (found.at("sites").item(at), sited.at(site))
    expect texts_in(state.at("missed")) == results.filter(key => plain.is_missed(key))
    expect texts_in(state.at("unexplained")) == outcomes.filter(key => plain.is_unexplained(key))
  }

  states = found.at("site_links").items().list()
  expect states.map(each => each.at("key").text()) == sited.site_links().map(link => link.key)
  for at, link in sited.site_links() {
    var expected = Map<Text, List<Text>>()
    for site in whole.sites {
      expected.get_or_insert(sited.at(site).verdict(link), []).push(site.key)
    }

    expect states[at].at("verdicts").decode<Map<Text, List<Text>>>() == expected
  }
}

fn expect_tally(found: json.Node, ids: [Text], models: [SitedModel], merge: [Pair]) {
  rows = model.tally_rows(models, merge)
  counts = found.at("kinds").items().list()
  expect counts.map(count => count.at("kind").text()).sorted() == rows.keys().sorted()
  expect counts.map(count => (-count.at("failed").int(), count.at("kind").text())).is_sorted()
  listed = found.at("projects").items().map(project => project.at("id").text())
  expect listed.sorted() == ids.sorted()
  for count in counts {
    kinds = rows[count.at("kind").text()]
    expect texts_in(count.at("includes")) == kinds.sorted()
    places = models.map(plain => plain.tallied_as(kinds))
    expect count.at("projects").int() == places.count(place => place is not none)
    site_places = models.flat_map(plain => plain.sites_tallied_as(kinds))
    for column in ["failed", "worked", "undecided"] {
      expect count.at(column).int() == places.count(place => place == column)
      expect count.at("sites").at(column).int() == site_places.count(place => place == column)
    }

    var failed_in = List<Text>()
    for at, id in ids {
      if places[at] == "failed" { failed_in.push(id) }
    }

    expect texts_in(count.at("failed_in")) == listed.filter(id => failed_in.has(id))
  }
}

// The tally's rows for the kinds that the merge doesn't name, just as they were sent.
fn rows_apart_from(merge: [Pair], found: json.Node) -> List<Text> {
  named = merge.map(pair => pair.from) + merge.map(pair => pair.to)
  found.at("kinds")
    .items()
    .filter(row => not named.has(row.at("kind").text()))
    .map(row => row.json())
}

// This covers what the proofs leave out: loading the evidence, and putting answers into replies.
fn expect_reports(models: [SitedModel]) {
  crew = add_crew("ann")
  projects = models.map(sited => {
    project = crew.add_project("Random", json.encode(sited.whole.chain))
    project.record_with_mistakes(sited.whole.entries)
    for site, entries in sited.entries_at { project.record_with_mistakes(entries, site) }
    project
  })

  for today in [2, 7, 13] {
    query = "?as_of={day_text(today)}"
    var then = copy models
    for edit sited in then { sited.whole.today = today }
    for at, project in projects {
      found = json.parse(project.diagnosis(query).body)
      expect_diagnosis(found.root(), then[at].project_wide())
      expect_overview(found.root(), then[at])
      for site in then[at].whole.chain.sites {
        at_site = json.parse(project.diagnosis("{query}&site={site.key}").body)
        expect_diagnosis(at_site.root(), then[at].at(site))
      }
    }

    ids = projects.map(project => project.id)
    unmerged = json.parse(crew.manager.tally(query).body)
    expect_tally(unmerged.root(), ids, then, [])
    for seed in 3 * today..3 * today + 3 {
      merge = model.random_merge(u64(seed))
      pairs = merge.map(pair => "{pair.from}:{pair.to}").join(",")
      merged = json.parse(crew.manager.tally("{query}&merge={pairs}").body)
      expect_tally(merged.root(), ids, then, merge)
      expect rows_apart_from(merge, merged.root()) == rows_apart_from(merge, unmerged.root())
    }
  }
}

test "the server's reports on random projects agree with a plain model" {
  set_time_limit(120s)
  models = List.filled_by(20, seed => SitedModel { whole: model.random_model(u64(seed)) })
  with_server(() => expect_reports(models))
}

test "the server's reports on random projects with sites agree with a plain model" {
  set_time_limit(120s)
  models = List.filled_by(8, seed => model.random_sited_model(u64(seed)))
  with_server(() => expect_reports(models))
}
