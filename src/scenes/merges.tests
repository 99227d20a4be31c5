// Merging kinds of link in the tally.
import json
import keys { KeyChecks }
import tasks
import server/scenarios { Reply }
import server/test_db
import ../chain { Chain }
import ../main { secrets, with_server }
import ../samples { road, villages }
import ./helpers { Person, Project, add_crew, add_person, checked, listed_in, measured }

with scenarios, Keys, KeyChecks = secrets()

fn with_trade_as(kind: Str, chain: Chain) -> Text {
  json.encode(chain).replace("access-to-trade", kind)
}

// One manager's four projects, whose teams have three names for the kind of the link `trade`.
data Portfolio { manager: Person, coast: Project }

fn add_portfolio(name: Str) -> Portfolio {
  crew = add_crew(name)
  valley = crew.add_project("Valley", with_trade_as("access-to-trade", road()))
  coast = crew.add_project("Coast", with_trade_as("market-access", road()))
  upland = crew.add_project("Upland", with_trade_as("more-traders", road()))
  delta = crew.add_project("Delta", with_trade_as("market-access", villages()))

  groundwork = [measured("road", "2025-01-01", 41), checked("peace", "2025-09-01", true)]
  for (project, traders) in [(valley, 3), (copy coast, 3), (upland, 15)] {
    project.record(groundwork)
    project.record([
      measured("travel", "2025-03-01", 40),
      measured("traders", "2025-09-01", traders),
    ])
  }

  delta.record(groundwork)
  for (site, travel) in [("ford", 40), ("hill", 38), ("lake", 60)] {
    delta.record([
      measured("travel", "2025-03-01", travel, site),
      measured("traders", "2025-09-01", 3, site),
    ])
  }

  Portfolio { manager: crew.manager, coast }
}

fn Portfolio.tally(self, query: Str = "") -> Reply { @manager.tally(query) }

// A row's projects, those that failed, worked and are undecided, and then the same for its sites.
fn numbers_in(tally: Reply, row: Int) -> List<Int> {
  fields = "projects failed worked undecided sites.failed sites.worked sites.undecided"
  fields.words().map(field => tally.int_at("kinds.{row}.{field}"))
}

const all_trade: Str = "?merge=market-access:access-to-trade,more-traders:access-to-trade"

const trading: Str = "?merge=access-to-trade:trading,more-traders:trading"

test "without a merge, each kind has its own row" {
  with_server(() => {
    tally = add_portfolio("ann").tally()
    kinds = listed_in(tally, "kinds", "kind")
    expect kinds
      == ["market-access", "access-to-trade", "road-to-access", "more-traders", "trade-to-income"]
    expect listed_in(tally, "kinds", "failed") == ["2", "1", "1", "0", "0"]
    for at, kind in kinds {
      expect tally.json_at("kinds.{at}.includes") == "[\"{kind}\"]"
    }
  })
}

test "a merge gives several kinds one row, and leaves the others as they were" {
  with_server(() => {
    portfolio = add_portfolio("ann")
    (plain, merged) = (portfolio.tally(), portfolio.tally(all_trade))
    expect listed_in(merged, "kinds", "kind")
      == ["access-to-trade", "road-to-access", "trade-to-income"]
    expect numbers_in(merged, 0) == [4, 3, 1, 0, 2, 0, 1]
    expect merged.json_at("kinds.0.includes")
      == `["access-to-trade","market-access","more-traders"]`
    expect listed_in(merged, "projects", "name") == ["Coast", "Delta", "Upland", "Valley"]
    expect merged.json_at("kinds.0.failed_in")
      == json.encode([0, 1, 3].map(at => merged.text_at("projects.{at}.id")))
    expect merged.json_at("kinds.1") == plain.json_at("kinds.2")
    expect merged.json_at("kinds.2") == plain.json_at("kinds.4")
  })
}

test "kinds can be merged under a new name, which then says where their row goes" {
  with_server(() => {
    merged = add_portfolio("ann").tally(trading)
    expect listed_in(merged, "kinds", "kind")
      == ["market-access", "road-to-access", "trading", "trade-to-income"]
    expect numbers_in(merged, 2) == [2, 1, 1, 0, 0, 0, 0]
    expect merged.json_at("kinds.2.includes") == `["access-to-trade","more-traders"]`
  })
}

test "a merged tally can look back" {
  with_server(() => {
    merged = add_portfolio("ann").tally("{all_trade}&as_of=2025-08-31")
    expect listed_in(merged, "kinds", "kind")
      == ["road-to-access", "access-to-trade", "trade-to-income"]
    expect numbers_in(merged, 1) == [4, 0, 0, 4, 0, 0, 3]
  })
}

fn stored_projects() -> List<List<Text?>> {
  test_db.rows("select * from project order by id")
    + test_db.rows("select * from membership order by project_id, account_id")
    + test_db.rows("select * from chain_revision order by project_id, revision")
    + test_db.rows("select * from evidence order by project_id, id")
}

test "a merge changes nothing that's stored, and nothing that a later request is told" {
  with_server(() => {
    portfolio = add_portfolio("ann")
    (stored, plain) = (stored_projects(), portfolio.tally())
    for query in [Text(all_trade), trading, "{all_trade}&as_of=2025-08-31"] {
      expect portfolio.tally(query).int_at("kinds.size") < plain.int_at("kinds.size")
    }

    expect portfolio.tally().body == plain.body
    diagnosis = portfolio.coast.diagnosis()
    expect diagnosis.text_at("links.1.key") == "trade"
    expect diagnosis.text_at("links.1.kind") == "market-access"
    expect stored_projects() == stored
  })
}

test "tallies that are asked for at once each go by their own merge" {
  with_server(() => {
    (ann, bo) = (add_portfolio("ann"), add_portfolio("bo"))
    asked = [
      (copy ann, all_trade),
      (copy bo, ""),
      (copy ann, ""),
      (copy bo, trading),
      (ann, trading),
      (bo, all_trade),
    ]
    alone = asked.map(((portfolio, query)) => portfolio.tally(query).body)
    expect Set.of(alone).size == asked.size
    expect tasks.map(asked, ((portfolio, query)) => portfolio.tally(query).body) == alone
  })
}

fn unused_pairs(count: Size) -> Text { List.filled_by(count, at => "k{at + 1}:z").join(",") }

test "a merge of kinds that nobody uses changes nothing, and nor does an empty one" {
  with_server(() => {
    portfolio = add_portfolio("ann")
    for merge in [Text("wells:water"), "wells:market-access", "", unused_pairs(50)] {
      expect portfolio.tally("?merge={merge}").body == portfolio.tally().body
    }
  })
}

test "a merge that makes no sense is refused" {
  with_server(() => {
    ann = add_person("ann")
    merges =
      "market-access Market:trade a:b:c a:b, a:b,a:c a:b,a:b a:b,b:c a:a %20 %ff:a a:b&merge=c:d"
    for merge in "{merges} {unused_pairs(51)}".words() {
      reply = ann.tally("?merge={merge}")
      expect reply.status() == 400 and reply.text_at("field") == "merge"
    }
  })
}
