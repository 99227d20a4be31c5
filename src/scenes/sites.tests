// The diagnosis of one site, and the overview of them all.
import json
import keys { KeyChecks }
import server/scenarios { Reply }
import ../chain { Chain, Site }
import ../main { secrets, with_server }
import ../samples { date, road_json, school_json, villages }
import ./helpers { Project, add_project, add_villages, listed_in, measured, run_sql }

with scenarios, Keys, KeyChecks = secrets()

// The road is by site too, and is due later by the lake. It hasn't reached there or the ford.
fn add_unreached_villages(name: Str) -> Project {
  var staged = villages()
  staged.work[0].by_site = true
  staged.sites[2].due_on["road"] = date("2025-06-01")
  project = add_project(name, json.encode(staged))
  for (site, minutes) in [("ford", 40), ("lake", 100)] {
    project.record([
      measured("road", "2025-03-01", 0, site),
      measured("travel", "2025-03-01", minutes, site),
    ])
  }

  project
}

// ## One site

test "a site's diagnosis covers the whole chain, by its own evidence and the project's" {
  with_server(() => {
    project = add_villages("ann")
    whole = project.diagnosis()
    expect listed_in(whole, "results", "key") == ["road"]
      and listed_in(whole, "assumptions", "key") == ["peace"]
    expect whole.json_at("links") == "[]" and whole.json_at("disappointments") == "[]"

    project.find_few_traders()
    hill = project.diagnosis("?site=hill")
    expect hill.text_at("site") == "hill" and hill.text_at("links.1.wait_ends_on") == "2025-05-31"
    expect listed_in(hill, "results", "status") == ["achieved", "achieved", "missed", "unknown"]
    expect project.walked("?site=hill") == ["traders: failed trade"]
    expect project.walked("?site=lake") == ["travel: failed faster", "traders: failed faster"]
    expect project.walked("?site=lake&as_of=2025-03-02").is_empty()
    for other in ["town", "road", "Lake"] {
      expect project.diagnosis("?site={other}").status() == 404
    }
  })
}

test "a site's own date for its work says when its outcomes are due" {
  with_server(() => {
    project = add_unreached_villages("ann")
    lake = project.diagnosis("?site=lake&as_of=2025-04-01")
    expect lake.text_at("results.1.status") == "not_due"
    expect lake.text_at("results.1.due_on") == "2025-07-01"
    expect project.diagnosis("?site=ford").text_at("results.1.due_on") == "2025-01-31"
  })
}

test "at a site, the walk stops at what isn't due there" {
  with_server(() => {
    var staged = json.decode<Chain>(school_json.replace(`"unit"`, `"by_site": true, "unit"`))
    staged.sites = villages().sites
    staged.sites[2].due_on["school"] = date("2025-03-01")
    project = add_project("ann", json.encode(staged))
    for site in ["ford", "lake"] {
      project.record([
        measured("road", "2025-01-01", 41, site),
        measured("school", "2025-06-01", 1, site),
        measured("income", "2025-06-01", 500, site),
      ])
    }

    traced: List<Text> = ["income: undelivered school, failed sell, needed skills"]
    expect project.walked("?site=ford&as_of=2026-02-28") == traced
    expect project.walked("?site=lake&as_of=2026-02-28") == ["income: failed sell, needed skills"]
    expect project.walked("?site=lake&as_of=2026-03-01") == traced
  })
}

// ## The overview

// One list of each site in an overview, as JSON.
fn at_each_site(overview: Reply, field: Str) -> List<Text> {
  List.filled_by(overview.int_at("sites.size"), at => overview.json_at("sites.{at}.{field}"))
}

test "the overview shows which village missed out" {
  with_server(() => {
    project = add_villages("ann")
    found = project.diagnosis()
    expect found.json_at("site_links.0")
      == `{"key":"faster","kind":"road-to-access",`
        + `"verdicts":{"worked":["ford","hill"],"failed":["lake"]}}`
    expect found.json_at("site_links.2.verdicts") == `{"unknown":["ford","hill","lake"]}`
    expect at_each_site(found, "missed") == ["[]", "[]", `["travel"]`]
    expect found.text_at("sites.2.title") == "By the lake"
    expect project.diagnosis("?as_of=2025-03-02").json_at("site_links.0.verdicts.unknown")
      == `["lake"]`

    project.find_few_traders()
    expect project.diagnosis().json_at("site_links.1.verdicts")
      == `{"failed":["ford","hill"],"blocked":["lake"]}`
  })
}

test "a revision can move one site's target, and add a site of which nothing is known" {
  with_server(() => {
    project = add_villages("ann")
    project.find_few_traders()
    var revised = villages()
    revised.sites[2].targets["travel"] = :at_most(70)
    revised.sites.push(Site { key: "pass", title: "Over the pass" })
    expect project.revise(revised, 1).status() == 200

    found = project.diagnosis()
    expect [0, 1, 2].map(at => found.json_at("site_links.{at}.verdicts")) == [
      `{"worked":["ford","hill","lake"],"unknown":["pass"]}`,
      `{"failed":["ford","hill","lake"],"unknown":["pass"]}`,
      `{"blocked":["ford","hill","lake"],"unknown":["pass"]}`,
    ]

    expect at_each_site(found, "missed") == [`["traders"]`, `["traders"]`, `["traders"]`, "[]"]
  })
}

test "the overview shows where work was missed, and where a success is unexplained" {
  with_server(() => {
    found = add_unreached_villages("ann").diagnosis("?as_of=2025-04-01")
    expect found.json_at("site_links.0.verdicts")
      == `{"bypassed":["ford"],"unknown":["hill"],"waiting":["lake"]}`
    expect at_each_site(found, "missed") == [`["road"]`, "[]", "[]"]
    expect at_each_site(found, "unexplained") == [`["travel"]`, "[]", "[]"]
  })
}

test "a chain that was stored before there were sites has an empty overview" {
  with_server(() => {
    project = add_project("ann")
    run_sql("""
      insert into chain_revision (project_id, revision, author_id, chain)
      select project_id, 2, author_id, {road_json}::jsonb from chain_revision
      """)
    project.stall_at_trade()

    found = project.diagnosis()
    expect found.int_at("revision") == 2 and found.text_at("links.1.verdict") == "failed"
    expect found.json_at("sites") == "[]" and found.json_at("site_links") == "[]"
    expect project.diagnosis("?site=ford").status() == 404
  })
}
