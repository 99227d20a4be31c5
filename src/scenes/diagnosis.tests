// A project's diagnosis, with its disappointments and its unexplained successes.
import keys { KeyChecks }
import server/scenarios { kill, start }
import ../main { secrets, with_server }
import ../samples { empty_json, road_json, school_json }
import ./helpers { Project, add_project, checked, create_project, listed_in, measured, put_chain }

with scenarios, Keys, KeyChecks = secrets()

test "a diagnosis names the first link that failed, even after a restart" {
  with_server(() => {
    project = add_project("ann")
    project.stall_at_trade()
    kill()
    start([])

    found = project.diagnosis()
    expect found.text_at("as_of") == "2027-03-01" and found.int_at("disappointments.size") == 2
    expect found.text_at("disappointments.1.outcome") == "income"
    expect found.json_at("disappointments.1.failed_links") == `["trade"]`
    expect found.json_at("unexplained_successes") == "[]"
    expect found.text_at("results.1.achieved_since") == "2025-03-01"
    expect found.text_at("results.3.status") == "missed"
    expect found.text_at("results.3.due_on") == "2025-08-29"
    expect found.text_at("assumptions.0.status") == "holds"
    expect found.text_at("links.1.wait_ends_on") == "2025-05-30"
    expect [0, 1, 2].map(i => found.text_at("links.{i}.verdict")) == ["worked", "failed", "blocked"]
  })
}

test "a diagnosis can look back, but not ahead" {
  with_server(() => {
    project = add_project("ann")
    project.stall_at_trade()
    earlier = project.diagnosis("?as_of=2025-04-01")
    expect earlier.json_at("disappointments") == "[]"
    expect earlier.text_at("links.1.verdict") == "waiting"
    expect project.diagnosis("?as_of=2027-03-02").text_at("field") == "as_of"
    expect project.manager.client.get("{create_project(project.manager, "New")}/diagnosis")
        .text_at("code")
      == "no_chain"
  })
}

test "an empty chain has an empty diagnosis, and its project is in no row of the tally" {
  with_server(() => {
    project = add_project("ann", empty_json)
    expect project.diagnosis().body
      == `{"revision":1,"as_of":"2027-03-01","disappointments":[],"unexplained_successes":[],`
        + `"results":[],"assumptions":[],"links":[],"sites":[],"site_links":[]}`
    tally = project.manager.tally()
    expect tally.json_at("kinds") == "[]" and listed_in(tally, "projects", "id") == [project.id]
  })
}

test "evidence is judged by the chain's current targets" {
  with_server(() => {
    project = add_project("ann")
    project.stall_at_trade()
    _ = put_chain(project.team, project.path, road_json.replace("12}", "3}"), 1)
    expect project.diagnosis().int_at("revision") == 2
    expect project.diagnosis().text_at("links.1.verdict") == "worked"
  })
}

// ## Disappointments

test "a disputed result is unknown, and is all that's needed to judge the link that requires it" {
  with_server(() => {
    project = add_project("ann")
    project.record([
      measured("road", "2025-01-01", 41),
      measured("road", "2025-01-01", 39),
      measured("travel", "2025-03-01", 60),
      checked("peace", "2025-03-01", true),
      checked("peace", "2025-03-01", false),
    ])

    found = project.diagnosis("?as_of=2026-01-01")
    expect found.json_at("results.0")
      == `{"key":"road","title":"Road paved","status":"unknown","due_on":"2025-01-01",`
        + `"disputed_on":"2025-01-01"}`
    expect found.json_at("results.1")
      == `{"key":"travel","title":"Travel time falls","status":"missed","due_on":"2025-01-31",`
        + `"short_on":"2025-03-01"}`
    expect found.text_at("assumptions.0.status") == "unknown"
    expect [0, 1].map(at => found.text_at("links.{at}.verdict")) == ["unknown", "blocked"]
    expect project.walked("?as_of=2026-01-01") == ["travel: needed road"]
  })
}

// Both of the links to `income` require the road, and each requires something else first.
fn add_school_by_the_road(name: Str) -> Project {
  joint = school_json
    .replace(`["road"]`, `["school", "road"]`)
    .replace(`["skills"]`, `["skills", "road"]`)
  add_project(name, joint)
}

test "the evidence that's needed is listed once each, in the chain's order" {
  with_server(() => {
    project = add_school_by_the_road("ann")
    project.record([measured("income", "2026-06-01", 500)])
    expect project.walked("?as_of=2026-07-01")
      == ["income: needed road, needed school, needed skills"]
  })
}

test "a disappointment isn't traced back past a result that isn't due" {
  with_server(() => {
    project = add_project("ann", school_json)
    project.record([
      measured("road", "2025-01-01", 41),
      measured("school", "2025-06-01", 1),
      measured("income", "2025-06-01", 500),
    ])
    once_due: List<Text> = ["income: undelivered school, failed sell, needed skills"]
    expect project.walked("?as_of=2025-12-31") == ["income: failed sell, needed skills"]
    expect project.walked("?as_of=2026-01-01") == once_due

    project.record([measured("skills", "2025-06-01", 10)])
    expect project.walked("?as_of=2025-12-31") == ["income: failed sell, waiting earn"]
    expect project.diagnosis("?as_of=2025-12-31").text_at("results.1.status") == "missed"
    expect project.walked("?as_of=2026-01-01") == once_due
  })
}

// ## Unexplained successes

test "a success is unexplained until the evidence against its cause is withdrawn" {
  with_server(() => {
    project = add_project("ann")
    id = project.post(measured("road", "2025-06-01", 0)).int_at("id")
    project.record([measured("travel", "2025-06-01", 40), measured("traders", "2026-01-01", 20)])
    expect project.diagnosis().json_at("unexplained_successes")
      == `[{"outcome":"travel","without":["road"]}]`

    _ = project.withdraw(id)
    expect project.diagnosis().json_at("unexplained_successes") == "[]"
    expect project.diagnosis().text_at("results.0.status") == "unknown"
  })
}

test "work that was last seen short long before a success doesn't make it unexplained" {
  with_server(() => {
    project = add_project("ann")
    project.record([measured("road", "2025-01-01", 35)])
    id = project.post(measured("travel", "2025-02-01", 40)).int_at("id")
    expect project.diagnosis().text_at("links.0.verdict") == "unknown"
    expect project.diagnosis().json_at("unexplained_successes") == "[]"

    _ = project.withdraw(id)
    project.record([measured("travel", "2025-01-31", 40)])
    expect project.diagnosis().text_at("links.0.verdict") == "bypassed"
    expect project.diagnosis().json_at("unexplained_successes")
      == `[{"outcome":"travel","without":["road"]}]`
  })
}

test "what a success came about without is listed once each, in the order that its links require" {
  with_server(() => {
    project = add_school_by_the_road("ann")
    project.record([
      measured("income", "2026-06-01", 950),
      measured("road", "2026-06-01", 0),
      measured("school", "2026-06-01", 0),
      measured("skills", "2026-06-01", 10),
    ])
    expect project.diagnosis("?as_of=2026-07-01").json_at("unexplained_successes")
      == `[{"outcome":"income","without":["school","road","skills"]}]`
  })
}
