// The verdict that a diagnosis gives a link.
import keys { KeyChecks }
import server/scenarios
import ../main { secrets, with_server }
import ./helpers { Project, add_project, checked, measured }

with scenarios, Keys, KeyChecks = secrets()

// ## Credit

test "a link isn't counted as having worked on a survey from before the work was delivered" {
  with_server(() => {
    project = add_project("ann")
    project.record([measured("travel", "2020-01-01", 40), measured("road", "2025-01-01", 40)])
    expect project.diagnosis().text_at("links.0.verdict") == "unknown"
    expect project.manager.tally().json_at("kinds.1")
      == `{"kind":"road-to-access","projects":1,"failed":0,"worked":0,"undecided":1,"failed_in":[],`
        + `"sites":{"failed":0,"worked":0,"undecided":0},"includes":["road-to-access"]}`

    project.record([measured("travel", "2025-01-01", 40)])
    expect project.diagnosis().text_at("links.0.verdict") == "unknown"

    project.record([measured("travel", "2024-01-01", 60)])
    expect project.diagnosis().text_at("links.0.verdict") == "worked"
    expect project.manager.tally().int_at("kinds.1.worked") == 1
  })
}

// Starts a project whose road is built on time, and whose travel meets its target two months later.
fn add_finished_road(name: Str) -> Project {
  project = add_project(name)
  project.record([measured("road", "2025-01-01", 41), measured("travel", "2025-03-01", 44)])
  project
}

fn Project.verdict_on_faster(self) -> Text { @diagnosis().text_at("links.0.verdict") }

test "a link gets no credit for a target that's been met ever since an early baseline" {
  with_server(() => {
    project = add_finished_road("ann")
    project.record([measured("travel", "2023-01-01", 30)])
    expect project.verdict_on_faster() == "unknown"
    expect project.diagnosis().json_at("unexplained_successes") == "[]"
    tally = project.manager.tally()
    expect tally.text_at("kinds.1.kind") == "road-to-access"
    expect tally.int_at("kinds.1.undecided") == 1 and tally.int_at("kinds.1.worked") == 0

    relapse = project.post(measured("travel", "2024-06-01", 60)).int_at("id")
    expect project.verdict_on_faster() == "worked"

    _ = project.withdraw(relapse)
    project.record([measured("road", "2023-01-01", 0)])
    expect project.verdict_on_faster() == "bypassed"
    expect project.diagnosis().text_at("unexplained_successes.0.outcome") == "travel"
  })
}

test "a link can have worked if its outcome was first seen no more than its delay before the work" {
  with_server(() => {
    project = add_finished_road("ann")
    id = project.post(measured("travel", "2024-12-02", 30)).int_at("id")
    expect project.verdict_on_faster() == "worked"

    _ = project.withdraw(id)
    project.record([measured("travel", "2024-12-01", 30)])
    expect project.verdict_on_faster() == "unknown"
    project.record([measured("road", "2024-12-31", 41)])
    expect project.verdict_on_faster() == "worked"
  })
}

test "a link's credit goes by when its work was first delivered, and not by a later repair" {
  with_server(() => {
    project = add_finished_road("ann")
    project.record([
      measured("road", "2026-01-01", 30),
      measured("road", "2026-06-01", 41),
      measured("travel", "2026-07-01", 40),
    ])
    expect project.verdict_on_faster() == "worked"
  })
}

// ## Blame, and verdicts that stand

// Starts a project whose road is built and whose travel is faster, but where no traders come.
fn add_road_without_traders(name: Str) -> Project {
  project = add_project(name)
  project.record([
    measured("road", "2025-01-01", 41),
    measured("travel", "2025-03-01", 40),
    measured("traders", "2025-09-01", 3),
  ])
  project
}

// A link's verdict and the end of its wait, such as "failed 2025-05-30".
fn Project.judged(self, link: Int) -> Text {
  found = @diagnosis()
  "{found.text_at("links.{link}.verdict")} {found.text_at("links.{link}.wait_ends_on")}"
}

test "a check from before a link's required results were achieved doesn't decide it" {
  with_server(() => {
    project = add_road_without_traders("ann")
    project.record([checked("peace", "2025-02-28", each(true, false))])
    expect project.diagnosis().text_at("links.1.verdict") == "unknown"
    expect project.walked() == ["traders: needed peace"]

    project.record([checked("peace", "2025-03-01", true)])
    expect project.diagnosis().text_at("links.1.verdict") == "failed"
  })
}

test "a link is decided on the first day that its assumption is checked" {
  with_server(() => {
    project = add_road_without_traders("ann")
    project.record([checked("peace", "2025-09-03", true), checked("peace", "2026-06-01", false)])
    expect project.diagnosis("?as_of=2025-09-02").text_at("links.1.verdict") == "unknown"
    expect project.judged(1) == "failed 2025-05-30"
  })
}

test "a link that failed stays so when its assumption breaks, until its outcome is measured again" {
  with_server(() => {
    project = add_road_without_traders("ann")
    project.record([checked("peace", "2025-09-01", true), checked("peace", "2026-06-01", false)])
    expect project.judged(1) == "failed 2025-05-30"
    expect project.walked() == ["traders: failed trade"]
    expect project.diagnosis().text_at("assumptions.0.status") == "broken"
    tally = project.manager.tally()
    expect tally.text_at("kinds.0.kind") == "access-to-trade"
      and tally.int_at("kinds.0.failed") == 1

    project.record([measured("traders", "2026-07-01", 3)])
    expect project.judged(1) == "assumption_broken 2025-05-30"
  })
}

test "a broken assumption is still the cause after it recovers" {
  with_server(() => {
    project = add_road_without_traders("ann")
    project.record([checked("peace", "2025-09-01", false), checked("peace", "2026-06-01", true)])
    expect project.judged(1) == "assumption_broken 2025-05-30"
    expect project.walked() == ["traders: broken peace"]
    expect project.diagnosis().text_at("assumptions.0.status") == "holds"
  })
}

test "a link that failed stays so when its road washes out, unless the delivery is withdrawn" {
  with_server(() => {
    project = add_project("ann")
    id = project.post(measured("road", "2025-01-01", 41)).int_at("id")
    project.record([measured("travel", "2025-03-01", 100), measured("road", "2026-06-01", 30)])
    expect project.judged(0) == "failed 2025-01-31"
    expect project.diagnosis().text_at("results.0.status") == "missed"
    expect project.walked() == ["travel: failed faster"]

    _ = project.withdraw(id)
    expect project.diagnosis().text_at("links.0.verdict") == "blocked"
    expect project.walked() == ["travel: undelivered road"]
  })
}

test "a link that worked stays so when its road washes out" {
  with_server(() => {
    project = add_project("ann")
    project.record([
      measured("road", "2025-01-01", 41),
      measured("travel", "2025-03-01", 40),
      measured("road", "2026-06-01", 30),
    ])
    expect project.diagnosis().text_at("links.0.verdict") == "worked"
    expect project.judged(0) == "worked 2025-01-31"
  })
}
