// The tally of each kind of link, over a manager's projects.
import keys { KeyChecks }
import tasks
import server/scenarios
import ../main { secrets, with_server }
import ./helpers { add_project, add_villages, create_project, measured, set_role }

with scenarios, Keys, KeyChecks = secrets()

test "a manager's tally covers the projects that they manage, and no others" {
  with_server(() => {
    (own, shared_one, observed) = (add_project("ann"), add_project("bo"), add_project("cy"))
    for project in [copy own, copy shared_one, copy observed] { project.stall_at_trade() }
    ann = own.manager
    _ = set_role(shared_one.manager, shared_one.path, ann, "manager")
    _ = set_role(observed.manager, observed.path, ann, "team")
    _ = create_project(ann, "No chain yet")

    report = ann.tally()
    expect report.int_at("projects.size") == 2
    expect report.text_at("kinds.0.kind") == "access-to-trade"
    expect report.int_at("kinds.0.failed") == 2
    expect report.text_at("kinds.0.failed_in.1") == shared_one.id
    expect report.json_at("kinds.1")
      == `{"kind":"road-to-access","projects":2,"failed":0,"worked":2,"undecided":0,"failed_in":[],`
        + `"sites":{"failed":0,"worked":0,"undecided":0},"includes":["road-to-access"]}`

    expect ann.tally("?as_of=2025-12-31").int_at("kinds.0.failed") == 0
    expect own.team.tally().json_at("kinds") == "[]"
    expect ann.client.delete(shared_one.path).status() == 204
    expect ann.tally().int_at("kinds.0.failed") == 1
  })
}

test "a manager's tallies take turns, and each is answered" {
  with_server(() => {
    project = add_project("ann")
    project.stall_at_trade()
    replies = tasks.map_index(6, _ => project.manager.tally())
    expect replies.all(reply => reply.int_at("kinds.0.failed") == 1)
  })
}

test "the tally counts a project once, and its sites apart" {
  with_server(() => {
    (project, other) = (add_villages("ann"), add_project("bo"))
    project.find_few_traders()
    _ = set_role(other.manager, other.path, project.manager, "manager")
    other.record([measured("road", "2025-01-01", 41), measured("travel", "2025-03-01", 40)])

    report = project.manager.tally()
    fields = "kind projects failed worked undecided sites.failed sites.worked sites.undecided"
    lines = [0, 1, 2].map(
      at => fields.words().map(field => report.json_at("kinds.{at}.{field}")).join(" ")
    )
    expect lines == [
      `"access-to-trade" 2 1 0 1 2 0 1`,
      `"road-to-access" 2 1 1 0 1 2 0`,
      `"trade-to-income" 2 0 0 2 0 0 3`,
    ]
  })
}
