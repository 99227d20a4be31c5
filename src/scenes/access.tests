// Searches of every route for a way around a project's members and roles.
import keys { KeyChecks }
import server/access_test { Customer }
import server/scenarios
import server/test_db
import server/two_worlds
import ../chain { Chain, Work }
import ../main { secrets, with_server }
import ../samples { road, road_json, villages }
import ./helpers {
  Crew, Project, add_member, add_person, add_project, admin, create_project, measured,
}

with scenarios, Keys, KeyChecks = secrets()

// Bo's project has the same keys and kinds of link as Ann's, and the same team and evaluator.
test "neither staff nor another project's manager can tell that a project or its evidence exists" {
  set_time_limit(10m)
  two_worlds.run(with_server, worlds => {
    (ann, other) = (add_person("ann"), add_project("bo"))
    outsiders = [copy other.manager.client, admin()]
    secret = worlds.secretly(owner: ann.client, outsiders, () => {
      created = ann.client.post("/projects", `{"name":"Valley road"}`)
      crew = Crew { manager: ann, team: other.team, evaluator: other.evaluator }
      hidden = crew.set_up("/projects/{created.text_at("id")}", road_json)
      hidden.stall_at_trade()
      created
    })

    expect other.post(measured("road", "2025-01-01", 40)).status() == 201
    for outsider in outsiders {
      expect outsider.post("/projects/{secret.text_at("id")}/leave", "").status() == 404
    }
  })
}

fn set_up_project(name: Str) -> Customer {
  // The test repeats the first request for a token, which signs that person out.
  _ = add_person("{name}'s visitor")

  // Another evaluator adds the evidence, so that this one is free to try saving the first chain.
  var project = add_project(name)
  Project { id, path, manager, team, evaluator } = copy project
  project.evaluator = add_member(manager, path, "{name}'s surveyor", "evaluator")
  project.stall_at_trade()
  _ = project.withdraw(project.post(measured("road", "2026-01-01", 0)).int_at("id"))
  spare = add_member(manager, path, "{name}'s spare", "manager")
  _ = create_project(manager, "{name}'s well")
  var revised = Chain { ..road(), sites: villages().sites }
  revised.work[0].title = "{name}'s road paved"
  revised.work.push(Work { ..road().work[0], key: "spur", by_site: true })
  _ = project.revise(revised, 1)
  project.record([measured("spur", "2026-01-01", 2, site: "ford")])
  _ = manager.tally("?merge=access-to-trade:trading,more-traders:trading")

  managing = "DELETE /projects/:project /projects/:project/members/*"
  Customer {
    people: [manager.client, team.client, evaluator.client],
    staff: [admin()],
    staff_only: ["/accounts/*"],
    never_changes: [
      ([team.client], "select * from evidence where project_id = {id}::uuid"),
      ([evaluator.client], "select * from chain_revision where project_id = {id}::uuid"),
    ],
    refused: [
      (team.client, managing),
      (evaluator.client, managing),
      (evaluator.client, "PUT /projects/:project/*"),
      (team.client, "PUT /projects/:project/members/*"),
      (team.client, "POST /projects/:project/evidence/*"),
      (manager.client, "POST /projects/:project/evidence/*"),
    ],
    leavers: [
      (spare.client, manager.client.new_request("DELETE", "{path}/members/{spare.id}", "")),
    ],
  }
}

// This finds each route by itself, and fails if an outsider can see or change a project through it.
test "each route keeps projects and roles apart" {
  set_time_limit(5m)
  access_test.run(with_server, set_up_project, read_rows: test_db.rows, except: [
    :shared_input("PUT /projects/:project/members/:account", "account"),   // Anyone can be added.
    :shared_input("POST /projects/:project/evidence/:id/withdraw", "id"),  // Each counts from 1.
  ])
}
