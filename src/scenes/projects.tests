// Creating a project, and who belongs to it.
import keys { KeyChecks }
import tasks
import server/scenarios
import ../main { secrets, with_server }
import ./helpers { add_member, add_person, admin, create_project, set_role }

with scenarios, Keys, KeyChecks = secrets()

test "whoever creates a project manages it, and nobody else sees it" {
  with_server(() => {
    (ann, bo) = (add_person("ann"), add_person("bo"))
    _ = create_project(ann, "Valley road")
    listed = ann.client.get("/projects")
    expect listed.text_at("items.0.name") == "Valley road"
    expect listed.text_at("items.0.role") == "manager"
    expect bo.client.get("/projects").int_at("items.size") == 0
    expect admin().get("/projects").int_at("items.size") == 0
  })
}

test "only a manager changes who belongs to a project, but a team member may leave" {
  with_server(() => {
    ann = add_person("ann")
    project = create_project(ann, "Valley road")
    bo = add_member(ann, project, "bo", "team")
    eve = add_member(ann, project, "eve", "evaluator")
    expect bo.client.get("{project}/members").text_at("items.2.name") == "eve"
    expect set_role(bo, project, bo, "manager").status() == 403
    expect bo.client.delete("{project}/members/{eve.id}").status() == 403
    expect bo.client.delete(project).status() == 403
    stranger = ann.client.put("{project}/members/999", `{"role":"team"}`)
    expect stranger.status() == 409 and stranger.text_at("code") == "no_such_account"

    expect ann.client.delete("{project}/members/{eve.id}").status() == 204
    expect eve.client.get("{project}/members").status() == 404
    expect bo.client.post("{project}/leave", "").status() == 204
    expect ann.client.get("{project}/members").int_at("items.size") == 1
    expect ann.client.delete(project).status() == 204
    expect ann.client.get("/projects").int_at("items.size") == 0
  })
}

test "a project's last manager can't leave, or remove themself, until there's another" {
  with_server(() => {
    ann = add_person("ann")
    project = create_project(ann, "Valley road")
    bob = add_member(ann, project, "bob", "manager")
    expect ann.client.post("{project}/leave", "").status() == 204

    refusals = [
      bob.client.post("{project}/leave", ""),
      bob.client.delete("{project}/members/{bob.id}"),
    ]
    for refusal in refusals {
      expect refusal.status() == 409
      expect refusal.text_at("error") == "A project has to keep at least one manager."
    }

    _ = add_member(bob, project, "eve", "manager")
    expect bob.client.post("{project}/leave", "").status() == 204
  })
}

test "when two managers leave at once, one has to stay" {
  with_server(() => {
    ann = add_person("ann")
    project = create_project(ann, "Valley road")
    expect set_role(ann, project, ann, "team").status() == 409

    managers = [copy ann, add_member(ann, project, "bo", "manager")]
    statuses = tasks.map_index(2, i => managers[i].client.post("{project}/leave", "").status())
    expect statuses.sorted() == [204, 409]
  })
}
