// Accounts and their tokens, which only staff hand out.
import json
import keys { KeyChecks }
import server/scenarios { anonymous }
import server/test_db
import ../main { secrets, with_server }
import ./helpers { add_person, add_project, admin, create_project, run_sql }

with scenarios, Keys, KeyChecks = secrets()

test "only staff hand out tokens, and a new token ends the last one" {
  with_server(() => {
    ann = add_person("ann")
    expect ann.client.get("/projects").status() == 200
    expect anonymous().get("/projects").status() == 401
    expect ann.client.post("/accounts/{ann.id}/token", "").status() == 403
    expect admin().post("/accounts/{ann.id}/token", "").status() == 201
    expect ann.client.get("/projects").status() == 401
  })
}

test "nobody can issue a token for the admin's account" {
  with_server(() => {
    sam = add_person("sam", role: "staff")
    for staff in [copy sam.client, admin()] {
      expect staff.post("/accounts/1/token", "").status() == 403
    }

    expect test_db.rows("select id from account where id = 1 and token_hash is not null").is_empty()
  })
}

test "a token that an earlier build issued for the admin's account no longer works" {
  with_server(() => {
    (ann, sam) = (add_person("ann"), add_person("sam", role: "staff"))
    expect sam.client.get("/projects").status() == 200

    // Sam's token becomes the admin's.
    run_sql("""
      with taken as (delete from account where id = {sam.id} returning token_hash)
      update account set token_hash = (select token_hash from taken) where id = 1
      """)
    expect sam.client.get("/projects").status() == 401
    expect admin().get("/projects").status() == 200 and ann.client.get("/projects").status() == 200
  })
}

test "only staff add accounts" {
  with_server(() => {
    project = add_project("ann")
    mal = json.object().text("name", "mal").text("role", each("member", "staff")).finish()
    for person in [copy project.manager, copy project.team, copy project.evaluator] {
      expect person.client.post("/accounts", mal).status() == 403
    }

    expect anonymous().post("/accounts", mal).status() == 401
    expect admin().post("/accounts/{project.evaluator.id + 1}/token", "").status() == 404
    expect admin().post("/accounts", mal).int_at("id") == project.evaluator.id + 1
  })
}

test "only staff list the accounts, in pages, with nothing about tokens or projects" {
  with_server(() => {
    (sam, ann) = (add_person("Sam", role: "staff"), add_person("Ann"))
    _ = create_project(ann, "Valley road")
    first = sam.client.get("/accounts?limit=2")
    expect first.json_at("items")
      == `[{"id":1,"name":"admin","role":"staff"},{"id":2,"name":"Sam","role":"staff"}]`

    second = sam.client.get("/accounts?limit=2&after={first.text_at("next")}")
    expect second.json_at("items") == `[{"id":3,"name":"Ann","role":"member"}]`
    expect json.parse(second.body).at("next").opt_text() is none
    expect admin().get("/accounts").int_at("items.size") == 3
    expect ann.client.get("/accounts").status() == 403
    expect anonymous().get("/accounts").status() == 401
  })
}

test "staff whom the admin added can add accounts, and get no role in any project" {
  with_server(() => {
    project = add_project("ann")
    sam = add_person("sam", role: "staff")
    expect sam.client.post("/accounts", `{"name":"bo","role":"member"}`).status() == 201
    for staff in [admin(), copy sam.client] {
      for part in ["members", "chain", "evidence", "diagnosis"] {
        expect staff.get("{project.path}/{part}").status() == 404
      }

      expect staff.put("{project.path}/members/{sam.id}", `{"role":"manager"}`).status() == 404
      expect staff.delete(project.path).status() == 404
      expect staff.get("/link-failures").json_at("projects") == "[]"
    }
  })
}
