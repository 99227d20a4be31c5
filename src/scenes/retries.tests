// Writes that are sent again under an idempotency key.
import json
import keys { KeyChecks }
import random
import tasks
import server/scenarios { Reply, kill, move_clock, start }
import ../main { secrets, with_server }
import ../samples { empty_json, road, road_json }
import ./helpers {
  Person, Project, add_member, add_project, measured, put_chain, refusal_in, refusal_of, run_sql,
  set_role,
}

with scenarios, Keys, KeyChecks = secrets()

fn is_marked_as_retry(reply: Reply) -> Bool { reply.header_text.contains("x-already-done") }

test "a retry is marked as one, and its key is refused for any other body or write" {
  with_server(() => {
    eve = add_project("ann").under_key("k1")
    paved = measured("road", "2025-01-01", 41)
    first = eve.post(paved)
    expect first.status() == 201 and first.int_at("id") == 1 and not is_marked_as_retry(first)
    retried = eve.post(paved)
    expect retried.status() == 201 and retried.body == first.body
    expect retried.header("x-already-done") == "1"

    for refusal in [eve.post("{paved} "), eve.post(`{`), eve.withdraw(1)] {
      expect refusal.status() == 409 and refusal.text_at("code") == "key_reused"
      expect refusal.header("x-key-conflict") == "key_reused"
    }
  })
}

test "a bad body leaves its key free, a withdrawal can be retried, and a key can't be empty" {
  with_server(() => {
    project = add_project("ann")
    paved = measured("road", "2025-01-01", 41)
    project.under_key("k1").record([copy paved])
    expect project.under_key("k2").post(`{`).status() == 400
    expect project.under_key("k2").post(paved).int_at("id") == 2

    withdrawn = project.under_key("k3").withdraw(1)
    expect withdrawn.status() == 200 and not is_marked_as_retry(withdrawn)
    retried = project.under_key("k3").withdraw(1)
    expect retried.status() == 200 and retried.body == withdrawn.body
    expect retried.header("x-already-done") == "1"

    // The client would leave out an empty header. HTTP trims this one to nothing.
    expect refusal_in(project.under_key(" ").post(paved)) == "400 odd_key idempotency-key"
  })
}

test "an entry that was refused for lack of a chain can be sent again under its key" {
  with_server(() => {
    project = add_project("ann", chain_json: none)
    (eve, paved) = (project.under_key("k5"), measured("road", "2025-01-01", 41))
    refusal = eve.post(paved)
    expect refusal.status() == 409 and refusal.text_at("code") == "no_chain"

    expect put_chain(project.manager, project.path, empty_json).int_at("revision") == 1
    expect project.revise(road(), 1).int_at("revision") == 2
    added = eve.post(paved)
    expect added.status() == 201 and added.int_at("id") == 1
  })
}

test "a retry doesn't record a measurement twice, even if a reply is lost" {
  with_server(() => {
    project = add_project("ann").under_key("k")
    _ = simulate(only: [:lost_reply], () => project.post(measured("road", "2025-01-01", 40)))
    expect project.post(measured("road", "2025-01-01", 40)).status() == 201
    expect project.evidence().int_at("items.size") == 1
  })
}

test "a late retry gets the first entry as it is by then, and adds nothing" {
  with_server(() => {
    project = add_project("ann")
    eve = project.under_key("k1")
    expect eve.post(measured("road", "2025-01-01", 41)).int_at("id") == 1
    withdrawn = project.withdraw(1)
    kill()
    move_clock(each(25h, 365 * 24h))
    start([])

    retried = eve.post(measured("road", "2025-01-01", 41))
    expect retried.status() == 201 and retried.body == withdrawn.body
    expect project.evidence().int_at("items.size") == 1
    changed = eve.post(measured("road", "2025-01-01", 42))
    expect changed.status() == 409 and changed.text_at("code") == "key_reused"

    fay = add_member(project.manager, project.path, "fay", "evaluator")
    by_fay =
      Project { ..project, evaluator: fay }.under_key("k1").post(measured("road", "2025-01-01", 41))
    expect by_fay.status() == 201 and by_fay.int_at("id") == 2
  })
}

test "a late retry needn't fit the chain any more, but has to be from an evaluator" {
  with_server(() => {
    project = add_project("ann")
    eve = project.under_key("k1")
    withdrawn = project.withdraw(eve.post(measured("road", "2025-01-01", 41)).int_at("id"))
    renamed = road_json.replace(`"road"`, `"highway"`)
    expect put_chain(project.team, project.path, renamed, 1).status() == 200
    move_clock(25h)
    expect eve.post(measured("road", "2025-01-01", 41)).body == withdrawn.body
    expect eve.post(measured("road", "2999-01-01", 1 << 60)).text_at("code") == "key_reused"

    _ = set_role(project.manager, project.path, project.evaluator, "team")
    expect eve.post(measured("road", "2025-01-01", 41)).status() == 403
    _ = project.manager.client.delete("{project.path}/members/{project.evaluator.id}")
    expect eve.post(measured("road", "2025-01-01", 41)).status() == 404
    expect eve.post(" ".repeat(70_000)).status() == 404
  })
}

test "an entry and a retry that come at once make one entry, and so do late ones" {
  with_server(() => {
    eve = add_project("ann").under_key("k1")
    for _ in 0..2 {
      replies = tasks.map_index(3, _ => eve.post(measured("road", "2025-01-01", 41)))
      expect replies.all(reply => reply.status() == 201 and reply.int_at("id") == 1)
      move_clock(25h)
    }

    expect eve.evidence().int_at("items.size") == 1
  })
}

test "an evaluator who's removed while adding an entry is told whether it was added" {
  with_server(() => {
    project = add_project("ann")
    replies = simulate(only: [], () => tasks.map_index(2, i => {
      if i == 0 {
        return project.under_key("k1").post(measured("road", "2025-01-01", 41))
      }

      project.manager.client.delete("{project.path}/members/{project.evaluator.id}")
    }))

    if project.evidence().int_at("items.size") == 0 {
      expect replies[0].status() == 404
    } else {
      expect replies[0].status() == 201 or replies[0].text_at("code") == "already_done"
    }
  })
}

test "other writes, and entries that an earlier build saved, can be retried for a day" {
  with_server(() => {
    project = add_project("ann")
    (eve, ann) =
      (project.under_key("k1"), project.manager.client.with_header("idempotency-key", "k2"))
    well = ann.post("/projects", `{"name":"Well"}`).text_at("id")
    eve.record([measured("road", "2025-01-01", 41)])
    expect refusal_of("update evidence set key_hash = null").contains("keeps_its_key")
    run_sql("alter table evidence disable trigger user")
    run_sql("update evidence set key_hash = null, body_hash = null")

    move_clock(23h)
    expect eve.post(measured("road", "2025-01-01", 41)).int_at("id") == 1
    expect eve.post(measured("road", "2025-01-01", 42)).text_at("code") == "key_reused"
    expect ann.post("/projects", `{"name":"Well"}`).text_at("id") == well

    move_clock(2h)
    expect eve.post(measured("road", "2025-01-01", 41)).int_at("id") == 2
    expect ann.post("/projects", `{"name":"Well"}`).text_at("id") != well
  })
}

// ## Random histories

// What README.md says of retries, for two evaluators who each work on the same two projects.
data Ledger {
  sent: Map<(Int, Text, Text), (Int, Int)> = Map(),  // value and id, by author, project and key
  entries: Map<Text, List<Text>> = Map(),            // how each of a project's entries is shown
  used_today: Set<(Int, Text)> = Set(),
}

fn Ledger.post(edit self, project: Project, key: Str, value: Int) {
  (author, path) = (project.evaluator.id, project.path)
  reply = project.under_key(key).post(measured("road", "2025-01-01", value))
  first = @sent.get((author, copy path, Text(key)))
  is_refused = if first is some((earlier, _)) {
    value != earlier
  } else {
    @used_today.has((author, Text(key)))
  }

  if is_refused {
    expect reply.status() == 409 and reply.text_at("code") == "key_reused"
    return
  }

  expect reply.status() == 201
  if first is some((_, id)) {
    expect reply.body == @entries[path][id - 1]
  } else {
    @used_today.add((author, Text(key)))
    @entries[path].push(reply.body)
    @sent[(author, copy path, Text(key))] = (value, @entries[path].size)
    expect reply.int_at("id") == @entries[path].size
  }
}

fn Ledger.write_elsewhere(edit self, author: Person, key: Str, name: Str) {
  body = json.object().text("name", name).finish()
  reply = author.client.with_header("idempotency-key", key).post("/projects", body)
  expect reply.status() == if @used_today.add((author.id, Text(key))) { 201 } else { 409 }
}

test "no retry adds an entry, whatever has happened since and whatever else has used its key" {
  with_server(() => {
    var rng = random.new(u64(each(0..4))), ledger = Ledger {}
    projects = [add_project("ann"), add_project("bo")]
    for at, project in projects {
      _ = set_role(project.manager, project.path, projects[1 - at].evaluator, "evaluator")
      ledger.entries[project.path] = []
    }

    for step in 0..80 {
      project = Project {
        ..copy projects[rng.below(2)],
        evaluator: projects[rng.below(2)].evaluator,
      }

      (key, count) = ("k{rng.below(2)}", ledger.entries[project.path].size)
      match rng.below(10) {
        0 => {
          move_clock(25h * (1 + rng.below(400)))
          ledger.used_today = Set()
        }
        1 => ledger.write_elsewhere(project.evaluator, key, "Project {step}")
        2 if count > 0 => {
          at = rng.below(count)
          ledger.entries[project.path][at] = project.withdraw(at + 1).body
        }
        else => ledger.post(project, key, 41 + rng.below(4) / 3)
      }
    }

    for project in projects {
      expect project.evidence().json_at("items") == "[{ledger.entries[project.path].join(",")}]"
    }
  })
}
