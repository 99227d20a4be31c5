// Saving a chain, and revising it without losing evidence.
import json
import keys { KeyChecks }
import tasks
import server/scenarios
import server/test_db
import ../chain { Chain, Site }
import ../main { secrets, with_server }
import ../samples { date, road, road_json, villages }
import ./helpers {
  add_member, add_person, add_project, add_villages, checked, create_project, measured, put_chain,
  refusal_in, refusal_of, run_sql,
}

with scenarios, Keys, KeyChecks = secrets()

// ## Saving a chain

test "a team revises its chain, and the earlier revisions are kept" {
  with_server(() => {
    ann = add_person("ann")
    project = create_project(ann, "Valley road")
    bo = add_member(ann, project, "bo", "team")
    eve = add_member(ann, project, "eve", "evaluator")
    expect eve.client.get("{project}/chain").status() == 404
    expect put_chain(eve, project, road_json).status() == 403
    expect put_chain(ann, project, road_json).int_at("revision") == 1
    expect put_chain(bo, project, road_json.replace("900", "800"), 1).int_at("revision") == 2

    latest = eve.client.get("{project}/chain")
    expect latest.int_at("author_id") == bo.id
    expect latest.json_at("chain.outcomes.2.target") == `{"at_least":800.0000}`
    expect eve.client.get("{project}/chain?revision=1").json_at("chain") == json.encode(road())
    expect eve.client.get("{project}/chain?revision=3").status() == 404
  })
}

test "a chain with a loop is refused" {
  with_server(() => {
    ann = add_person("ann")
    project = create_project(ann, "Valley road")
    refusal = put_chain(ann, project, road_json.replace(`["traders"]`, `["income"]`))
    expect refusal.status() == 400 and refusal.text_at("code") == "cycle"
    expect refusal.text_at("field") == "chain.outcomes[2]"
    expect ann.client.get("{project}/chain").status() == 404
  })
}

test "a chain's body can be 2 MiB, and no more" {
  with_server(() => {
    project = add_project("ann")
    body = "\{\"replaces\": 1, \"chain\": {road_json}}"
    expect project.team.client.put("{project.path}/chain", body.pad_end(2_097_153)).status() == 413
    expect project.team.client.put("{project.path}/chain", body.pad_end(2_097_152)).status() == 200
  })
}

test "a chain whose sites make no sense is refused, and a sound one is kept whole" {
  with_server(() => {
    ann = add_person("ann")
    project = create_project(ann, "Valley road")
    var chains = List.filled(5, villages())
    chains[0].outcomes[2].by_site = false
    chains[1].sites = []
    chains[2].sites[0].key = "road"
    chains[3].sites[0].targets["road"] = :at_least(30)
    chains[4].sites[0].due_on["travel"] = date("2025-06-01")
    refusals = chains.map(each => put_chain(ann, project, json.encode(each)))
    expect refusals.map(reply => refusal_in(reply)) == [
      "400 needs_site chain.links[2].requires[0]",
      "400 no_sites chain.sites",
      "400 repeated_key chain.sites[0]",
      "400 not_by_site chain.sites[0].targets.road",
      "400 not_by_site chain.sites[0].due_on.travel",
    ]

    sites = `[{"key":"lake","title":"Lake","targets":{"travel":{"at_most":70.0000}},`
      + `"due_on":{"road":"2025-06-01"}}]`
    sound = road_json
      .replace(`"unit"`, `"by_site": true, "unit"`)
      .replace(`"work"`, `"sites": ` + sites + `, "work"`)
    expect put_chain(ann, project, sound).status() == 200
    saved = ann.client.get("{project}/chain")
    expect saved.json_at("chain.sites") == sites and saved.json_at("chain.work.0.by_site") == "true"
  })
}

test "a revision has to replace the current one, and no earlier or later one" {
  with_server(() => {
    project = add_project("ann")
    expect put_chain(project.team, project.path, road_json, 1).int_at("revision") == 2
    for replaces in [-1, 0, 1, 3, Int.max_value()] {
      expect put_chain(project.team, project.path, road_json, replaces).text_at("code")
        == "stale_revision"
    }

    expect project.team.client.get("{project.path}/chain").int_at("revision") == 2
  })
}

test "when two people revise a chain at once, one is told to look again" {
  with_server(() => {
    ann = add_person("ann")
    project = create_project(ann, "Valley road")
    authors = [copy ann, add_member(ann, project, "bo", "team")]
    replies = tasks.map_index(2, i => put_chain(authors[i], project, road_json))
    expect replies.map(reply => reply.status()).sorted() == [200, 409]
    expect replies.any(reply => reply.contains("stale_revision"))
  })
}

// ## Keeping the evidence

test "a revision can't drop a measured result or change its unit" {
  with_server(() => {
    project = add_project("ann")
    id = project.post(measured("road", "2025-01-01", 40)).int_at("id")
    in_miles = road_json.replace(`"km"`, `"miles"`)
    for changed in [copy in_miles, road_json.replace(`"road"`, `"highway"`)] {
      refusal = put_chain(project.team, project.path, changed, 1)
      expect refusal.status() == 409 and refusal.text_at("field") == "road"
    }

    _ = project.withdraw(id)
    expect put_chain(project.team, project.path, in_miles, 1).status() == 200
  })
}

test "a revision can't turn what has evidence into something else" {
  with_server(() => {
    project = add_project("ann")
    project.stall_at_trade()
    unassumed = road_json.replace(`, "assumes": ["peace"]`, "")
    changes = [
      ("income", road_json.replace(`"USD"`, `"EUR"`)),
      ("peace", unassumed.replace(`"peace"`, `"calm"`)),

      // The road and the assumption swap their keys.
      (
        "peace",
        road_json.replace(`"road"`, `"x"`).replace(`"peace"`, `"road"`).replace(`"x"`, `"peace"`),
      ),
    ]
    for (key, changed) in changes {
      refusal = put_chain(project.team, project.path, changed, 1)
      expect refusal.text_at("code") == "has_evidence" and refusal.text_at("field") == key
    }

    expect put_chain(project.team, project.path, unassumed, 1).int_at("revision") == 2
    expect project.evidence().int_at("items.size") == 5
  })
}

test "a revision can't drop a site that has evidence, or change whether a measured key is by site" {
  with_server(() => {
    project = add_villages("ann")
    project.find_few_traders()
    var with_pass = villages(), without_hill = villages(), road_by_site = villages()
    with_pass.sites.push(Site { key: "pass", title: "Over the pass" })
    _ = without_hill.sites.remove(1)
    road_by_site.work[0].by_site = true
    none_by_site = Chain { ..road(), sites: villages().sites }

    expect project.revise(with_pass, 1).status() == 200
    expect refusal_in(project.revise(without_hill, 2)) == "409 has_evidence hill"
    expect refusal_in(project.revise(road_by_site, 2)) == "409 has_evidence road"
    expect refusal_in(project.revise(none_by_site, 2)) == "409 has_evidence traders"
    expect project.revise(villages(), 2).status() == 200

    at_hill = project.evidence("?site=hill")
    _ = project.withdraw(at_hill.int_at("items.0.id"))
    expect project.revise(without_hill, 3).status() == 409
    _ = project.withdraw(at_hill.int_at("items.1.id"))
    expect project.revise(without_hill, 3).status() == 200
    expect project.evidence("?site=hill").int_at("items.size") == 2
  })
}

test "when a result is measured just as it's dropped, only one of them happens" {
  with_server(() => {
    project = add_project("ann")
    renamed = road_json.replace(`"road"`, `"highway"`)
    statuses = simulate(only: [], () => tasks.map_index(2, i => {
      if i == 0 {
        return project.post(measured("road", "2025-01-01", 40)).status()
      }

      put_chain(project.team, project.path, renamed, 1).status()
    }))

    expect statuses == [201, 409] or statuses == [400, 200]
  })
}

test "when a site is surveyed just as it's dropped, only one of them happens" {
  with_server(() => {
    project = add_project("ann", json.encode(villages()))
    var without_lake = villages()
    _ = without_lake.sites.pop()
    statuses = simulate(only: [], () => tasks.map_index(2, i => {
      if i == 0 {
        return project.post(measured("travel", "2025-03-01", 40, site: "lake")).status()
      }

      project.revise(without_lake, 1).status()
    }))

    expect statuses == [201, 409] or statuses == [400, 200]
  })
}

test "the database keeps revisions and evidence as they are, until their project is deleted" {
  with_server(() => {
    project = add_project("ann")
    project.record([measured("road", "2025-01-01", 40)])
    _ = project.withdraw(project.post(checked("peace", "2025-01-01", true)).int_at("id"))
    expect refusal_of("update chain_revision set revision = 2").contains("revision_is_final")
    expect refusal_of("delete from chain_revision").contains("revision_is_kept")
    expect refusal_of("delete from evidence where id = 2").contains("evidence_is_kept")
    expect refusal_of("update evidence set value = 0 where id = 1").contains("only_withdrawn")
    expect refusal_of("update evidence set withdrawn_by = null, withdrawn_at = null where id = 2")
      .contains("only_withdrawn")
    run_sql("update evidence set withdrawn_by = 1, withdrawn_at = now() where id = 1")

    expect project.manager.client.delete(project.path).status() == 204
    expect test_db.rows("select id from evidence").is_empty()
    expect test_db.rows("select revision from chain_revision").is_empty()
  })
}
