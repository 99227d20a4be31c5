// Query names that a route doesn't take.
import keys { KeyChecks }
import server/scenarios { anonymous, served_routes }
import ../main { secrets, with_server }
import ./helpers { add_person, add_project, admin, set_role }

with scenarios, Keys, KeyChecks = secrets()

test "a misspelt query is refused, once the caller is known to have access" {
  with_server(() => {
    project = add_project("ann")
    (ann, path) = (project.manager.client, project.path)
    misspelt: List<(Text, Text)> = [
      ("{path}/diagnosis?asof=2025-01-01", "asof"),
      ("{path}/diagnosis?sites=", "sites"),
      ("{path}/chain?rev=1", "rev"),
      ("{path}/evidence?subjects=road", "subjects"),
      ("{path}/members?role=team", "role"),
      ("/projects?name=a", "name"),
      ("/link-failures?merges=a:b", "merges"),
      ("/link-failures?site=ford", "site"),
    ]
    for (target, name) in misspelt {
      reply = ann.get(target)
      expect reply.status() == 400 and reply.text_at("field") == name
    }

    by_staff = admin().get("/accounts?limits=1")
    expect by_staff.status() == 400 and by_staff.text_at("field") == "limits"
    expect ann.get("/accounts?limits=1").status() == 403
    expect add_person("bo").client.get("{path}/diagnosis?asof=2025-01-01").status() == 404
    expect ann.get("{path}/evidence?subject=road&site=&limit=1&after=").status() == 200
    expect anonymous().get("/healthz?x=1").status() == 200
  })
}

// The names in README.md's table of routes. A route that isn't listed here takes none.
fn query_names(route: Str) -> List<Text> {
  match route.trim_prefix("/projects/:project") {
    "/accounts" | "/projects" | "/members" => ["limit", "after"]
    "/chain" => ["revision"]
    "/evidence" => ["subject", "site", "limit", "after"]
    "/diagnosis" => ["as_of", "site"]
    "/link-failures" => ["as_of", "merge"]
    else => []
  }
}

// This finds each route by itself, so it covers those that are added later.
test "every GET route takes just its own query names" {
  with_server(() => {
    project = add_project("ann")
    sam = add_person("sam", role: "staff")
    _ = set_role(project.manager, project.path, sam, "manager")
    outsider = add_person("bo").client
    routes = served_routes().filter_map(((method, route)) => {
      if method == "GET" and route != "/healthz" { copy route } else { none }
    })

    expect routes.size >= 7
    odd: List<Text> = ["LIMIT", "limit[]", "as of", "project", "paging", "é"]
    names = Set.of(routes.flat_map(route => query_names(route)) + odd)
    for route in routes {
      path = route.replace("/projects/:project", project.path)
      for name in names {
        query = "{name.percent_encode()}="
        if query_names(route).has(name) {
          value = if name == "limit" { "1" } else { "" }  // The others may be empty.
          expect sam.client.get("{path}?{query}{value}").status() == 200
          continue
        }

        // It's still the one that's named if it comes after a value that's wrong.
        wrong = query_names(route).first().map(taken => "{taken}=%25&") else ""
        for sent in [copy query, "{wrong}{query}1"] {
          reply = sam.client.get("{path}?{sent}")
          expect reply.status() == 400 and reply.text_at("field") == name
        }
      }

      expect sam.client.get("{path}?&").status() == 200
      for nameless in ["=1", "%ff"] { expect sam.client.get("{path}?{nameless}").status() == 400 }
      expect anonymous().get("{path}?x=1").status() == 401
      refusal = outsider.get(path).status()
      expect outsider.get("{path}?x=1").status() == if refusal == 200 { 400 } else { refusal }
    }
  })
}
