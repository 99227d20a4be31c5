// What the scenes of several subjects share. Any other helper is in its subject's file.
import json { Json }
import sql { Sql }
import server/db { Db }
import server/scenarios { Reply, TestClient, as_user }
import server/test_db
import ../chain { Chain }
import ../main { admin_token }
import ../samples { road_json, villages }

// ## People

pub data Person { id: Int, client: TestClient }

fn with_token(name: Str, token: Str) -> TestClient {
  as_user(name).with_header("authorization", "Bearer {token}")
}

pub fn admin() -> TestClient { with_token("admin", admin_token) }

pub fn add_person(name: Str, role: Str = "member") -> Person {
  body = json.object().text("name", name).text("role", role).finish()
  id = admin().post("/accounts", body).int_at("id")
  Person { id, client: with_token(name, admin().post("/accounts/{id}/token", "").text_at("token")) }
}

pub fn Person.tally(self, query: Str = "") -> Reply { @client.get("/link-failures{query}") }

// ## Projects

// Returns the path of a new project, which has no chain and no other member.
pub fn create_project(manager: Person, name: Str) -> Text {
  reply = manager.client.post("/projects", json.object().text("name", name).finish())
  "/projects/{reply.text_at("id")}"
}

pub fn set_role(manager: Person, project: Str, person: Person, role: Str) -> Reply {
  manager.client.put("{project}/members/{person.id}", json.object().text("role", role).finish())
}

pub fn add_member(manager: Person, project: Str, name: Str, role: Str) -> Person {
  person = add_person(name)
  expect set_role(manager, project, person, role).status() == 204
  person
}

pub fn put_chain(author: Person, project: Str, chain_json: Str, replaces: Int = 0) -> Reply {
  author.client.put("{project}/chain", "\{\"replaces\": {replaces}, \"chain\": {chain_json}}")
}

// Someone for each role, who may work on several projects together.
pub data Crew { manager: Person, team: Person, evaluator: Person }

pub fn add_crew(name: Str) -> Crew {
  Crew {
    manager: add_person(name),
    team: add_person("{name}'s engineer"),
    evaluator: add_person("{name}'s evaluator"),
  }
}

// A project with someone in each role.
pub data Project { id: Text, path: Text, manager: Person, team: Person, evaluator: Person }

// Gives the manager's new project its other members, and its first chain if there is one.
pub fn Crew.set_up(self, path: Str, chain_json: Str?) -> Project {
  expect set_role(@manager, path, @team, "team").status() == 204
  expect set_role(@manager, path, @evaluator, "evaluator").status() == 204
  if chain_json is some(first) { expect put_chain(@team, path, first).status() == 200 }
  id = path.trim_prefix("/projects/")
  Project { id, path, manager: @manager, team: @team, evaluator: @evaluator }
}

pub fn Crew.add_project(self, title: Str, chain_json: Str?) -> Project {
  @set_up(create_project(@manager, title), chain_json)
}

// Adds a project with a crew of its own, whose manager has this name.
pub fn add_project(name: Str, chain_json: Str? = road_json) -> Project {
  add_crew(name).add_project("{name}'s project", chain_json)
}

pub fn Project.revise(self, revised: Chain, replaces: Int) -> Reply {
  put_chain(@team, @path, json.encode(revised), replaces)
}

// ## Evidence

// The body of an entry that measures a result.
pub fn measured<V: Json>(subject: Str, day: Str, value: V, site: Str? = none) -> Text {
  entry(subject, day, site).put("value", value).finish()
}

// The body of an entry that checks an assumption.
pub fn checked(subject: Str, day: Str, holds: Bool, site: Str? = none) -> Text {
  entry(subject, day, site).put("holds", holds).finish()
}

fn entry(subject: Str, day: Str, site: Str?) -> json.Writer {
  body = json.object().text("subject", subject).text("observed_on", day).text("source", "Visit")
  if site is some(key) { body.text("site", key) } else { body }
}

pub fn Project.post(self, body: Str) -> Reply { @evaluator.client.post("{@path}/evidence", body) }

// Each of these entries has to be accepted.
pub fn Project.record(self, bodies: [Text]) {
  for body in bodies { expect @post(body).status() == 201 }
}

pub fn Project.withdraw(self, id: Int) -> Reply {
  @evaluator.client.post("{@path}/evidence/{id}/withdraw", "")
}

pub fn Project.evidence(self, query: Str = "") -> Reply {
  @team.client.get("{@path}/evidence{query}")
}

// The same project, with an evaluator who sends this idempotency key.
pub fn Project.under_key(self, key: Str) -> Project {
  var keyed = copy self
  keyed.evaluator.client = @evaluator.client.with_header("idempotency-key", key)
  keyed
}

// ## Stories

// The road is built and travel is faster, but no traders come, and so incomes stay low.
pub fn Project.stall_at_trade(self) {
  @record([
    measured("road", "2025-01-01", 40),
    measured("travel", "2025-03-01", 40),
    checked("peace", "2026-01-01", true),
    measured("traders", "2026-01-01", 3),
    measured("income", "2026-01-01", 600),
  ])
}

// The road is built, and travel is faster in every village but the one by the lake.
pub fn add_villages(name: Str) -> Project {
  project = add_project(name, json.encode(villages()))
  project.record([
    measured("road", "2025-01-01", 41),
    measured("travel", "2025-03-01", 40, site: "ford"),
    measured("travel", "2025-03-02", 38, site: "hill"),
    measured("travel", "2025-03-03", 60, site: "lake"),
  ])
  project
}

// The district stays safe, but few traders come to any of the villages.
pub fn Project.find_few_traders(self) {
  @record([checked("peace", "2025-09-01", true)])
  for site in ["ford", "hill", "lake"] {
    expect @post(measured("traders", "2025-09-01", 3, site)).text_at("site") == site
  }
}

// ## Replies

// Describes a refusal in a line, such as "409 has_evidence road".
pub fn refusal_in(reply: Reply) -> Text {
  "{reply.status()} {reply.text_at("code")} {reply.text_at("field")}"
}

// One field of each item in one of a reply's lists.
pub fn listed_in(reply: Reply, list: Str, field: Str) -> List<Text> {
  List.filled_by(reply.int_at("{list}.size"), at => reply.text_at("{list}.{at}.{field}"))
}

pub fn texts_in(list: json.Node) -> List<Text> { list.items().map(item => item.text()) }

const reason_lists: List<(Text, Text)> = [
  ("undelivered", "undelivered_work"),
  ("lapsed", "lapsed_work"),
  ("failed", "failed_links"),
  ("broken", "broken_assumptions"),
  ("waiting", "waiting_links"),
  ("needed", "evidence_needed"),
]

pub fn reasons_in(disappointment: json.Node) -> List<Text> {
  reason_lists.flat_map(((word, field)) => {
    texts_in(disappointment.at(field)).map(key => "{word} {key}")
  })
}

pub fn Project.diagnosis(self, query: Str = "") -> Reply {
  @team.client.get("{@path}/diagnosis{query}")
}

// Describes each disappointment in a line, such as "traders: failed trade".
pub fn Project.walked(self, query: Str = "") -> List<Text> {
  json.parse(@diagnosis(query).body)
    .at("disappointments")
    .items()
    .map(each => "{each.at("outcome").text()}: {reasons_in(each).join(", ")}")
}

// ## The database

// Sends a statement as another program could, and fails if it's refused.
pub fn run_sql(statement: Sql) {
  with Db = test_db.of_scene() { _ = db.execute(db.unchecked(statement)) }
}

// Says why the database refused a statement, or returns "" if it didn't.
pub fn refusal_of(statement: Sql) -> Text {
  run_sql(statement) catch e { return "{e}" }
  ""
}
