// Adding, listing and withdrawing evidence, up to a project's quota.
import keys { KeyChecks }
import random
import tasks
import server/scenarios { Reply, move_clock, wait }
import server/test_db
import ../main { secrets, with_server }
import ./helpers { Project, add_project, add_villages, checked, measured, refusal_of, run_sql }

with scenarios, Keys, KeyChecks = secrets()

test "only an evaluator adds or withdraws evidence, and what's withdrawn stays on record" {
  with_server(() => {
    project = add_project("ann")
    id = project.post(measured("road", "2025-01-01", 40)).int_at("id")
    expect project.post(checked("peace", "2025-01-01", true)).status() == 201
    for person in [copy project.manager, copy project.team] {
      impostor = Project { ..copy project, evaluator: person }
      expect impostor.post(measured("road", "2025-01-02", 40)).status() == 403
      expect impostor.withdraw(id).status() == 403
    }

    withdrawn = project.withdraw(id)
    expect withdrawn.int_at("withdrawn_by") == project.evaluator.id
    wait(1m)
    expect project.withdraw(id).body == withdrawn.body
    expect add_project("bo").withdraw(id).status() == 404

    listed = project.evidence("?subject=road")
    expect listed.int_at("items.size") == 1 and listed.json_at("items.0") == withdrawn.body
  })
}

test "each project numbers its own entries, even when several are added at once" {
  with_server(() => {
    projects = [add_project("ann"), add_project("bo")]
    ids = tasks.map_index(
      6,
      i => projects[i % 2].post(measured("road", "2025-01-01", i)).int_at("id"),
    )
    expect ids.sorted() == [1, 1, 2, 2, 3, 3]

    expect projects[0].withdraw(3).int_at("withdrawn_by") == projects[0].evaluator.id
    expect not projects[1].evidence().contains("withdrawn_by")
    expect projects[0].post(measured("road", "2025-01-02", 40)).int_at("id") == 4
  })
}

// The clock starts on 2027-03-01.
test "evidence has to fit its subject, and can't be from the future" {
  with_server(() => {
    project = add_project("ann")
    expect project.post(measured("road", "2027-03-01", 40)).status() == 201
    expect project.post(measured("road", "2027-03-02", 40)).text_at("field") == "observed_on"
    expect project.post(measured("road", "0000-01-01", 40)).status() == 400
    expect project.post(measured("road", "2025-01-01", 1 << 60)).text_at("field") == "value"
    expect project.post(measured("faster", "2025-01-01", 40)).text_at("field") == "subject"
    expect project.post(measured("peace", "2025-01-01", 1)).text_at("field") == "holds"
    expect project.post(checked("road", "2025-01-01", true)).text_at("field") == "value"
    expect project.evidence().int_at("items.size") == 1
  })
}

test "an entry names one of the chain's sites just if its subject is by site" {
  with_server(() => {
    project = add_villages("ann")
    project.find_few_traders()
    refusals = [
      project.post(measured("travel", "2025-03-01", 40)),
      project.post(measured("travel", "2025-03-01", 40, site: "town")),
      project.post(measured("travel", "2025-03-01", 40, site: "")),
      project.post(measured("road", "2025-03-01", 40, site: "ford")),
    ]
    expect refusals.all(reply => reply.status() == 400 and reply.text_at("field") == "site")

    expect project.evidence().int_at("items.size") == 8
    expect project.evidence("?site=lake").int_at("items.size") == 2
    travel = project.evidence("?site=lake&subject=travel")
    expect travel.int_at("items.size") == 1 and travel.text_at("items.0.site") == "lake"
    expect not project.evidence("?subject=road").body.contains(`"site"`)
    expect refusal_of("update evidence set site = 'hill' where id = 2").contains("keeps_its_site")
  })
}

// ## The quota

// Gives a project with no evidence this many entries, of which the first are withdrawn.
fn Project.fill(self, entries: Int, withdrawn: Int) {
  (id, author) = (@id, @evaluator.id)
  run_sql("""
    insert into evidence
      (id, project_id, subject, observed_on, value, source, author_id, withdrawn_by, withdrawn_at)
    select n, {id}::uuid, 'road', '2025-01-01', 41, 'Survey', {author},
      case when n <= {withdrawn} then {author} end, case when n <= {withdrawn} then now() end
    from generate_series(1, {entries}) n
    """)
}

fn is_over_quota(reply: Reply) -> Bool {
  reply.status() == 409 and reply.text_at("code") == "over_quota"
}

test "a full project can replace an entry that's withdrawn, up to 20,000 in all" {
  with_server(() => {
    project = add_project("ann")
    project.fill(10_000, withdrawn: 0)
    eve = project.under_key("k1")
    expect is_over_quota(eve.post(measured("road", "2025-01-02", 42)))
    expect project.withdraw(7).status() == 200
    added = eve.post(measured("road", "2025-01-02", 42))
    expect added.status() == 201 and added.int_at("id") == 10_001
    expect is_over_quota(project.post(measured("road", "2025-01-03", 43)))

    move_clock(48h)
    retried = eve.post(measured("road", "2025-01-02", 42))
    expect retried.status() == 201 and retried.body == added.body

    worn = add_project("bo")
    worn.fill(20_000, withdrawn: 15_000)
    expect is_over_quota(worn.post(measured("road", "2025-01-02", 42)))
  })
}

test "near either limit, just as many entries are added as there's room for, each with a new id" {
  with_server(() => {
    project = add_project("ann")
    var entries = each(9_998, 15_000, 19_995), counted = 9_997, rng = random.new(u64(entries))
    project.fill(entries, withdrawn: entries - counted)
    var withdrawn = Set<Int>()
    for _ in 0..20 {
      for _ in 0..rng.below(3) {
        id = entries - rng.below(6)  // It may have been withdrawn already.
        expect project.withdraw(id).status() == 200
        if withdrawn.add(id) { counted -= 1 }
      }

      replies = tasks.map_index(rng.below(4), _ => project.post(measured("road", "2025-01-02", 42)))
      room = min(replies.size, min(10_000 - counted, 20_000 - entries))
      ids = replies.filter(reply => not is_over_quota(reply)).map(reply => reply.int_at("id"))
      expect ids.sorted() == List.filled_by(room, at => entries + at + 1)
      entries += room
      counted += room
    }

    expect test_db.rows("select count(*), count(*) - count(withdrawn_at) from evidence")
      == [["{entries}", "{counted}"]]
  })
}
