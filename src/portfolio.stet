// The report on which kinds of link keep failing across a manager's projects.
import json { Json }
import time { Date }
import server/db { Tx }
import server/http { SignedIn }
import server/verbs { Verbs }
import ./access { Project }
import ./diagnosis { AsOf }
import ./evidence
import ./facts { Facts }
import ./revisions
import ./tally { KindCount, Tally }

pub fn add_routes(edit router: http.Router<Text>) {
  router.query("GET /link-failures", show_link_failures)
}

// `projects` are those that were counted, which leaves out any that have no chain yet.
data LinkFailures is Json { as_of: Date, kinds: List<KindCount>, projects: List<Project> }

// This loads one project at a time, so that its memory doesn't grow with all of their evidence.
fn show_link_failures(caller: SignedIn<Text>, edit tx: Tx, when: AsOf) -> LinkFailures {
  as_of = when.date()
  managed = tx.all<Project>(
    "select * from {access.projects_of(caller)} project where role = 'manager' order by name, id"
  )

  var tally = Tally(), projects = List<Project>()
  for project in take managed {
    member = access.member_of(edit tx, caller, project.id)
    current = revisions.latest(edit tx, member.revisions()) else continue
    observed = evidence.observations(edit tx, member.evidence())
    facts = Facts(current.chain, observed, as_of.day_number())
    tally.add_project(project.id.value, facts, current.chain.links)
    projects.push(project)
  }

  LinkFailures { as_of, kinds: tally.counts(), projects }
}
