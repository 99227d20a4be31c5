// The report on which kinds of link keep failing across a manager's projects.
import error
import json { Json }
import time { Date }
import server/db { Tx }
import server/http { SignedIn }
import server/slots
import server/verbs { Verbs }
import ./access { Project }
import ./merges { Merge }
import ./queries { Only }
import ./revisions
import ./sites { Assessment }
import ./surveys
import ./tally { Tally, TallyRow }
import ./today { AsOf }

// A tally can hold a connection for many seconds, so only a few run at once, and the rest wait.
const max_running = 4
const max_wait = 1m

pub fn add_routes(edit router: http.Router<Text>) {
  // With a time limit of its own, a request isn't stopped for the CPU time that it uses in all.
  // The largest tally makes and sorts 100,000 rows in one go, which can take over the usual 250 ms.
  router.with(http.Options { time_limit: 3m, cpu: 1s }, group => {
    group.read("GET /link-failures", show_link_failures)
  })
}

// `projects` are those that were counted, which leaves out any that have no chain yet.
data LinkFailures is Json { as_of: Date, kinds: List<TallyRow>, projects: List<Project> }

data Merging is http.Query { merge: Text? = none }

fn Merging.parsed(self) -> Merge {
  text = @merge else return Merge()
  merges.parse(text) catch problem {
    fail error.with_field(error.bad_request("{problem.message}"), "merge")
  }
}

// A caller waits without a connection, and one account's tallies run one at a time.
fn show_link_failures(
  caller: SignedIn<Text>,
  _: Only<AsOf, Merging>,
  when: AsOf,
  merging: Merging,
) -> LinkFailures {
  (as_of, merge) = (when.date(), merging.parsed())
  slots.run_when_free("tally", () => max_running, max_wait, max_per_tenant: 1, () => {
    db.snapshot(tx => link_failures(caller, edit tx, as_of, merge))
  }) else fail error.new(429, "Too many tallies are waiting. Try again later.", code: "busy")
}

// This loads one project at a time, so that its memory doesn't grow with all of their evidence.
fn link_failures(caller: SignedIn<Text>, edit tx: Tx, as_of: Date, merge: Merge) -> LinkFailures {
  managed = tx.all<Project>(
    "select * from {access.projects_of(caller)} project where role = 'manager' order by name, id"
  )

  var tally = Tally(merge), projects = List<Project>()
  for project in take managed {
    member = access.member_of(edit tx, caller, project.id)
    current = revisions.latest(edit tx, member.revisions()) else continue
    evidence = surveys.load(edit tx, member.evidence())
    assessed = Assessment(current.chain, evidence, as_of.day_number())
    tally.add_project(project.id.value, assessed.facts, assessed.project_wide.links)
    assessed.each_site(
      (_, facts) => tally.add_site(project.id.value, facts, assessed.by_site.links)
    )
    projects.push(project)
  }

  LinkFailures { as_of, kinds: tally.rows(), projects }
}
