// A team records its chain whole. Each revision is kept, so a target that was moved can be seen.
import error
import json { Json }
import sql { Row }
import server/db { Tx }
import server/http
import server/verbs { Verbs }
import ./access { Member, Planner }
import ./chain { Chain }
import ./queries { Only }

const max_revisions = 1000

pub fn add_routes(edit router: http.Router<Text>) {
  router.query("GET /projects/:project/chain", show_chain)
  router.with(http.Options { max_body: 2 << 20 }, group => {
    group.change("PUT /projects/:project/chain", revise_chain)
  })
}

pub data Revision is Json { revision: Int, author_id: Int, recorded_at: Moment, chain: Chain }

data RevisionRow is Row {
  revision: Int,
  author_id: Int,
  recorded_at: Moment,
  chain: json.AsText<Chain>,
}

// Returns the last of `rows`, which have to be one project's.
pub fn latest(edit tx: Tx, rows: sql.Rows<access.Revisions>) -> Revision? {
  found = try tx.one<RevisionRow>("select * from {rows} order by revision desc limit 1")
  RevisionRow { revision, author_id, recorded_at, chain: stored } = take found
  Revision { revision, author_id, recorded_at, chain: stored.value }
}

pub fn required(edit tx: Tx, rows: sql.Rows<access.Revisions>) -> Revision {
  latest(edit tx, rows) else fail error.conflict("This project has no chain yet.", code: "no_chain")
}

data Which is http.Query { revision: Int? = none }

fn show_chain(member: Member, edit tx: Tx, _: Only<Which>, which: Which) -> Revision {
  var rows = member.revisions()
  if which.revision is some(wanted) { rows = rows.where("revision = {wanted}") }
  error.found(latest(edit tx, rows))
}

// `replaces` is the revision that the author began from, or 0 for a project's first chain.
data NewRevision is Json { replaces: Int = 0, chain: Chain }
data Saved is Json { revision: Int }

fn revise_chain(planner: Planner, edit tx: Tx, new: NewRevision) -> Saved {
  // A revision follows the one that its author began from, which was the latest when it was read.
  claim before Planner.add_revision(_, revision, _) {
    revision == new.replaces + 1
      and last latest(_, _) returned stored
      and new.replaces == (stored?.revision else 0)
  }

  // The chain that's saved has passed its own checks, and any later one fits the evidence too.
  claim before Planner.add_revision(_, _, content) {
    content == new.chain
      and Chain.check(new.chain) returned _
      and Chain.schedule(new.chain) returned _
      and last latest(_, _) returned stored
      and if stored is some(replaced) {
        check_evidence_still_fits(before: replaced.chain, after: new.chain) returned _
      }
  }

  new.chain.check() catch flaw {
    fail error.with_field(
      error.bad_request("{flaw.problem.message}", code: "{flaw.problem}"),
      "chain.{flaw.field}",
    )
  }

  current = latest(edit tx, planner.member.revisions())
  last = current?.revision else 0
  if new.replaces != last {
    fail error.conflict("The chain is now at revision {last}.", code: "stale_revision")
  }

  if last >= max_revisions {
    fail error.conflict("A chain can have at most {max_revisions} revisions.", code: "over_quota")
  }

  if current is some(replaced) {
    check_evidence_still_fits(edit tx, planner.member, replaced.chain, new.chain)
  }

  tx.execute(planner.add_revision(last + 1, new.chain))
  Saved { revision: last + 1 }
}

// Evidence names its subject and its site by key. So a key that has some can't be dropped, and a
// subject has to go on being measured in the same way.
fn check_evidence_still_fits(edit tx: Tx, member: Member, before: Chain, after: Chain) {
  counted = member.evidence().where("withdrawn_at is null")
  subjects = tx.all<Text>("select distinct subject from {counted} order by subject")
  for key in subjects {
    (was, now) = (before.subject(key), after.subject(key))
    if now?.kind != was?.kind {
      fail has_evidence(key, "This key has evidence, so it has to stay, and keep its unit.")
    }

    if now?.by_site != was?.by_site {
      fail has_evidence(key, "This key has evidence, so whether it's by site can't change.")
    }
  }

  sites = tx.all<Text>("select distinct site from {counted} where site is not null order by site")
  if sites.first_where(key => after.site(key) is none) is some(key) {
    fail has_evidence(key, "This site has evidence, so it has to stay.")
  }
}

fn has_evidence(key: Str, message: Literal) -> error.Error {
  error.with_field(error.conflict("{message}", code: "has_evidence"), key)
}
