// Evaluators measure results and check assumptions. A mistake is withdrawn, and stays on record.
import error
import json
import server/db { Page, Tx }
import server/http { Created, Reply, SignedIn }
import server/owned
import server/repeats
import server/verbs { Verbs }
import ./access { Evaluator, InProject, Member }
import ./chain { Key }
import ./entries { Entry, NewEntry }
import ./queries { Only }
import ./retries

pub fn add_routes(edit router: http.Router<Text>) {
  router.writes(posting, post_entry, before_body: refuse_outsider)
  router.query("GET /projects/:project/evidence", list_entries)
  router.change_then("POST /projects/:project/evidence/:id/withdraw", withdraw_entry, show_entry)
}

// A change only gives its entry's id, and the reply is read afterward, for a retry too.
type Changed = http.Noted<(), Int>

type Posting = http.Call<SignedIn<Text>>
data Posted { new: NewEntry }

const posting = http.plan<http.Writes, Text, SignedIn<Text>>(
  "POST /projects/:project/evidence",
  Evaluator.checks,
  http.taken_by<Posted>,
  http.taken_by<InProject>,
)

// These are the steps of `change_then`, after a search for the entry that this may be a retry of.
// That has to come first, since the library forgets a key after a day, and may then give it to
// another write. The library still settles tries that come at once.
fn post_entry(call: Posting) -> http.Response {
  (key, fingerprint) = (repeats.key_sent(call), retries.fingerprint_of(call))
  if fingerprint is some(known) {
    first = show_added(call, (evaluator, tx) => retries.first_try(edit tx, evaluator, known))
    if take first is some(reply) { return reply.as_repeat() }
  }

  saved = verbs.change_once<http.Router<Text>, Evaluator, Posted, Changed, error.Error>(
    call,
    key,
    :optional,
    (evaluator, tx) => {
      id = entries.add(edit tx, evaluator, call.inputs<Posted>().new, fingerprint)
      Changed { note: (), reply: id }
    },
  )

  id = json.decode<Int>(saved.bytes() else panic("a change replies with its entry's id"))
  shown = show_added(call, (_, _) => id) catch failure { fail failure.as_partly_done() }
  reply = take shown
    else fail error.new_with_cause(409, "The entry was added.", :already_done, code: "already_done")
  if saved.is_repeat { reply.as_repeat() } else { reply }
}

fn admit(call: Posting, edit tx: Tx) -> Evaluator {
  Evaluator.admit(call.verified(), call.inputs<InProject>(), edit tx)
}

// As on the other routes, a caller who lacks access is told so before a large body is refused.
fn refuse_outsider(call: Posting) {
  db.snapshot(tx => { _ = admit(call, edit tx) })
}

// Returns none if no entry is found, or if the caller isn't one of the project's evaluators.
fn show_added(
  call: Posting,
  find: fn(Evaluator, edit Tx) -> Int? fails error.Error,
) -> http.Response? {
  db.snapshot(tx => {
    evaluator = admit(call, edit tx) catch error.Error { status: 403 | 404, .. } { return none }
    Created(try show_entry(evaluator, edit tx, try find(evaluator, edit tx))).respond()
  })
}

fn show_entry(evaluator: Evaluator, edit tx: Tx, id: Int) -> Entry? {
  tx.one<Entry>("select * from {evaluator.member.evidence()} where id = {id}")
}

data Filter is http.Query { subject: Key? = none, site: Key? = none }

fn list_entries(
  member: Member,
  edit tx: Tx,
  _: Only<Filter, owned.Wanted<100>>,
  filter: Filter,
  paging: owned.Wanted<100>,
) -> Page<Entry> {
  var rows = member.evidence()
  if filter.subject is some(subject) { rows = rows.where("subject = {subject}") }
  if filter.site is some(site) { rows = rows.where("site = {site}") }
  tx.page<Entry>(rows, "id", paging.page())
}

fn withdraw_entry(evaluator: Evaluator, edit tx: Tx, id: Int) -> Changed {
  tx.execute(evaluator.withdraw(id))
  Changed { note: (), reply: error.found(show_entry(evaluator, edit tx, id)).id }
}
