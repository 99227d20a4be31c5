// Evaluators measure results and check assumptions. A mistake is withdrawn, and stays on record.
import error
import json
import server/db { Page, Tx }
import server/http { Created, Reply, SignedIn }
import server/owned
import server/repeats
import server/verbs { Verbs }
import ./access { Evaluator, InProject, Member }
import ./chain { Key }
import ./entries { Entry, NewEntry }
import ./queries { Only }
import ./retries { Fingerprint }

pub fn add_routes(edit router: http.Router<Text>) {
  router.writes(posting, post_entry, before_body: refuse_outsider)
  router.query("GET /projects/:project/evidence", list_entries)
  router.change_then("POST /projects/:project/evidence/:id/withdraw", withdraw_entry, show_entry)
}

// A change only gives its entry's id, and the reply is read afterward, for a retry too.
type Changed = http.Noted<(), Int>

fn show_entry(evaluator: Evaluator, edit tx: Tx, id: Int) -> Entry? {
  tx.one<Entry>("select * from {evaluator.member.evidence()} where id = {id}")
}

data Filter is http.Query { subject: Key? = none, site: Key? = none }

fn list_entries(
  member: Member,
  edit tx: Tx,
  _: Only<Filter, owned.Wanted<100>>,
  filter: Filter,
  paging: owned.Wanted<100>,
) -> Page<Entry> {
  var rows = member.evidence()
  if filter.subject is some(subject) { rows = rows.where("subject = {subject}") }
  if filter.site is some(site) { rows = rows.where("site = {site}") }
  tx.page<Entry>(rows, "id", paging.page())
}

fn withdraw_entry(evaluator: Evaluator, edit tx: Tx, id: Int) -> Changed {
  tx.execute(evaluator.withdraw(id))
  Changed { note: (), reply: error.found(show_entry(evaluator, edit tx, id)).id }
}

// ## Posting an entry

type Posting = http.Call<SignedIn<Text>>
data Posted { new: NewEntry }

const posting = http.plan<http.Writes, Text, SignedIn<Text>>(
  "POST /projects/:project/evidence",
  Evaluator.checks,
  http.taken_by<Posted>,
  http.taken_by<InProject>,
)

// These are the steps of `change_then`, after a search for the entry that this may be a retry of.
// That has to come first, since the library forgets a key after a day, and may then give it to
// another write. The library still settles tries that come at once.
fn post_entry(call: Posting) -> http.Response {
  library_key = repeats.key_sent(call)  // This refuses a malformed key.
  fingerprint = retries.fingerprint_of(call)
  if fingerprint is some(known) and take find_retried(call, known) is some(first) {
    return Created(first).respond().as_repeat()
  }

  saved = save_once(call, library_key, fingerprint)
  reply = Created(read_back(call, saved.id)).respond()
  if saved.is_repeat { reply.as_repeat() } else { reply }
}

// Returns the entry that this call is a retry of, or none if it isn't one. Only an evaluator can
// retry, so anyone else goes on to `save_once`, which refuses them.
fn find_retried(call: Posting, fingerprint: Fingerprint) -> Entry? {
  db.snapshot(tx => {
    evaluator = admit(call, edit tx) catch error.Error { status: 403 | 404, .. } { return none }
    show_entry(evaluator, edit tx, try retries.first_try(edit tx, evaluator, fingerprint))
  })
}

// It's a repeat if the library found that another try had saved the entry.
data Saved { id: Int, is_repeat: Bool }

fn save_once(call: Posting, library_key: repeats.Key?, fingerprint: Fingerprint?) -> Saved {
  response = verbs.change_once<http.Router<Text>, Evaluator, Posted, Changed, error.Error>(
    call,
    library_key,
    :optional,
    (evaluator, tx) => {
      id = entries.add(edit tx, evaluator, call.inputs<Posted>().new, fingerprint)
      Changed { note: (), reply: id }
    },
  )

  id = json.decode<Int>(response.bytes() else panic("a change replies with its entry's id"))
  Saved { id, is_repeat: response.is_repeat }
}

// The entry is saved by now, so no failure may say otherwise, even if the caller has just lost
// their role.
fn read_back(call: Posting, id: Int) -> Entry {
  db.snapshot(tx => error.found(show_entry(admit(call, edit tx), edit tx, id))) catch failure {
    if failure.status is not 403 | 404 { fail failure.as_partly_done() }
    fail error.new_with_cause(409, "The entry was added.", :already_done, code: "already_done")
  }
}

fn admit(call: Posting, edit tx: Tx) -> Evaluator {
  Evaluator.admit(call.verified(), call.inputs<InProject>(), edit tx)
}

// As on the other routes, a caller who lacks access is told so before a large body is refused.
fn refuse_outsider(call: Posting) {
  db.snapshot(tx => { _ = admit(call, edit tx) })
}
