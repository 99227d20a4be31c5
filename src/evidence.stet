// Evaluators measure results and check assumptions. A mistake is withdrawn, and stays on record.
import error
import json { Json }
import sha256 { sha256 }
import sql { Row }
import time { Date }
import server/db { Page, Tx }
import server/http { Created, Reply, SignedIn }
import server/owned
import server/repeats
import server/row
import server/verbs { Verbs }
import ./access { Evaluator, InProject, Member }
import ./chain { Amount, Chain, Key }
import ./queries { Only }
import ./revisions
import ./today

const max_counted = 10_000  // entries that aren't withdrawn
const max_entries = 20_000

pub fn add_routes(edit router: http.Router<Text>) {
  router.writes(posting, post_entry, before_body: refuse_outsider)
  router.query("GET /projects/:project/evidence", list_entries)
  router.change_then("POST /projects/:project/evidence/:id/withdraw", withdraw_entry, show_entry)
}

type Source = Text where 1 <= it.char_count() <= 1000

// A measurement of a result has a `value`, and a check of an assumption has `holds`. It has a
// `site` just if its subject is by site.
data NewEntry is Json {
  subject: Key,
  site: Key? = none,
  observed_on: Date,
  value: Amount? = none,
  holds: Bool? = none,
  source: Source,
}

data Entry is Json, Row {
  id: Int,
  subject: Text,
  site: Text?,
  observed_on: Date,
  value: Amount?,
  holds: Bool?,
  source: Text,
  author_id: Int,
  recorded_at: Moment,
  withdrawn_by: Int?,
  withdrawn_at: Moment?,
}

fn invalid(field: Str, message: Literal) -> error.Error {
  error.with_field(error.bad_request("{message}"), field)
}

fn NewEntry.check_fits(self, chain: Chain) {
  subject = chain.subject(@subject)
    else fail invalid("subject", "This isn't the key of any work, outcome or assumption.")
  match subject.kind {
    :result(_) => if @value is none or @holds is not none {
      fail invalid("value", "A result takes a value, and not holds.")
    }
    :assumption => if @holds is none or @value is not none {
      fail invalid("holds", "An assumption takes holds, and not a value.")
    }
  }

  if @site is some(key) {
    if not subject.by_site {
      fail invalid("site", "A project-wide subject takes no site.")
    }

    if chain.site(key) is none { fail invalid("site", "This isn't the key of a site.") }
  } else if subject.by_site {
    fail invalid("site", "A subject that's by site takes a site.")
  }
}

// A change only gives its entry's id, and the reply is read afterward, for a retry too.
type Changed = http.Noted<(), Int>

type Posting = http.Call<SignedIn<Text>>
data Posted { new: NewEntry }

const posting = http.plan<http.Writes, Text, SignedIn<Text>>(
  "POST /projects/:project/evidence",
  Evaluator.checks,
  http.taken_by<Posted>,
  http.taken_by<InProject>,
)

// These are the steps of `change_then`, after a search for the entry that this may be a retry of.
// That has to come first, since the library forgets a key after a day, and may then give it to
// another write. The library still settles tries that come at once.
fn post_entry(call: Posting) -> http.Response {
  (key, sent) = (repeats.key_sent(call), hashes_of(call))
  if sent is some(hashes) {
    first = show_added(call, (evaluator, tx) => first_try(evaluator, edit tx, hashes))
    if take first is some(reply) { return reply.as_repeat() }
  }

  saved = verbs.change_once<http.Router<Text>, Evaluator, Posted, Changed, error.Error>(
    call,
    key,
    :optional,
    (evaluator, tx) => add_entry(evaluator, edit tx, call.inputs<Posted>().new, sent),
  )

  id = json.decode<Int>(saved.bytes() else panic("a change replies with its entry's id"))
  shown = show_added(call, (_, _) => id) catch failure { fail failure.as_partly_done() }
  reply = take shown
    else fail error.new_with_cause(409, "The entry was added.", :already_done, code: "already_done")
  if saved.is_repeat { reply.as_repeat() } else { reply }
}

fn admit(call: Posting, edit tx: Tx) -> Evaluator {
  Evaluator.admit(call.verified(), call.inputs<InProject>(), edit tx)
}

// As on the other routes, a caller who lacks access is told so before a large body is refused.
fn refuse_outsider(call: Posting) {
  db.snapshot(tx => { _ = admit(call, edit tx) })
}

// Returns none if no entry is found, or if the caller isn't one of the project's evaluators.
fn show_added(
  call: Posting,
  find: fn(Evaluator, edit Tx) -> Int? fails error.Error,
) -> http.Response? {
  db.snapshot(tx => {
    evaluator = admit(call, edit tx) catch error.Error { status: 403 | 404, .. } { return none }
    Created(try show_entry(evaluator, edit tx, try find(evaluator, edit tx))).respond()
  })
}

// What an entry keeps for good, if it's sent under an idempotency key.
data Hashes { key: [u8; 32], body: [u8; 32] }

fn hashes_of(call: Posting) -> Hashes? {
  key = try call.request.header("idempotency-key")
  Hashes { key: sha256(key), body: sha256(call.sent().body()) }
}

data FirstTry is Row { id: Int, body_hash: [u8; 32]? }

// Returns the id of the evaluator's entry that has this key. Fails if it had another body.
fn first_try(evaluator: Evaluator, edit tx: Tx, sent: Hashes) -> Int? {
  first = try tx.one<FirstTry>(
    "select id, body_hash from {evaluator.own_evidence()} where key_hash = {sent.key}"
  )
  if first.body_hash == sent.body { return first.id }
  fail error.new_with_cause(
    409,
    "This key was used for a different entry.",
    :key_conflict,
    code: "key_reused",
  )
}

data Recorded is Row { count: Int, counted: Int, last_id: Int? }

// The project is locked, so no other entry can take the same id.
fn add_entry(evaluator: Evaluator, edit tx: Tx, new: NewEntry, sent: Hashes?) -> Changed {
  today.check_not_future("observed_on", new.observed_on)
  current = revisions.required(edit tx, evaluator.member.revisions())
  new.check_fits(current.chain)

  recorded = row.required(tx.one<Recorded>("""
    select count(*) as count, count(*) - count(withdrawn_at) as counted, max(id) as last_id
    from {evaluator.member.evidence()}
    """))
  if recorded.count >= max_entries or recorded.counted >= max_counted {
    fail error.conflict(
      "A project can have {max_counted} entries that aren't withdrawn, and {max_entries} in all.",
      code: "over_quota",
    )
  }

  id = (recorded.last_id else 0) + 1
  tx.execute("""
    insert into {evaluator.own_evidence()}
      (id, subject, site, observed_on, value, holds, source, key_hash, body_hash)
    values ({id}, {new.subject}, {new.site}, {new.observed_on}, {new.value}, {new.holds},
      {new.source}, {sent?.key}, {sent?.body})
    """)
  Changed { note: (), reply: id }
}

fn show_entry(evaluator: Evaluator, edit tx: Tx, id: Int) -> Entry? {
  tx.one<Entry>("select * from {evaluator.member.evidence()} where id = {id}")
}

data Filter is http.Query { subject: Key? = none, site: Key? = none }

fn list_entries(
  member: Member,
  edit tx: Tx,
  _: Only<Filter, owned.Wanted<100>>,
  filter: Filter,
  paging: owned.Wanted<100>,
) -> Page<Entry> {
  var rows = member.evidence()
  if filter.subject is some(subject) { rows = rows.where("subject = {subject}") }
  if filter.site is some(site) { rows = rows.where("site = {site}") }
  tx.page<Entry>(rows, "id", paging.page())
}

fn withdraw_entry(evaluator: Evaluator, edit tx: Tx, id: Int) -> Changed {
  tx.execute(evaluator.withdraw(id))
  Changed { note: (), reply: error.found(show_entry(evaluator, edit tx, id)).id }
}
