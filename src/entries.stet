// An entry of evidence: what an evaluator may send, and how it's stored.
import error
import json { Json }
import sql { Row }
import time { Date }
import server/db { Tx }
import ./access { Evaluator }
import ./chain { Amount, Chain, Key }
import ./quota
import ./retries { Fingerprint }
import ./revisions
import ./today

type Source = Text where 1 <= it.char_count() <= 1000

// A measurement of a result has a `value`, and a check of an assumption has `holds`. It has a
// `site` just if its subject is by site.
pub data NewEntry is Json {
  subject: Key,
  site: Key? = none,
  observed_on: Date,
  value: Amount? = none,
  holds: Bool? = none,
  source: Source,
}

pub data Entry is Json, Row {
  id: Int,
  subject: Text,
  site: Text?,
  observed_on: Date,
  value: Amount?,
  holds: Bool?,
  source: Text,
  author_id: Int,
  recorded_at: Moment,
  withdrawn_by: Int?,
  withdrawn_at: Moment?,
}

fn invalid(field: Str, message: Literal) -> error.Error {
  error.with_field(error.bad_request("{message}"), field)
}

fn NewEntry.check_fits(self, chain: Chain) {
  subject = chain.subject(@subject)
    else fail invalid("subject", "This isn't the key of any work, outcome or assumption.")
  match subject.kind {
    :result(_) => if @value is none or @holds is not none {
      fail invalid("value", "A result takes a value, and not holds.")
    }
    :assumption => if @holds is none or @value is not none {
      fail invalid("holds", "An assumption takes holds, and not a value.")
    }
  }

  if @site is some(key) {
    if not subject.by_site {
      fail invalid("site", "A project-wide subject takes no site.")
    }

    if chain.site(key) is none { fail invalid("site", "This isn't the key of a site.") }
  } else if subject.by_site {
    fail invalid("site", "A subject that's by site takes a site.")
  }
}

// Returns the new entry's id.
pub fn add(edit tx: Tx, evaluator: Evaluator, new: NewEntry, fingerprint: Fingerprint?) -> Int {
  today.check_not_future("observed_on", new.observed_on)
  current = revisions.required(edit tx, evaluator.member.revisions())
  new.check_fits(current.chain)

  id = quota.next_id(edit tx, evaluator.member)
  tx.execute("""
    insert into {evaluator.own_evidence()}
      (id, subject, site, observed_on, value, holds, source, key_hash, body_hash)
    values ({id}, {new.subject}, {new.site}, {new.observed_on}, {new.value}, {new.holds},
      {new.source}, {fingerprint?.key_hash}, {fingerprint?.body_hash})
    """)
  id
}
