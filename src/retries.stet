// Recognizes the retry of an entry, however late it comes.
import error
import sha256 { sha256 }
import sql { Row }
import server/db { Tx }
import server/http { SignedIn }
import ./access { Evaluator }

// What an entry keeps for good, if it's sent under an idempotency key.
pub data Fingerprint { key_hash: [u8; 32], body_hash: [u8; 32] }

pub fn fingerprint_of(call: http.Call<SignedIn<Text>>) -> Fingerprint? {
  header = try call.request.header("idempotency-key")
  Fingerprint { key_hash: sha256(header), body_hash: sha256(call.sent().body()) }
}

data FirstTry is Row { id: Int, body_hash: [u8; 32]? }

// Returns the id of the evaluator's entry that has the same key. Fails if it had another body.
pub fn first_try(edit tx: Tx, evaluator: Evaluator, fingerprint: Fingerprint) -> Int? {
  first = try tx.one<FirstTry>(
    "select id, body_hash from {evaluator.own_evidence()} where key_hash = {fingerprint.key_hash}"
  )
  if first.body_hash == fingerprint.body_hash { return first.id }
  fail error.new_with_cause(
    409,
    "This key was used for a different entry.",
    :key_conflict,
    code: "key_reused",
  )
}
