// The kinds of link that a manager wants counted in other kinds' rows, for one tally.
import ./chain { Key }

const max_pairs = 50

// `into` has the `to` of each `from`.
pub type Merge { into: Map<Text, Text> = Map() }
  claim every _, to in @into { not @into.has(to) }

// Merges nothing.
pub fn Merge.new() -> Merge {
  claim every kind: Text { not result.names(kind) }

  Merge {}
}

pub spec fn Merge.is_from(self, kind: Str) -> Bool { @into.has(kind) }

spec fn Merge.names(self, kind: Str) -> Bool {
  any from, to in @into { from == kind or to == kind }
}

pub table Problem | message: Literal {
  not_a_pair      | "Each pair has to be two keys with one colon between them."
  too_many_pairs  | "There can be at most 50 pairs."
  repeated_from   | "A kind can only be merged once."
  from_and_to     | "A kind can't both be merged and have kinds merged into it."
}

// Reads a list such as "a:c,b:c", or fails with a Problem.
pub fn parse(text: Str) -> Merge {
  // The merge has each pair that was written, and no other.
  claim if succeeds {
    spec written = text.split(',').list()
    result.into.size == written.size <= 50 and every pair in written {
      parse_pair(pair) is some((from, to)) and result.into.get(from) == some(to)
    }
  }

  pairs = text.split(',').list()
  if pairs.size > max_pairs { fail Problem.too_many_pairs }

  var into = Map<Text, Text>()
  for pair in pairs {
    (from, to) = parse_pair(pair) else fail Problem.not_a_pair
    if into.has(from) { fail Problem.repeated_from }
    into[from] = to
  }

  if into.any((_, to) => into.has(to)) { fail Problem.from_and_to }
  Merge { into }
}

fn parse_pair(pair: Str) -> (Key, Key)? {
  (from, to) = pair.cut(':')
  (try Key.of(from), try Key.of(try to))
}

// The name of the row that covers the kind.
pub fn Merge.row_of(self, kind: Str) -> Str {
  claim every from, to in @into {
    if from == kind { result == to }
  }

  claim not @is_from(result)

  // A kind that isn't named keeps its own row, and no other kind joins it there.
  claim every row: Text {
    if not @names(row) { (result == row) == (kind == row) }
  }

  @into.get(kind) else kind
}

// The kinds that a row covers, whether or not anybody uses them.
pub fn Merge.kinds_in(self, row: Str) -> List<Text> {
  claim every kind: Text { result.has(kind) == (@row_of(kind) == row) }
  claim result.all_distinct(kind => kind)

  var kinds = @into.filter_map((from, to) => if to == row { copy from } else { none })
  if not @into.has(row) { kinds.push(row) }
  kinds
}
