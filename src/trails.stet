// Finds the results that lie behind an outcome, by following its links back. A trail stops at an
// achieved result, or a link that's at fault, since nothing before those can be what's missing. It
// also stops at a result that isn't due, since nothing before that could have mattered yet. It goes
// on through any other unknown result, where an earlier failure is still worth knowing of.
part proofs/trails

import graph
import ./chain { Link }
import ./facts { Facts }
import ./verdicts { is_at_fault, verdict }

// The link requires this result, which isn't achieved. Its outcome is due, and it isn't itself at
// fault.
pub spec fn is_lacking(facts: Facts, link: Link, key: Str) -> Bool {
  facts.is_due(link.leads_to)
    and not is_at_fault(facts, link)
    and facts.standing(key) is not :met(_)
    and any required in link.requires { required == key }
}

// At most `steps` links lead from `key` to `outcome`, and each lacks the result before it.
pub spec fn is_within(links: [Link], facts: Facts, outcome: Str, key: Str, steps: Int) -> Bool {
  decreases steps

  key == outcome
    or (steps > 0 and any link in links {
      is_lacking(facts, link, key) and is_within(links, facts, outcome, link.leads_to, steps - 1)
    })
}

// An outcome lies behind itself, so that the links that lead straight to it are judged too.
pub spec fn lies_behind(links: [Link], facts: Facts, outcome: Str, key: Str) -> Bool {
  any steps: Int { is_within(links, facts, outcome, key, steps) }
}

// For each outcome, the results that its links lack.
pub type Trails { lacks: Map<Text, List<Text>> }

pub spec fn Trails.follows(self, links: [Link], facts: Facts) -> Bool {
  every outcome: Text, key: Text {
    (@lacks.get(outcome) is some(keys) and keys.has(key))
      == any link in links { link.leads_to == outcome and is_lacking(facts, link, key) }
  }
}

pub fn Trails.new(links: [Link], facts: Facts) -> Trails {
  claim result.follows(links, facts)

  var trails = Trails { lacks: Map() }
  for at, link in links {
    invariant trails.follows(links[..at], facts)

    if facts.due_day(link.leads_to) > facts.as_of { continue }
    if verdict(facts, link) is :failed | :assumption_broken { continue }
    lacking = link.requires.filter(key => facts.standing(key) is not :met(_))
    trails.lacks.get_or_insert(link.leads_to, []).append(lacking)
  }

  trails
}

// Only the claim uses `links` and `facts`, which have to be the ones that the trails were made
// from.
pub fn Trails.behind(self, links: [Link], facts: Facts, outcome: Str) -> Set<Text> {
  proved require @follows(links, facts)
  claim every key: Text { result.has(key) == lies_behind(links, facts, outcome, key) }

  found = graph.reachable<Text>([outcome], key => @lacks.get(key) else [])
  proof all_found_lie_behind(links, facts, outcome, found.keys(), found.size)

  // The search only stops once it has all that its results' links lack.
  prove every link in links {
    every key in link.requires {
      if found.has(link.leads_to) and is_lacking(facts, link, key) { found.has(key) }
    }
  }

  prove every key: Text, steps: Int {
    if is_within(links, facts, outcome, key, steps) { found.has(key) }
  } by {
    all_behind_are_found(links, facts, outcome, found, steps)
  }

  found
}
