// Why the search in `Trails.behind` finds all that lies behind an outcome, and nothing else.
part of trails

// Each result was found from an earlier one, so the first `count` are within as many steps.
proof fn all_found_lie_behind(
  links: [Link],
  facts: Facts,
  outcome: Str,
  found: [Text],
  count: Int,
) {
  require 0 <= count <= found.size
  require every at, key in found {
    key == outcome or any link in links {
      is_lacking(facts, link, key) and any earlier in 0..at { found[earlier] == link.leads_to }
    }
  }

  claim every at in 0..count { is_within(links, facts, outcome, found[at], count) }
  decreases count

  if count > 0 {
    all_found_lie_behind(links, facts, outcome, found, count - 1)
  }
}

// No trail leaves a set that has all that its outcomes' links lack.
proof fn all_behind_are_found(
  links: [Link],
  facts: Facts,
  outcome: Str,
  found: Set<Text>,
  steps: Int,
) {
  require found.has(outcome)
  require every link in links {
    every key in link.requires {
      if found.has(link.leads_to) and is_lacking(facts, link, key) { found.has(key) }
    }
  }

  claim every key: Text {
    if is_within(links, facts, outcome, key, steps) { found.has(key) }
  }

  decreases steps

  if steps > 0 {
    all_behind_are_found(links, facts, outcome, found, steps - 1)
  }
}
