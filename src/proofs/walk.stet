// Why a disappointment that's traced blames fairly, and stops at what isn't due.
part of walk

proof fn traced_blames_fairly(found: Disappointment, chain: Chain, facts: Facts) {
  require found.is_traced(chain, facts)
  claim found.blames_fairly(chain, facts)

  prove every link in chain.links {
    if is_blamed(facts, link) {
      every key in link.requires { was_delivered_by(facts, key, facts.day_of(link)) }
    }
  } by {
    blamed_had_its_results(facts, link)
  }
}

proof fn traced_reports_undelivered_work(found: Disappointment, chain: Chain, facts: Facts) {
  require reports(found.undelivered_work, chain, facts, found.outcome, :undelivered)
  claim found.reports_undelivered_work(chain, facts)
}

proof fn traced_stops_at_what_is_not_due(found: Disappointment, chain: Chain, facts: Facts) {
  require found.is_traced(chain, facts)
  claim found.stops_at_what_is_not_due(chain, facts)

  prove every key: Text, steps: Int {
    if is_within(chain.links, facts, found.outcome, key, steps) {
      is_due_within(chain.links, facts, found.outcome, key, steps)
    }
  } by {
    trail_is_due(chain.links, facts, found.outcome, steps)
  }
}

proof fn trail_is_due(links: [Link], facts: Facts, outcome: Str, steps: Int) {
  claim every key: Text {
    if is_within(links, facts, outcome, key, steps) {
      is_due_within(links, facts, outcome, key, steps)
    }
  }

  decreases steps

  if steps > 0 { trail_is_due(links, facts, outcome, steps - 1) }
}

// The result had been met, and if it's missed now, that was only seen after `day`.
spec fn was_delivered_by(facts: Facts, key: Str, day: Int) -> Bool {
  (any seen in facts.readings(key) { seen.is_met })
    and if facts.is_missed(key) {
      any seen in facts.readings(key) { not seen.is_met and seen.day > day }
    }
}

proof fn blamed_had_its_results(facts: Facts, link: Link) {
  claim if is_blamed(facts, link) {
    every key in link.requires { was_delivered_by(facts, key, facts.day_of(link)) }
  }

  if is_blamed(facts, link) {
    prove every key in link.requires {
      facts.histories.standing(key, facts.day_of(link)) is :met(_)
    }
  }
}
