// What the evidence says about each link, and so which links may be blamed.
part proofs/verdicts

import time { DayNumber }
import ./chain { Link }
import ./decisions {
  decision_on, had_failed, had_worked, is_judgment_day, is_settled_on, was_absent_from, was_excused,
}
import ./facts { Facts, stands_as_of }
import ./history { History, is_met_since, is_short_since }
import ./waits { Histories }

pub type Verdict =
  // Its outcome was seen to be met once all that it requires was achieved, and hadn't stood
  // achieved since more than the link's delay before one of those was first seen met.
  | worked
  | bypassed  // Its outcome came about without a result that it requires.
  | failed  // It had all that it needed, and its outcome didn't follow. Only this is blame.
  | assumption_broken  // Its outcome didn't follow, but something that it assumes didn't hold.
  | blocked  // A result that it requires was missed.
  | waiting  // A result that it requires isn't due, or its waiting period hasn't passed.
  | unknown

// By the evidence up to `by`, each required result had been in place since `day` or before.
spec fn was_under_way(past: Histories, link: Link, day: Int, by: Int) -> Bool {
  every key in link.requires {
    any seen in past.of(key).seen_by(by) {
      is_met_since(past.of(key).seen_by(by), seen.day) and seen.day <= day
    }
  }
}

// By the evidence up to `by`, the link's outcome was still short after each required result had
// been in place for the whole of the waiting period.
spec fn had_its_chance(past: Histories, link: Link, by: Int) -> Bool {
  any seen in past.of(link.leads_to).seen_by(by) {
    is_short_since(past.of(link.leads_to).seen_by(by), seen.day)
      and was_under_way(past, link, seen.day - link.delay_days, by)
  }
}

// By the evidence up to `by`, `key` was last seen met, or last seen short, with the link under way.
spec fn was_found(past: Histories, link: Link, key: Str, is_met: Bool, by: Int) -> Bool {
  readings = past.of(key).seen_by(by)
  any seen in readings {
    (if is_met { is_met_since(readings, seen.day) } else { is_short_since(readings, seen.day) })
      and was_under_way(past, link, seen.day, by)
  }
}

// By the evidence up to `by`, the link had its chance, and its assumptions were checked and had
// always held. Its outcome hasn't been measured since.
spec fn earns_blame(past: Histories, link: Link, by: Int) -> Bool {
  had_its_chance(past, link, by)
    and (every seen in past.of(link.leads_to).readings { seen.day <= by })
    and every key in link.assumes {
      was_found(past, link, key, true, by)
        and every seen in past.of(key).seen_by(by) { seen.is_met }
    }
}

pub spec fn is_blamed(facts: Facts, link: Link) -> Bool {
  had_failed(facts.histories, link, facts.day_of(link))
}

pub spec fn is_excused(facts: Facts, link: Link) -> Bool {
  was_excused(facts.histories, link, facts.day_of(link))
}

// The link failed or had a broken assumption, so its required results weren't what was missing.
pub spec fn is_at_fault(facts: Facts, link: Link) -> Bool {
  opaque

  is_blamed(facts, link) or is_excused(facts, link)
}

pub spec fn is_waiting(facts: Facts, link: Link) -> Bool {
  facts.standing(link.leads_to) is not :met(_)
    and not is_at_fault(facts, link)
    and (every key in link.requires { not facts.is_missed(key) })
    and ((any key in link.requires { facts.has_time_left(key) })
      or (facts.wait(link) is some(end) and facts.as_of < end))
}

// The result can't account for a success that was first seen on `day`. Either it was still absent
// then, or it was missed, has never been met, and was last seen short within the link's delay of
// it.
pub spec fn is_ruled_out(facts: Facts, link: Link, key: Str, day: Int) -> Bool {
  was_absent_from(facts.histories, key, day)
    or (facts.is_missed(key)
      and (every seen in facts.readings(key) { not seen.is_met })
      and facts.standing(key) is :short(on)
      and day - on <= link.delay_days)
}

// The result hadn't been met by `day`, and was seen short too late to have caused a success then.
spec fn came_too_late(facts: Facts, link: Link, key: Str, day: Int) -> Bool {
  (any seen in facts.readings(key) { not seen.is_met and seen.day + link.delay_days >= day })
    and every seen in facts.readings(key) { not seen.is_met or seen.day > day }
}

// The link's outcome has stood achieved since more than the link's delay before this result was
// first seen met.
spec fn was_already_true(facts: Facts, link: Link, key: Str) -> Bool {
  any seen in facts.readings(link.leads_to) {
    is_met_since(facts.readings(link.leads_to), seen.day) and every sign in facts.readings(key) {
      not sign.is_met or sign.day - seen.day > link.delay_days
    }
  }
}

pub fn verdict(facts: Facts, link: Link) -> Verdict {
  // These say when each verdict is given. Any other link is unknown.
  claim (result is :failed) == is_blamed(facts, link)
  claim (result is :assumption_broken) == is_excused(facts, link)
  claim (result is :worked) == had_worked(facts.histories, link, facts.day_of(link))
  claim (result is :bypassed)
    == (facts.standing(link.leads_to) is :met(since)
      and any key in link.requires { is_ruled_out(facts, link, key, since) })
  claim (result is :blocked)
    == (facts.standing(link.leads_to) is not :met(_)
      and not is_at_fault(facts, link)
      and any key in link.requires { facts.is_missed(key) })
  claim (result is :waiting) == is_waiting(facts, link)

  // A link can't escape blame, whatever is seen after the day that it earned it.
  spec past = facts.histories
  claim every by: DayNumber {
    if by <= facts.as_of and earns_blame(past, link, by) { result is :failed }
  }

  // These say, of the readings up to the day that it's judged on, what must never happen.
  spec day = facts.day_of(link)
  claim if result is :failed { had_its_chance(past, link, day) }
  claim if result is :failed {
    every key in link.assumes { was_found(past, link, key, true, day) }
  }

  claim if result is :assumption_broken {
    any key in link.assumes { was_found(past, link, key, false, day) }
  }

  claim if result is :worked { was_found(past, link, link.leads_to, true, day) }
  claim if result is :worked {
    every key in link.requires { not was_already_true(facts, link, key) }
  }

  claim if result is :bypassed {
    facts.standing(link.leads_to) is :met(since)
      and any key in link.requires { came_too_late(facts, link, key, since) }
  }

  claim if facts.readings(link.leads_to).is_empty() { result is :unknown | :waiting | :blocked }
  claim every key in link.requires {
    if facts.readings(key).is_empty() { result is not :failed | :worked | :assumption_broken }
  }

  judged_on = facts.judged_on(link)
  proof judged_as_it_stands(facts, link, judged_on)
  proof decision_is_fair(past, link, judged_on)
  proof blame_is_not_escaped(past, link, facts.as_of, judged_on)
  match decision_on(facts.histories, link, judged_on) {
    some(:worked) => :worked
    some(:failed) => :failed
    some(:assumption_broken) => :assumption_broken
    none => undecided_verdict(facts, link)
  }
}

// `earlier` has just those of `later`'s readings that were taken by `end`, in any order.
spec fn extends(later: History, earlier: History, end: Int) -> Bool {
  (every seen in earlier.readings { seen.day <= end and later.readings.has(seen) })
    and every seen in later.readings { seen.day > end or earlier.readings.has(seen) }
}

// A link that failed, worked or had a broken assumption keeps that verdict, whatever is observed on
// later days, until its outcome is measured again. It keeps its wait and its assumptions' states.
pub proof fn verdict_stands(earlier: Facts, later: Facts, link: Link) {
  require earlier.as_of <= later.as_of
  require every key: Text {
    extends(later.history(key), earlier.history(key), earlier.as_of)
  }

  require every seen in later.readings(link.leads_to) { seen.day <= earlier.as_of }
  claim if verdict(earlier, link) returns before {
    if verdict(later, link) returns after {
      if before is :failed | :worked | :assumption_broken {
        after == before
          and later.wait(link) == earlier.wait(link)
          and every key in link.assumes { later.assumed(link, key) == earlier.assumed(link, key) }
      }
    }
  }

  same_judgment(earlier, later, link)
}

// A link is judged only by its own outcome, required results and assumptions.
pub proof fn verdict_is_local(one: Facts, other: Facts, link: Link) {
  require one.as_of == other.as_of, one.agree_on(other, link.leads_to)
  require every key in link.requires { one.agree_on(other, key) }
  require every key in link.assumes { one.agree_on(other, key) }
  claim if verdict(one, link) returns first {
    if verdict(other, link) returns second {
      first == second and one.wait(link) == other.wait(link)
    }
  }

  same_decision(one, other, link)
}

fn undecided_verdict(facts: Facts, link: Link) -> Verdict {
  if facts.standing(link.leads_to) is :met(since) {
    is_bypassed = link.requires.any(key => rules_out(facts, link, key, since))
    return if is_bypassed { :bypassed } else { :unknown }
  }

  if facts.wait_ends(link) is some(end) {
    return if facts.as_of < end { :waiting } else { :unknown }
  }

  if link.requires.any(key => facts.status(key) is :missed) { return :blocked }
  if link.requires.any(key => facts.status(key) is :not_due) { :waiting } else { :unknown }
}

// Whether the evidence shows that this result can't account, through the link, for a success first
// seen on `day`.
pub fn rules_out(facts: Facts, link: Link, key: Str, day: DayNumber) -> Bool {
  claim result == is_ruled_out(facts, link, key, day)
  claim if result { came_too_late(facts, link, key, day) }

  past = facts.history(key)
  until = past.absent_until else return false
  if until >= day { return true }
  until + link.delay_days >= day and not past.was_ever_met and facts.status(key) is :missed
}

// The outcome is achieved, and each link to it requires a result that can't account for that.
pub spec fn has_no_explanation(facts: Facts, links: [Link], outcome: Str) -> Bool {
  facts.standing(outcome) is :met(since) and every link in links {
    if link.leads_to == outcome {
      any key in link.requires { is_ruled_out(facts, link, key, since) }
    }
  }
}

pub fn is_unexplained(facts: Facts, links: [Link], outcome: Str) -> Bool {
  claim result == has_no_explanation(facts, links, outcome)
  claim if result and facts.standing(outcome) is :met(since) {
    every link in links {
      if link.leads_to == outcome {
        any key in link.requires { came_too_late(facts, link, key, since) }
      }
    }
  }

  facts.standing(outcome) is :met(_)
    and links.all(link => link.leads_to != outcome or verdict(facts, link) is :bypassed)
}
