// What the evidence says about each link, and so which links may be blamed.
import time { DayNumber }
import ./chain { Link }
import ./facts { Facts }
import ./history { is_absent_on, is_met_since, is_seen, is_short_since }

pub type Verdict =
  | worked  // Its outcome was seen to be met once all that it requires was achieved.
  | bypassed  // Its outcome came about without a result that it requires.
  | failed  // It had all that it needed, and its outcome didn't follow. Only this is blame.
  | assumption_broken  // Its outcome didn't follow, but something that it assumes didn't hold.
  | blocked  // A result that it requires was missed.
  | waiting  // A result that it requires isn't due, or its waiting period hasn't passed.
  | unknown

// The link's outcome was short on `day`, and by then each required result had been in place for the
// whole of the waiting period.
spec fn had_its_chance(facts: Facts, link: Link, day: Int) -> Bool {
  is_short_since(facts.readings(link.leads_to), day) and every key in link.requires {
    any seen in facts.readings(key) {
      is_met_since(facts.readings(key), seen.day) and seen.day + link.delay_days <= day
    }
  }
}

// By `day`, each required result was in place.
spec fn was_under_way(facts: Facts, link: Link, day: Int) -> Bool {
  every key in link.requires {
    any seen in facts.readings(key) {
      is_met_since(facts.readings(key), seen.day) and seen.day <= day
    }
  }
}

// All that the link requires is achieved, and its outcome was short after the wait.
pub spec fn fell_short(facts: Facts, link: Link) -> Bool {
  facts.wait_ends(link) is some(end) and facts.standing(link.leads_to) is :short(on) and end <= on
}

pub spec fn is_blamed(facts: Facts, link: Link) -> Bool {
  facts.wait_ends(link) is some(end)
    and end <= facts.as_of
    and facts.standing(link.leads_to) is :short(on)
    and end <= on
    and every key in link.assumes { facts.assumed(link, key) is :met(_) }
}

pub spec fn is_waiting(facts: Facts, link: Link) -> Bool {
  facts.standing(link.leads_to) is not :met(_)
    and (every key in link.requires { not facts.is_missed(key) })
    and ((any key in link.requires { facts.has_time_left(key) })
      or (facts.wait_ends(link) is some(end) and facts.as_of < end))
}

// The result can't account for a success that was first seen on `day`. Either it was still absent
// then, or it was missed, has never been met, and was last seen short within the link's delay of
// it.
pub spec fn is_ruled_out(facts: Facts, link: Link, key: Str, day: Int) -> Bool {
  (any seen in facts.readings(key) {
    seen.day >= day and is_absent_on(facts.readings(key), seen.day)
  })
    or (facts.is_missed(key)
      and (every seen in facts.readings(key) { not seen.is_met })
      and facts.standing(key) is :short(on)
      and day - on <= link.delay_days)
}

// The result hadn't been met by `day`, and was seen short too late to have caused a success then.
spec fn came_too_late(facts: Facts, link: Link, key: Str, day: Int) -> Bool {
  (any seen in facts.readings(key) { not seen.is_met and seen.day + link.delay_days >= day })
    and every seen in facts.readings(key) { not seen.is_met or seen.day > day }
}

pub fn verdict(facts: Facts, link: Link) -> Verdict {
  // These say when each verdict is given. Any other link is unknown.
  claim (result is :failed) == is_blamed(facts, link)
  claim (result is :assumption_broken)
    == (fell_short(facts, link)
      and any key in link.assumes { facts.assumed(link, key) is :short(_) })
  claim (result is :bypassed)
    == (facts.standing(link.leads_to) is :met(since)
      and any key in link.requires { is_ruled_out(facts, link, key, since) })
  claim (result is :worked)
    == (facts.standing(link.leads_to) is :met(since) and every key in link.requires {
      facts.standing(key) is :met(start)
        and not is_ruled_out(facts, link, key, since)
        and any seen in facts.readings(link.leads_to) { seen.is_met and seen.day >= start }
    })

  claim (result is :blocked)
    == (facts.standing(link.leads_to) is not :met(_)
      and any key in link.requires { facts.is_missed(key) })
  claim (result is :waiting) == is_waiting(facts, link)

  // A link can't escape blame once it has had its chance, if its assumptions have always held, and
  // each was checked once it was under way.
  claim every short in facts.readings(link.leads_to) {
    if had_its_chance(facts, link, short.day) and every key in link.assumes {
      (any seen in facts.readings(key) { was_under_way(facts, link, seen.day) })
        and every seen in facts.readings(key) { seen.is_met }
    } {
      result is :failed
    }
  }

  // These say, of the readings themselves, what must never happen.
  claim if result is :failed {
    any seen in facts.readings(link.leads_to) { had_its_chance(facts, link, seen.day) }
  }

  claim if result is :failed {
    every key in link.assumes {
      any seen in facts.readings(key) {
        is_met_since(facts.readings(key), seen.day) and was_under_way(facts, link, seen.day)
      }
    }
  }

  claim if result is :assumption_broken {
    any key in link.assumes {
      any seen in facts.readings(key) {
        is_short_since(facts.readings(key), seen.day) and was_under_way(facts, link, seen.day)
      }
    }
  }

  claim if result is :worked {
    any seen in facts.readings(link.leads_to) {
      is_met_since(facts.readings(link.leads_to), seen.day) and was_under_way(facts, link, seen.day)
    }
  }

  claim if result is :bypassed {
    facts.standing(link.leads_to) is :met(since)
      and any key in link.requires { came_too_late(facts, link, key, since) }
  }

  claim if facts.readings(link.leads_to).is_empty() { result is :unknown | :waiting | :blocked }
  claim every key in link.requires {
    if facts.readings(key).is_empty() { result is not :failed | :worked | :assumption_broken }
  }

  standing = facts.standing(link.leads_to)
  if standing is :met(since) {
    if link.requires.any(key => was_absent(facts, link, key, since)) { return :bypassed }
    return if was_met_after_causes(facts, link) { :worked } else { :unknown }
  }

  wait_ends = facts.wait_ends(link) else return verdict_before_start(facts, link)
  if facts.as_of < wait_ends { return :waiting }
  if not (standing is :short(on) and on >= wait_ends) { return :unknown }
  start = facts.started_on(link) else panic("a link that has a wait has started")
  assumed = link.assumes.map(key => facts.history(key).standing_from(start, facts.as_of))
  if assumed.any(each => each is :short(_)) { return :assumption_broken }
  if assumed.all(each => each is :met(_)) { :failed } else { :unknown }
}

// A link that failed, worked or had a broken assumption keeps that verdict, whatever is observed on
// later days, until its outcome is measured again. It keeps its wait and its assumptions' states.
pub proof fn verdict_stands(earlier: Facts, later: Facts, link: Link) {
  require earlier.as_of <= later.as_of
  require every key: Text {
    earlier.readings(key) == later.readings(key).filter(seen => seen.day <= earlier.as_of)
  }

  require every seen in later.readings(link.leads_to) { seen.day <= earlier.as_of }
  claim if verdict(earlier, link) is :failed | :worked | :assumption_broken {
    verdict(later, link) == verdict(earlier, link)
      and later.wait_ends(link) == earlier.wait_ends(link)
      and every key in link.assumes { later.assumed(link, key) == earlier.assumed(link, key) }
  }
}

// A measurement from before a required result was achieved says nothing of what that did.
fn was_met_after_causes(facts: Facts, link: Link) -> Bool {
  last_met = facts.history(link.leads_to).met.all.last() else return false
  link.requires.all(key => facts.standing(key) is :met(since) and since <= last_met)
}

fn verdict_before_start(facts: Facts, link: Link) -> Verdict {
  if link.requires.any(key => facts.status(key) is :missed) { return :blocked }
  if link.requires.any(key => facts.status(key) is :not_due) { :waiting } else { :unknown }
}

// Whether the evidence shows that this result can't account, through the link, for a success first
// seen on `day`.
pub fn was_absent(facts: Facts, link: Link, key: Str, day: DayNumber) -> Bool {
  claim result == is_ruled_out(facts, link, key, day)
  claim if result { came_too_late(facts, link, key, day) }

  past = facts.history(key)
  until = past.absent_until else return false
  if until >= day { return true }
  until + link.delay_days >= day and not past.was_ever_met and facts.status(key) is :missed
}

// The outcome is achieved, and each link to it requires a result that can't account for that.
pub spec fn has_no_explanation(facts: Facts, links: [Link], outcome: Str) -> Bool {
  facts.standing(outcome) is :met(since) and every link in links {
    if link.leads_to == outcome {
      any key in link.requires { is_ruled_out(facts, link, key, since) }
    }
  }
}

pub fn is_unexplained(facts: Facts, links: [Link], outcome: Str) -> Bool {
  claim result == has_no_explanation(facts, links, outcome)
  claim if result { facts.standing(outcome) is :met(_) }
  claim if result and facts.standing(outcome) is :met(since) {
    every link in links {
      if link.leads_to == outcome {
        any key in link.requires { came_too_late(facts, link, key, since) }
      }
    }
  }

  facts.standing(outcome) is :met(_)
    and links.all(link => link.leads_to != outcome or verdict(facts, link) is :bypassed)
}
