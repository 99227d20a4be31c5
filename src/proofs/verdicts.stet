// How a link's judgment day bears on its verdict, and why later evidence doesn't move that day.
part of verdicts

// Only the link's required results and assumptions may have changed since it was judged, and not
// even those unless it was decided.
proof fn judged_as_it_stands(facts: Facts, link: Link, day: DayNumber) {
  require is_judgment_day(facts.histories, link, facts.as_of, day)

  spec past = facts.histories
  claim every seen in facts.readings(link.leads_to) { seen.day <= day }
  claim past.standing(link.leads_to, day) == facts.standing(link.leads_to)
  claim if not is_settled_on(past, link, day) {
    every key in link.requires { past.standing(key, day) == facts.standing(key) }
  }

  claim if had_worked(past, link, day) and facts.standing(link.leads_to) is :met(since) {
    every key in link.requires { not is_ruled_out(facts, link, key, since) }
  }

  stands_as_of(facts, link.leads_to)
  history.same_standing(past.of(link.leads_to), day, past.of(link.leads_to), facts.as_of)
}

proof fn under_way_from_start(past: Histories, link: Link, by: Int) {
  claim every day: Int {
    was_under_way(past, link, day, by)
      == (past.started_on(link, by) is some(start) and start <= day)
  }
}

proof fn found_as_assumed(past: Histories, link: Link, key: Str, by: Int) {
  claim was_found(past, link, key, true, by) == (past.assumed(link, key, by) is :met(_))
  claim was_found(past, link, key, false, by) == (past.assumed(link, key, by) is :short(_))

  under_way_from_start(past, link, by)
}

proof fn chance_as_standing(past: Histories, link: Link, by: Int) {
  claim had_its_chance(past, link, by)
    == (past.standing(link.leads_to, by) is :short(on)
      and past.started_on(link, by) is some(start)
      and start + link.delay_days <= on)

  under_way_from_start(past, link, by)
}

proof fn decision_is_fair(past: Histories, link: Link, day: DayNumber) {
  claim if had_failed(past, link, day) {
    had_its_chance(past, link, day)
      and every key in link.assumes { was_found(past, link, key, true, day) }
  }

  claim if was_excused(past, link, day) {
    any key in link.assumes { was_found(past, link, key, false, day) }
  }

  claim if had_worked(past, link, day) { was_found(past, link, link.leads_to, true, day) }

  chance_as_standing(past, link, day)
  found_as_assumed(past, link, link.leads_to, day)
  prove every key in link.assumes {
    was_found(past, link, key, true, day) == (past.assumed(link, key, day) is :met(_))
      and was_found(past, link, key, false, day) == (past.assumed(link, key, day) is :short(_))
  } by {
    found_as_assumed(past, link, key, day)
  }
}

proof fn blame_is_not_escaped(past: Histories, link: Link, as_of: DayNumber, day: DayNumber) {
  require is_judgment_day(past, link, as_of, day)
  claim every by: DayNumber {
    if by <= as_of and earns_blame(past, link, by) { had_failed(past, link, day) }
  } by {
    failed_by_then(past, link, as_of, day, by)
  }
}

proof fn failed_by_then(
  past: Histories,
  link: Link,
  as_of: DayNumber,
  day: DayNumber,
  by: DayNumber,
) {
  require is_judgment_day(past, link, as_of, day), by <= as_of, earns_blame(past, link, by)
  claim had_failed(past, link, day)

  chance_as_standing(past, link, by)
  prove every key in link.assumes { past.assumed(link, key, by) is :met(_) } by {
    found_as_assumed(past, link, key, by)
  }

  prove every key in link.assumes { past.of(key).recovered_on(by) is none }
  prove had_failed(past, link, by)
  prove day <= by and is_settled_on(past, link, day)
  history.same_standing(past.of(link.leads_to), day, past.of(link.leads_to), by)
  prove every key in link.assumes { past.assumed(link, key, day) is not :short(_) }
}

proof fn same_history(earlier: History, later: History, end: Int, day: Int) {
  require extends(later, earlier, end), day <= end
  claim earlier.standing_on(day) == later.standing_on(day)
  claim earlier.recovered_on(day) == later.recovered_on(day)
  claim every start: Int {
    earlier.standing_from(start, day) == later.standing_from(start, day)
  }

  history.same_standing(earlier, day, later, day)
}

spec fn extends_for(later: Histories, earlier: Histories, link: Link, end: Int) -> Bool {
  extends(later.of(link.leads_to), earlier.of(link.leads_to), end)
    and (every key in link.requires { extends(later.of(key), earlier.of(key), end) })
    and every key in link.assumes { extends(later.of(key), earlier.of(key), end) }
}

proof fn same_day(earlier: Histories, later: Histories, link: Link, end: Int, day: Int) {
  require extends_for(later, earlier, link, end)
  require day <= end, every seen in later.of(link.leads_to).readings { seen.day <= end }
  claim earlier.wait_ends(link, day) == later.wait_ends(link, day)
  claim every key in link.assumes {
    earlier.assumed(link, key, day) == later.assumed(link, key, day)
  }

  claim had_failed(earlier, link, day) == had_failed(later, link, day)
  claim was_excused(earlier, link, day) == was_excused(later, link, day)
  claim had_worked(earlier, link, day) == had_worked(later, link, day)
  claim is_settled_on(earlier, link, day) == is_settled_on(later, link, day)

  same_history(earlier.of(link.leads_to), later.of(link.leads_to), end, day)
  prove every key in link.requires { earlier.standing(key, day) == later.standing(key, day) } by {
    same_history(earlier.of(key), later.of(key), end, day)
  }

  prove earlier.started_on(link, day) == later.started_on(link, day)
  prove every key in link.assumes {
    earlier.of(key).recovered_on(day) == later.of(key).recovered_on(day)
      and earlier.assumed(link, key, day) == later.assumed(link, key, day)
  } by {
    same_history(earlier.of(key), later.of(key), end, day)
  }

  prove every key in link.requires {
    every since: DayNumber {
      if earlier.standing(key, day) is :met(_) {
        was_absent_from(earlier, key, since) == was_absent_from(later, key, since)
          and earlier.of(key).was_met_by(since + link.delay_days)
            == later.of(key).was_met_by(since + link.delay_days)
      }
    }
  } by {
    same_absence(earlier.of(key), later.of(key), end)
  }

  prove extends(later.of(link.leads_to), earlier.of(link.leads_to), end)
}

// Once a result has been met, no later reading can show that it was absent, or met any sooner.
proof fn same_absence(earlier: History, later: History, end: Int) {
  require extends(later, earlier, end)
  claim if earlier.was_ever_met { earlier.absent_until == later.absent_until }
  claim every day: Int {
    if earlier.was_ever_met { earlier.was_met_by(day) == later.was_met_by(day) }
  }
}

proof fn same_judgment(earlier: Facts, later: Facts, link: Link) {
  require earlier.as_of <= later.as_of
  require every key: Text {
    extends(later.history(key), earlier.history(key), earlier.as_of)
  }

  require every seen in later.readings(link.leads_to) { seen.day <= earlier.as_of }

  spec before = earlier.histories
  spec after = later.histories
  spec day = earlier.day_of(link)
  claim if is_judgment_day(before, link, earlier.as_of, day)
      and is_judgment_day(after, link, later.as_of, later.day_of(link))
      and (had_failed(before, link, day)
        or was_excused(before, link, day)
        or had_worked(before, link, day)) {
    later.day_of(link) == day
      and had_failed(before, link, day) == had_failed(after, link, day)
      and was_excused(before, link, day) == was_excused(after, link, day)
      and had_worked(before, link, day) == had_worked(after, link, day)
      and later.wait(link) == earlier.wait(link)
      and every key in link.assumes { later.assumed(link, key) == earlier.assumed(link, key) }
  }

  if day <= earlier.as_of { same_day(before, after, link, earlier.as_of, day) }
  if later.day_of(link) <= earlier.as_of {
    same_day(before, after, link, earlier.as_of, later.day_of(link))
  }
}

proof fn same_decision(one: Facts, other: Facts, link: Link) {
  require one.as_of == other.as_of, extends_for(other.histories, one.histories, link, one.as_of)

  spec first = one.histories
  spec second = other.histories
  spec day = one.day_of(link)
  claim if is_judgment_day(first, link, one.as_of, day)
      and is_judgment_day(second, link, one.as_of, other.day_of(link)) {
    other.day_of(link) == day
      and had_failed(first, link, day) == had_failed(second, link, day)
      and was_excused(first, link, day) == was_excused(second, link, day)
      and had_worked(first, link, day) == had_worked(second, link, day)
      and one.wait(link) == other.wait(link)
  }

  if day <= one.as_of { same_day(first, second, link, one.as_of, day) }
  if other.day_of(link) <= one.as_of {
    same_day(first, second, link, one.as_of, other.day_of(link))
  }
}
