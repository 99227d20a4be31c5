// Why the days that `settled_on` tries are the only ones that could be the first to settle a link.
part of decisions

spec fn is_last_measured(past: Histories, link: Link, measured: Int) -> Bool {
  (any seen in past.of(link.leads_to).readings { seen.day == measured })
    and every seen in past.of(link.leads_to).readings { seen.day <= measured }
}

// On `day`, the assumption had recovered so late that the wait ended after `measured`.
spec fn restarts_wait(past: Histories, link: Link, key: Str, measured: Int, day: Int) -> Bool {
  past.of(key).recovered_on(day) is some(since) and since + link.delay_days > measured
}

spec fn has_excuse(past: Histories, link: Link, start: Int, measured: Int, day: Int) -> Bool {
  (any key in link.assumes { past.of(key).standing_from(start, day) is :short(_) })
    and every key in link.assumes { not restarts_wait(past, link, key, measured, day) }
}

spec fn is_first_excuse(
  past: Histories,
  link: Link,
  start: Int,
  measured: Int,
  found: DayNumber?,
) -> Bool {
  (if found is some(first) {
    first >= measured and has_excuse(past, link, start, measured, first)
  })
    and every day: DayNumber {
      if day >= measured and has_excuse(past, link, start, measured, day) {
        found is some(first) and first <= day
      }
    }
}

spec fn have_all_held(past: Histories, link: Link, start: Int, day: Int) -> Bool {
  every key in link.assumes {
    past.of(key).met.first_from(start) is some(first) and first <= day
  }
}

spec fn is_first_all_held(
  past: Histories,
  link: Link,
  start: Int,
  measured: Int,
  found: DayNumber?,
) -> Bool {
  (if found is some(first) {
    first >= measured and have_all_held(past, link, start, first)
  })
    and every day: DayNumber {
      if day >= measured and have_all_held(past, link, start, day) {
        found is some(first) and first <= day
      }
    }
}

// A link that's settled had started by its outcome's last measurement.
proof fn settled_only_if_started(past: Histories, link: Link, measured: DayNumber) {
  require is_last_measured(past, link, measured)
  claim every day: DayNumber {
    if is_settled_on(past, link, day) {
      day >= measured and past.started_on(link, measured) is not none
    }
  } by {
    started_by_measurement(past, link, measured, day)
  }
}

// Whichever day settles a link, `measured`, `held` or `excused` settled it by then.
proof fn two_days_suffice(
  past: Histories,
  link: Link,
  start: DayNumber,
  measured: DayNumber,
  held: DayNumber?,
  excused: DayNumber?,
) {
  require is_last_measured(past, link, measured), past.started_on(link, measured) == some(start)
  require is_first_all_held(past, link, start, measured, held)
  require is_first_excuse(past, link, start, measured, excused)
  claim every day: DayNumber {
    if is_settled_on(past, link, day) {
      had_worked(past, link, measured)
        or (held is some(first) and measured <= first <= day and had_failed(past, link, first))
        or (excused is some(first) and measured <= first <= day and was_excused(past, link, first))
    }
  } by {
    started_by_measurement(past, link, measured, day)
    failed_once_all_held(past, link, start, measured, held, day)
    excused_from_first(past, link, start, measured, excused, day)
  }
}

// If a link worked, it did so on the day of its outcome's last measurement.
proof fn started_by_measurement(past: Histories, link: Link, measured: DayNumber, day: DayNumber) {
  require is_last_measured(past, link, measured)
  claim if is_settled_on(past, link, day) {
    day >= measured
      and past.started_on(link, day) == past.started_on(link, measured)
      and past.started_on(link, measured) is not none
      and if had_worked(past, link, day) { had_worked(past, link, measured) }
  }

  if is_settled_on(past, link, day) {
    history.same_standing(past.of(link.leads_to), measured, past.of(link.leads_to), day)
    waits.started_throughout(past, link, measured, day)
  }
}

// If a link fell short on `day`, then on each day since the measurement, only a restart kept it
// from that.
proof fn fell_short_earlier(
  past: Histories,
  link: Link,
  start: DayNumber,
  measured: DayNumber,
  earlier: DayNumber,
  day: DayNumber,
) {
  require is_last_measured(past, link, measured), past.started_on(link, measured) == some(start)
  require measured <= earlier <= day, fell_short(past, link, day)
  claim past.started_on(link, earlier) == some(start)
  claim fell_short(past, link, earlier)
    == every key in link.assumes { not restarts_wait(past, link, key, measured, earlier) }

  history.same_standing(past.of(link.leads_to), earlier, past.of(link.leads_to), day)
  prove past.standing(link.leads_to, day) == :short(measured)
  waits.started_throughout(past, link, measured, day)
  waits.started_throughout(past, link, earlier, day)
}

proof fn failed_once_all_held(
  past: Histories,
  link: Link,
  start: DayNumber,
  measured: DayNumber,
  held: DayNumber?,
  day: DayNumber,
) {
  require is_last_measured(past, link, measured), past.started_on(link, measured) == some(start)
  require is_first_all_held(past, link, start, measured, held)
  claim if day >= measured and had_failed(past, link, day) {
    held is some(first) and measured <= first <= day and had_failed(past, link, first)
  }

  if day >= measured and had_failed(past, link, day) {
    fell_short_earlier(past, link, start, measured, day, day)
    prove every key in link.assumes { past.of(key).standing_from(start, day) is :met(_) }
    prove have_all_held(past, link, start, day)
    if held is some(first) {
      fell_short_earlier(past, link, start, measured, first, day)
      prove every key in link.assumes {
        past.of(key).standing_from(start, first) is :met(_)
          and not restarts_wait(past, link, key, measured, first)
      } by {
        held_earlier(past.of(key), start, first, day)
      }
    }
  }
}

proof fn held_earlier(past: History, start: DayNumber, earlier: DayNumber, day: DayNumber) {
  require earlier <= day, past.standing_from(start, day) is :met(_)
  require past.met.first_from(start) is some(first) and first <= earlier
  require if past.recovered_on(day) is some(since) { since <= earlier }
  claim past.standing_from(start, earlier) is :met(_)
  claim past.recovered_on(earlier) == past.recovered_on(day)

  history.met_throughout(past, earlier, day)
}

proof fn excused_from_first(
  past: Histories,
  link: Link,
  start: DayNumber,
  measured: DayNumber,
  excused: DayNumber?,
  day: DayNumber,
) {
  require is_last_measured(past, link, measured), past.started_on(link, measured) == some(start)
  require is_first_excuse(past, link, start, measured, excused)
  claim if day >= measured and was_excused(past, link, day) {
    excused is some(first) and measured <= first <= day and was_excused(past, link, first)
  }

  if day >= measured and was_excused(past, link, day) {
    fell_short_earlier(past, link, start, measured, day, day)
    prove has_excuse(past, link, start, measured, day)
    if excused is some(first) { fell_short_earlier(past, link, start, measured, first, day) }
  }
}

proof fn break_counts(checks: History, start: DayNumber) {
  claim every day: DayNumber {
    (checks.standing_from(start, day) is :short(_))
      == (checks.standing_on(day) is :short(_)
        and checks.short.first_from(start) is some(first)
        and day >= first)
  }
}

// Nothing changes between the calendar's days, so an excuse begins on one of them.
proof fn excuse_begins_on_calendar(
  past: Histories,
  calendar: Days,
  link: Link,
  start: DayNumber,
  measured: DayNumber,
) {
  require past.fits(calendar), is_last_measured(past, link, measured)
  claim every day: DayNumber {
    if day >= measured and has_excuse(past, link, start, measured, day) {
      calendar.last_by(day) is some(last)
        and last >= measured
        and has_excuse(past, link, start, measured, last)
    }
  } by {
    excused_by_last_day(past, calendar, link, start, measured, day)
  }
}

proof fn excused_by_last_day(
  past: Histories,
  calendar: Days,
  link: Link,
  start: DayNumber,
  measured: DayNumber,
  day: DayNumber,
) {
  require past.fits(calendar), is_last_measured(past, link, measured)
  require day >= measured, has_excuse(past, link, start, measured, day)
  claim calendar.last_by(day) is some(last)
    and last >= measured
    and has_excuse(past, link, start, measured, last)

  prove calendar.all.has(measured)

  if calendar.last_by(day) is some(last) {
    prove every key in link.assumes {
      past.of(key).standing_from(start, last) == past.of(key).standing_from(start, day)
        and past.of(key).recovered_on(last) == past.of(key).recovered_on(day)
    } by {
      unchanged_until(past.of(key), start, last, day)
    }
  }
}

proof fn unchanged_until(checks: History, start: DayNumber, last: DayNumber, day: DayNumber) {
  require last <= day, every seen in checks.readings { seen.day <= last or seen.day > day }
  claim checks.standing_from(start, last) == checks.standing_from(start, day)
  claim checks.recovered_on(last) == checks.recovered_on(day)

  history.same_standing(checks, last, checks, day)
}
