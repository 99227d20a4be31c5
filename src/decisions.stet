// What the evidence up to a day decides about a link. The first decision since its outcome was last
// measured is the one that stands.
part proofs/decisions

import bitset { BitSet }
import time { DayNumber }
import ./chain { Chain, Link }
import ./days { Days }
import ./history { History, is_absent_on }
import ./spells { Spells, add_from, are_spells_of, spells_of }
import ./waits { Histories }

pub type Decision = worked | failed | assumption_broken

// All that the link requires was achieved, and its outcome was short after the wait.
pub spec fn fell_short(past: Histories, link: Link, day: Int) -> Bool {
  past.wait_ends(link, day) is some(end)
    and past.standing(link.leads_to, day) is :short(on)
    and end <= on
}

pub spec fn had_failed(past: Histories, link: Link, day: Int) -> Bool {
  fell_short(past, link, day)
    and every key in link.assumes { past.assumed(link, key, day) is :met(_) }
}

pub spec fn was_excused(past: Histories, link: Link, day: Int) -> Bool {
  fell_short(past, link, day)
    and any key in link.assumes { past.assumed(link, key, day) is :short(_) }
}

// The outcome was seen met once the link had started, and hadn't come about without it, or more
// than the link's delay before there was any sign of it.
pub spec fn had_worked(past: Histories, link: Link, day: Int) -> Bool {
  past.standing(link.leads_to, day) is :met(since)
    and past.started_on(link, day) is some(start)
    and (any seen in past.of(link.leads_to).readings { seen.is_met and start <= seen.day <= day })
    and every key in link.requires {
      not was_absent_from(past, key, since) and past.of(key).was_met_by(since + link.delay_days)
    }
}

// On `day` or later, the result was seen short without ever having been met.
pub spec fn was_absent_from(past: Histories, key: Str, day: Int) -> Bool {
  any seen in past.of(key).readings {
    seen.day >= day and is_absent_on(past.of(key).readings, seen.day)
  }
}

pub fn decision_on(past: Histories, link: Link, day: Int) -> Decision? {
  claim (result == some(:failed)) == had_failed(past, link, day)
  claim (result == some(:assumption_broken)) == was_excused(past, link, day)
  claim (result == some(:worked)) == had_worked(past, link, day)

  start = try past.started_on(link, day)
  outcome = past.of(link.leads_to)
  match outcome.standing_from(start, day) {
    :met(since) => {
      earns_credit = link.requires.all(key => {
        required = past.of(key)
        not was_still_absent(required, since) and was_met_within_delay(required, link, since)
      })

      if earns_credit { :worked } else { none }
    }
    :short(on) => {
      if on < past.wait_from(link, start, day) { return none }
      assumed = link.assumes.map(key => past.of(key).standing_from(start, day))
      if assumed.any(each => each is :short(_)) { return :assumption_broken }
      if assumed.all(each => each is :met(_)) { :failed } else { none }
    }
    :disputed(_) | :unmeasured => none
  }
}

// The outcome came about on `since` without this result, which was seen short then or later and had
// never been met.
fn was_still_absent(required: History, since: DayNumber) -> Bool {
  required.absent_until is some(until) and until >= since
}

// The result was first seen met no more than the link's delay after its outcome came about on
// `since`. If it came any later, the outcome was already true.
fn was_met_within_delay(required: History, link: Link, since: DayNumber) -> Bool {
  required.was_met_by(since + link.delay_days)
}

// The evidence up to `day` decides the link, and its outcome hasn't been measured since.
pub spec fn is_settled_on(past: Histories, link: Link, day: Int) -> Bool {
  (had_failed(past, link, day) or was_excused(past, link, day) or had_worked(past, link, day))
    and every seen in past.of(link.leads_to).readings { seen.day <= day }
}

// It's the first day that settles the link, or else `as_of`.
pub spec fn is_judgment_day(past: Histories, link: Link, as_of: Int, day: Int) -> Bool {
  day <= as_of and (day == as_of or is_settled_on(past, link, day)) and every earlier: DayNumber {
    if earlier < day { not is_settled_on(past, link, earlier) }
  }
}

// Returns the day whose evidence each link is judged by.
pub fn judgment_days(chain: Chain, past: Histories, as_of: DayNumber) -> Map<Link, DayNumber> {
  proved require past.ends_by(as_of)
  claim every link, day in result { is_judgment_day(past, link, as_of, day) }

  timeline = Timeline(chain, past)
  Map.of(chain.links, link => (copy link, settled_on(past, timeline, link, as_of) else as_of))
}

// Each assumption's spells, on one calendar.
type Timeline { calendar: Days, spells: Map<Text, Spells> }

spec fn Timeline.follows(self, past: Histories) -> Bool {
  past.fits(@calendar)
    and every key, found in @spells { are_spells_of(found, @calendar, past.of(key)) }
}

fn Timeline.new(chain: Chain, past: Histories) -> Timeline {
  claim result.follows(past)

  calendar = past.calendar()
  spells =
    Map.of(chain.assumptions, each => (Text(each.key), spells_of(calendar, past.of(each.key))))
  Timeline { calendar, spells }
}

// After the outcome's last measurement, only a check of an assumption can settle a link. There may
// be thousands of those, so this finds the two days that could be the first, and tries just them.
fn settled_on(past: Histories, timeline: Timeline, link: Link, as_of: DayNumber) -> DayNumber? {
  proved require past.ends_by(as_of), timeline.follows(past)
  claim if result is some(first) { first <= as_of and is_settled_on(past, link, first) }
  claim every day: DayNumber {
    if day <= as_of and is_settled_on(past, link, day) { result is some(first) and first <= day }
  }

  measured = try past.of(link.leads_to).last_seen(as_of)
  proof settled_only_if_started(past, link, measured)
  start = try past.started_on(link, measured)
  if decision_on(past, link, measured) is not none { return measured }
  held = all_held_by(past, link, start, measured)
  excused = first_excuse(past, timeline, link, start, measured)
  proof two_days_suffice(past, link, start, measured, held, excused)
  is_held_first = held is some(one) and excused is some(other) and one <= other
  candidates = if is_held_first { [held, excused] } else { [excused, held] }
  for day in candidates {
    if day is some(first) and first <= as_of and decision_on(past, link, first) is not none {
      return first
    }
  }

  none
}

// The first day from `measured` by which each assumption had been seen to hold since `start`.
fn all_held_by(past: Histories, link: Link, start: DayNumber, measured: DayNumber) -> DayNumber? {
  claim is_first_all_held(past, link, start, measured, result)

  firsts = link.assumes.map(key => past.of(key).met.first_from(start))
  if firsts.has(none) { return none }
  max(measured, firsts.filter_map(day => day).max() else measured)
}

// The first day from `measured` on which an assumption stood broken, by a check since `start`, and
// none had recovered so late that it put the wait past `measured`.
fn first_excuse(
  past: Histories,
  timeline: Timeline,
  link: Link,
  start: DayNumber,
  measured: DayNumber,
) -> DayNumber? {
  proved require timeline.follows(past), is_last_measured(past, link, measured)
  claim is_first_excuse(past, link, start, measured, result)

  calendar = timeline.calendar
  var excused = broken_days(past, timeline, link, start)
  excused.remove_all(restarted_days(past, timeline, link, measured))
  proof excuse_begins_on_calendar(past, calendar, link, start, measured)
  calendar.all[try excused.first_from(calendar.count_before(measured))]
}

fn broken_days(past: Histories, timeline: Timeline, link: Link, start: DayNumber) -> BitSet {
  proved require timeline.follows(past)
  claim every at, day in timeline.calendar.all {
    result.has(at)
      == any key in link.assumes { past.of(key).standing_from(start, day) is :short(_) }
  }

  var found = BitSet.new()
  for done, key in link.assumes {
    invariant every at, day in timeline.calendar.all {
      found.has(at)
        == any each in link.assumes[..done] { past.of(each).standing_from(start, day) is :short(_) }
    }

    proof break_counts(past.of(key), start)
    if past.of(key).short.first_from(start) is some(first) {
      add_from(edit found, timeline.spells[key].broken, timeline.calendar, first)
    }
  }

  found
}

fn restarted_days(past: Histories, timeline: Timeline, link: Link, measured: DayNumber) -> BitSet {
  proved require timeline.follows(past)
  claim every at, day in timeline.calendar.all {
    result.has(at) == any key in link.assumes { restarts_wait(past, link, key, measured, day) }
  }

  var found = BitSet.new()
  for done, key in link.assumes {
    invariant every at, day in timeline.calendar.all {
      found.has(at)
        == any each in link.assumes[..done] { restarts_wait(past, link, each, measured, day) }
    }

    if first_unmet_from(past.of(key), measured - link.delay_days) is some(first) {
      add_from(edit found, timeline.spells[key].recovered, timeline.calendar, first)
    }
  }

  found
}

// The first day from `start` on which it didn't stand as met. Only a recovery after that is new.
fn first_unmet_from(checks: History, start: Int) -> Int? {
  claim every day: DayNumber {
    if checks.recovered_on(day) is some(since) {
      (since > start) == (result is some(first) and day >= first)
    }
  }

  if checks.standing_on(start) is not :met(_) { return start }
  try checks.short.first_from(start)
}
