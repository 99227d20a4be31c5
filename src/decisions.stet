// What the evidence up to a day decides about a link. The first decision since its outcome was last
// measured is the one that stands.
part proofs/decisions

import time { DayNumber }
import ./chain { Chain, Link }
import ./history { History, is_absent_on }
import ./spells {
  Spell, are_spells_of, first_clear_break, has_break, has_recovery, is_covered, spells_of,
}
import ./waits { Histories }

pub type Decision = worked | failed | assumption_broken

// All that the link requires was achieved, and its outcome was short after the wait.
pub spec fn fell_short(past: Histories, link: Link, day: Int) -> Bool {
  past.wait_ends(link, day) is some(end)
    and past.standing(link.leads_to, day) is :short(on)
    and end <= on
}

pub spec fn had_failed(past: Histories, link: Link, day: Int) -> Bool {
  fell_short(past, link, day)
    and every key in link.assumes { past.assumed(link, key, day) is :met(_) }
}

pub spec fn was_excused(past: Histories, link: Link, day: Int) -> Bool {
  fell_short(past, link, day)
    and any key in link.assumes { past.assumed(link, key, day) is :short(_) }
}

// The outcome was seen met once the link had started, and hadn't come about without it.
pub spec fn had_worked(past: Histories, link: Link, day: Int) -> Bool {
  past.standing(link.leads_to, day) is :met(since)
    and past.started_on(link, day) is some(start)
    and (any seen in past.of(link.leads_to).readings { seen.is_met and start <= seen.day <= day })
    and every key in link.requires { not was_absent_from(past, key, since) }
}

// On `day` or later, the result was seen short without ever having been met.
pub spec fn was_absent_from(past: Histories, key: Str, day: Int) -> Bool {
  any seen in past.of(key).readings {
    seen.day >= day and is_absent_on(past.of(key).readings, seen.day)
  }
}

pub fn decision_on(past: Histories, link: Link, day: Int) -> Decision? {
  claim (result == some(:failed)) == had_failed(past, link, day)
  claim (result == some(:assumption_broken)) == was_excused(past, link, day)
  claim (result == some(:worked)) == had_worked(past, link, day)

  start = try past.started_on(link, day)
  outcome = past.of(link.leads_to)
  match outcome.standing_from(start, day) {
    :met(since) => {
      is_late =
        link.requires.any(key => past.of(key).absent_until is some(until) and until >= since)
      if is_late { none } else { :worked }
    }
    :short(on) => {
      if on < try past.wait_ends(link, day) { return none }
      assumed = link.assumes.map(key => past.of(key).standing_from(start, day))
      if assumed.any(each => each is :short(_)) { return :assumption_broken }
      if assumed.all(each => each is :met(_)) { :failed } else { none }
    }
    :disputed(_) | :unmeasured => none
  }
}

// The evidence up to `day` decides the link, and its outcome hasn't been measured since.
pub spec fn is_settled_on(past: Histories, link: Link, day: Int) -> Bool {
  (had_failed(past, link, day) or was_excused(past, link, day) or had_worked(past, link, day))
    and every seen in past.of(link.leads_to).readings { seen.day <= day }
}

// It's the first day that settles the link, or else `as_of`.
pub spec fn is_judgment_day(past: Histories, link: Link, as_of: Int, day: Int) -> Bool {
  day <= as_of and (day == as_of or is_settled_on(past, link, day)) and every earlier: DayNumber {
    if earlier < day { not is_settled_on(past, link, earlier) }
  }
}

// Returns the day whose evidence each link is judged by.
pub fn judgment_days(chain: Chain, past: Histories, as_of: DayNumber) -> Map<Link, DayNumber> {
  proved require past.ends_by(as_of)
  claim every link, day in result { is_judgment_day(past, link, as_of, day) }

  spells = Map.of(chain.assumptions, each => (Text(each.key), spells_of(past.of(each.key))))
  Map.of(chain.links, link => (copy link, settled_on(past, spells, link, as_of) else as_of))
}

type Spells = Map<Text, List<Spell>>

spec fn are_all_spells(spells: Spells, past: Histories) -> Bool {
  every key, found in spells { are_spells_of(found, past.of(key)) }
}

// After the outcome's last measurement, only a check of an assumption can settle a link. There may
// be thousands of those, so this finds the two days that could be the first, and tries just them.
fn settled_on(past: Histories, spells: Spells, link: Link, as_of: DayNumber) -> DayNumber? {
  proved require past.ends_by(as_of), are_all_spells(spells, past)
  claim if result is some(first) { first <= as_of and is_settled_on(past, link, first) }
  claim every day: DayNumber {
    if day <= as_of and is_settled_on(past, link, day) { result is some(first) and first <= day }
  }

  measured = try past.of(link.leads_to).last_seen(as_of)
  proof settled_only_if_started(past, link, measured)
  start = try past.started_on(link, measured)
  if decision_on(past, link, measured) is not none { return measured }
  held = all_held_by(past, link, start, measured)
  excused = first_excuse(past, spells, link, start, measured)
  proof two_days_suffice(past, link, start, measured, held, excused)
  [held, excused]
    .filter_map(day => day)
    .filter(day => day <= as_of and decision_on(past, link, day) is not none)
    .min()
}

// The first day from `measured` by which each assumption had been seen to hold since `start`.
fn all_held_by(past: Histories, link: Link, start: DayNumber, measured: DayNumber) -> DayNumber? {
  claim is_first_all_held(past, link, start, measured, result)

  firsts = link.assumes.map(key => past.of(key).met.first_from(start))
  if firsts.has(none) { return none }
  max(measured, firsts.filter_map(day => day).max() else measured)
}

// The first day from `measured` on which an assumption stood broken, by a check since `start`, and
// none had recovered so late that it put the wait past `measured`.
fn first_excuse(
  past: Histories,
  spells: Spells,
  link: Link,
  start: DayNumber,
  measured: DayNumber,
) -> DayNumber? {
  proved require are_all_spells(spells, past)
  claim is_first_excuse(past, link, start, measured, result)

  var telling = List<Spell>()
  for at, key in link.assumes {
    invariant every day: DayNumber {
      is_covered(telling, true, day)
        == any done in link.assumes[..at] { past.of(done).standing_from(start, day) is :short(_) }
    }

    invariant every day: DayNumber {
      is_covered(telling, false, day)
        == any done in link.assumes[..at] { restarts_wait(past, link, done, measured, day) }
    }

    found = spells[key].filter(spell => bears_on(spell, link, start, measured))
    proof spells_tell(past, link, key, start, measured, spells[key])
    telling.append(found)
  }

  first_clear_break(telling, measured)
}

fn bears_on(spell: Spell, link: Link, start: DayNumber, measured: DayNumber) -> Bool {
  if spell.is_broken { spell.from >= start } else { spell.from + link.delay_days > measured }
}
