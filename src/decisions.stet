// What the evidence up to a day decides about a link. The first decision since its outcome was last
// measured is the one that stands.
import time { DayNumber }
import ./chain { Link }
import ./history { is_absent_on }
import ./waits { Histories }

pub type Decision = worked | failed | assumption_broken

// All that the link requires was achieved, and its outcome was short after the wait.
pub spec fn fell_short(past: Histories, link: Link, day: Int) -> Bool {
  past.wait_ends(link, day) is some(end)
    and past.standing(link.leads_to, day) is :short(on)
    and end <= on
}

pub spec fn had_failed(past: Histories, link: Link, day: Int) -> Bool {
  fell_short(past, link, day)
    and every key in link.assumes { past.assumed(link, key, day) is :met(_) }
}

pub spec fn was_excused(past: Histories, link: Link, day: Int) -> Bool {
  fell_short(past, link, day)
    and any key in link.assumes { past.assumed(link, key, day) is :short(_) }
}

// The outcome was seen met once the link had started, and hadn't come about without it.
pub spec fn had_worked(past: Histories, link: Link, day: Int) -> Bool {
  past.standing(link.leads_to, day) is :met(since)
    and past.started_on(link, day) is some(start)
    and (any seen in past.of(link.leads_to).readings { seen.is_met and start <= seen.day <= day })
    and every key in link.requires { not was_absent_from(past, key, since) }
}

// On `day` or later, the result was seen short without ever having been met.
pub spec fn was_absent_from(past: Histories, key: Str, day: Int) -> Bool {
  any seen in past.of(key).readings {
    seen.day >= day and is_absent_on(past.of(key).readings, seen.day)
  }
}

pub fn decision_on(past: Histories, link: Link, day: Int) -> Decision? {
  claim (result == some(:failed)) == had_failed(past, link, day)
  claim (result == some(:assumption_broken)) == was_excused(past, link, day)
  claim (result == some(:worked)) == had_worked(past, link, day)

  start = try past.started_on(link, day)
  outcome = past.of(link.leads_to)
  match outcome.standing_from(start, day) {
    :met(since) => {
      is_late =
        link.requires.any(key => past.of(key).absent_until is some(until) and until >= since)
      if is_late { none } else { :worked }
    }
    :short(on) => {
      if on < try past.wait_ends(link, day) { return none }
      assumed = link.assumes.map(key => past.of(key).standing_from(start, day))
      if assumed.any(each => each is :short(_)) { return :assumption_broken }
      if assumed.all(each => each is :met(_)) { :failed } else { none }
    }
    :disputed(_) | :unmeasured => none
  }
}

// The evidence up to `day` decides the link, and its outcome hasn't been measured since.
pub spec fn is_settled_on(past: Histories, link: Link, day: Int) -> Bool {
  (had_failed(past, link, day) or was_excused(past, link, day) or had_worked(past, link, day))
    and every seen in past.of(link.leads_to).readings { seen.day <= day }
}

// It's the first day that settles the link, or else `as_of`.
pub spec fn is_judgment_day(past: Histories, link: Link, as_of: Int, day: Int) -> Bool {
  day <= as_of and (day == as_of or is_settled_on(past, link, day)) and every earlier: Int {
    if earlier < day { not is_settled_on(past, link, earlier) }
  }
}

// Returns the day whose evidence the link is judged by.
pub fn judgment_day(past: Histories, link: Link, as_of: DayNumber) -> DayNumber {
  proved require past.ends_by(as_of)
  claim is_judgment_day(past, link, as_of, result)

  // After the last measurement, only a check of an assumption can settle a link.
  measured = past.of(link.leads_to).last_seen(as_of) else return as_of
  checked = link.assumes.flat_map(key => past.of(key).readings.map(check => check.day))
  days = [measured] + checked.filter(day => day > measured).sorted()
  days.first_where(day => decision_on(past, link, day) is not none) else as_of
}
