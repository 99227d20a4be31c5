// What the evidence about one result or one assumption adds up to.
import time { DayNumber }

// One measurement set against its target, or one check of an assumption.
pub data Reading { day: DayNumber, is_met: Bool }

// The latest day that has a reading decides. If that day's readings disagree, it's disputed.
pub type Standing =
  | unmeasured
  | disputed(on: DayNumber)
  | met(since: DayNumber)
  | short(on: DayNumber)

pub type History {
  pub readonly readings: List<Reading>,
  pub readonly standing: Standing,
  pub readonly was_ever_met: Bool,
  pub readonly was_ever_short: Bool,
  pub readonly last_met: DayNumber?,

  // The last day that it was seen short before it had ever been met.
  pub readonly absent_until: DayNumber?,
}
  claim describes(@standing, @readings)
  claim @was_ever_met == any reading in @readings { reading.is_met }
  claim @was_ever_short == any reading in @readings { not reading.is_met }
  claim if @last_met is some(day) { is_seen(@readings, day, true) }
  claim every reading in @readings {
    if reading.is_met { @last_met is some(day) and reading.day <= day }
  }
  claim if @absent_until is some(day) { is_absent_on(@readings, day) }
  claim every reading in @readings {
    if is_absent_on(@readings, reading.day) { @absent_until is some(day) and reading.day <= day }
  }

pub spec fn is_seen(readings: [Reading], day: Int, is_met: Bool) -> Bool {
  any reading in readings { reading.day == day and reading.is_met == is_met }
}

// It was seen to be met on `day`, and hasn't been seen short then or since.
pub spec fn is_met_since(readings: [Reading], day: Int) -> Bool {
  is_seen(readings, day, true) and every reading in readings { reading.is_met or reading.day < day }
}

// It was seen short on `day`, and hasn't been seen to be met then or since.
pub spec fn is_short_since(readings: [Reading], day: Int) -> Bool {
  is_seen(readings, day, false)
    and every reading in readings { not reading.is_met or reading.day < day }
}

// It was seen short on `day`, and hadn't been seen to be met then or before.
pub spec fn is_absent_on(readings: [Reading], day: Int) -> Bool {
  is_seen(readings, day, false)
    and every reading in readings { not reading.is_met or reading.day > day }
}

pub spec fn describes(standing: Standing, readings: [Reading]) -> Bool {
  match standing {
    :unmeasured => readings.is_empty()
    :disputed(on) => is_seen(readings, on, true)
      and is_seen(readings, on, false)
      and every reading in readings { reading.day <= on }
    :met(since) => is_met_since(readings, since) and every reading in readings {
      reading.day >= since or not is_met_since(readings, reading.day)
    }
    :short(on) => is_short_since(readings, on) and every reading in readings { reading.day <= on }
  }
}

// The readings may be in any order.
pub fn History.new(take readings: List<Reading>) -> History {
  claim result.readings == old readings

  first_met = first_day(readings, true, after: none)
  History {
    standing: standing_of(readings),
    was_ever_met: first_met is not none,
    was_ever_short: readings.any(reading => not reading.is_met),
    last_met: last_day(readings, true, before: none),
    absent_until: last_day(readings, false, before: first_met),
    readings,
  }
}

// How it stands if readings from before `start` don't count.
pub fn History.standing_from(self, start: Int) -> Standing {
  claim never panics
  claim result
    == if any reading in @readings { reading.day >= start } { @standing } else { :unmeasured }

  is_recent = match @standing {
    :met(_) => @last_met is some(day) and day >= start
    :short(on) | :disputed(on) => on >= start
    :unmeasured => false
  }

  if is_recent { @standing } else { :unmeasured }
}

fn standing_of(readings: [Reading]) -> Standing {
  claim describes(result, readings)

  last_short = last_day(readings, false, before: none)
  if first_day(readings, true, after: last_short) is some(since) { return :met(since) }
  on = last_short else return :unmeasured
  if readings.any(reading => reading.is_met and reading.day == on) {
    :disputed(on)
  } else {
    :short(on)
  }
}

fn first_day(readings: [Reading], is_met: Bool, after: DayNumber?) -> DayNumber? {
  readings
    .filter(reading => reading.is_met == is_met and not (after is some(day) and reading.day <= day))
    .min_by(reading => reading.day)?.day
}

fn last_day(readings: [Reading], is_met: Bool, before: DayNumber?) -> DayNumber? {
  readings
    .filter(
      reading => reading.is_met == is_met and not (before is some(day) and reading.day >= day)
    )
    .max_by(reading => reading.day)?.day
}
