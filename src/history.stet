// What the evidence about one result or one assumption adds up to.
import time { DayNumber }
import ./days { Days }

// One measurement set against its target, or one check of an assumption.
pub data Reading { day: DayNumber, is_met: Bool }

// The latest day that has a reading decides. If that day's readings disagree, it's disputed.
pub type Standing =
  | unmeasured
  | disputed(on: DayNumber)
  | met(since: DayNumber)
  | short(on: DayNumber)

pub fn Standing.met_since(self) -> DayNumber? {
  if self is :met(since) { since } else { none }
}

pub type History {
  pub readonly readings: List<Reading>,
  pub readonly met: Days,
  pub readonly short: Days,
  pub readonly standing: Standing,
  pub readonly was_ever_met: Bool,

  // The last day that it was seen short before it had ever been met.
  pub readonly absent_until: DayNumber?,
}
  claim are_days_of(@met, @readings, true) and are_days_of(@short, @readings, false)
  claim describes(@standing, @readings)
  claim @was_ever_met == any reading in @readings { reading.is_met }
  claim if @absent_until is some(day) { is_absent_on(@readings, day) }
  claim every reading in @readings {
    if is_absent_on(@readings, reading.day) { @absent_until is some(day) and reading.day <= day }
  }

pub spec fn is_seen(readings: [Reading], day: Int, is_met: Bool) -> Bool {
  any reading in readings { reading.day == day and reading.is_met == is_met }
}

spec fn are_days_of(days: Days, readings: [Reading], is_met: Bool) -> Bool {
  (every day in days.all { is_seen(readings, day, is_met) })
    and every reading in readings { reading.is_met != is_met or days.all.has(reading.day) }
}

// It was seen to be met on `day`, and hasn't been seen short then or since.
pub spec fn is_met_since(readings: [Reading], day: Int) -> Bool {
  is_seen(readings, day, true) and every reading in readings { reading.is_met or reading.day < day }
}

// It was seen short on `day`, and hasn't been seen to be met then or since.
pub spec fn is_short_since(readings: [Reading], day: Int) -> Bool {
  is_seen(readings, day, false)
    and every reading in readings { not reading.is_met or reading.day < day }
}

// It was seen short on `day`, and hadn't been seen to be met then or before.
pub spec fn is_absent_on(readings: [Reading], day: Int) -> Bool {
  is_seen(readings, day, false)
    and every reading in readings { not reading.is_met or reading.day > day }
}

pub spec fn describes(standing: Standing, readings: [Reading]) -> Bool {
  match standing {
    :unmeasured => readings.is_empty()
    :disputed(on) => is_seen(readings, on, true)
      and is_seen(readings, on, false)
      and every reading in readings { reading.day <= on }
    :met(since) => is_met_since(readings, since) and every reading in readings {
      reading.day >= since or not is_met_since(readings, reading.day)
    }
    :short(on) => is_short_since(readings, on) and every reading in readings { reading.day <= on }
  }
}

// The readings may be in any order.
pub fn History.new(take readings: List<Reading>) -> History {
  claim result.readings == old readings

  (met, short) = (days_of(readings, true), days_of(readings, false))
  first_met = met.all.first()
  History {
    standing: standing_of(met, short, Int.max_value()),
    was_ever_met: first_met is not none,
    absent_until: if first_met is some(day) { short.last_by(day - 1) } else { short.all.last() },
    readings,
    met,
    short,
  }
}

fn days_of(readings: [Reading], is_met: Bool) -> Days {
  claim are_days_of(result, readings, is_met)

  Days(readings.filter(reading => reading.is_met == is_met).map(reading => reading.day))
}

fn standing_of(met: Days, short: Days, day: Int) -> Standing {
  last_short = short.last_by(day)
  first_met = if last_short is some(on) { met.first_from(on + 1) } else { met.all.first() }
  if first_met is some(since) and since <= day { return :met(since) }
  on = last_short else return :unmeasured
  if met.last_by(day) == some(on) { :disputed(on) } else { :short(on) }
}

pub spec fn History.seen_by(self, day: Int) -> [Reading] {
  @readings.filter(reading => reading.day <= day)
}

// How it stood by the readings up to `day`.
pub fn History.standing_on(self, day: Int) -> Standing {
  claim never panics
  claim describes(result, @seen_by(day))

  standing_of(@met, @short, day)
}

// How it stood on `day`, if it's unmeasured until there's a reading from `start` or later.
pub fn History.standing_from(self, start: Int, day: Int) -> Standing {
  claim never panics
  claim result
    == if any reading in @readings { start <= reading.day <= day } {
      @standing_on(day)
    } else {
      :unmeasured
    }

  if @last_seen(day) is some(last) and last >= start { @standing_on(day) } else { :unmeasured }
}

// The last day up to `day` that has a reading.
pub fn History.last_seen(self, day: Int) -> DayNumber? {
  claim never panics
  claim if result is some(last) {
    last <= day and any reading in @readings { reading.day == last }
  }

  claim every reading in @readings {
    if reading.day <= day { result is some(last) and reading.day <= last }
  }

  met = @met.last_by(day) else return @short.last_by(day)
  max(met, @short.last_by(day) else met)
}

// Whether any reading up to `day` was met, whatever came of it afterward.
pub fn History.was_met_by(self, day: Int) -> Bool {
  claim never panics
  claim result == any reading in @readings { reading.is_met and reading.day <= day }

  @met.all.first() is some(first) and first <= day
}

// If it was met on `day` after having been seen short, returns the day that it had been met since.
pub fn History.recovered_on(self, day: Int) -> DayNumber? {
  claim never panics
  claim (result is not none)
    == (@standing_on(day) is :met(_) and any reading in @seen_by(day) { not reading.is_met })
  claim if result is some(since) { @standing_on(day) == :met(since) }

  if @short.last_by(day) is not none and @standing_on(day) is :met(since) { since } else { none }
}

// A result that had been met since some day stood the same way on each day from then.
pub proof fn met_throughout(past: History, earlier: Int, day: Int) {
  claim if past.standing_on(day) is :met(since) and since <= earlier <= day {
    past.standing_on(earlier) == :met(since)
  }
}

// Only the readings so far say how something stands.
pub proof fn same_standing(one: History, day: Int, other: History, other_day: Int) {
  require every seen in one.seen_by(day) { other.seen_by(other_day).has(seen) }
  require every seen in other.seen_by(other_day) { one.seen_by(day).has(seen) }
  claim one.standing_on(day) == other.standing_on(other_day)
}
