// The days on which an assumption stood broken, or had recovered from a break. They're kept as
// bits, since each link combines those of its assumptions, and does so again at every site.
import bitset { BitSet }
import time { DayNumber }
import ./days { Days }
import ./history { History }

// These are sets of positions in a calendar.
pub data Spells { broken: BitSet, recovered: BitSet }

pub spec fn are_spells_of(spells: Spells, calendar: Days, past: History) -> Bool {
  every at, day in calendar.all {
    spells.broken.has(at) == (past.standing_on(day) is :short(_))
      and spells.recovered.has(at) == (past.recovered_on(day) is not none)
  }
}

pub fn spells_of(calendar: Days, past: History) -> Spells {
  claim are_spells_of(result, calendar, past)

  recoveries = recoveries_of(past)
  proof recoveries_cover(past, recoveries)
  Spells { broken: mark(calendar, breaks_of(past)), recovered: mark(calendar, recoveries) }
}

// `until` is the first day after the spell.
data Spell { from: DayNumber, until: Int }

const no_end = Int.max_value()

spec fn Spell.covers(self, day: Int) -> Bool { @from <= day < @until }

spec fn is_covered(spells: [Spell], day: Int) -> Bool {
  any spell in spells { spell.covers(day) }
}

spec fn has_recovery(spells: [Spell], since: Int, day: Int) -> Bool {
  any spell in spells { spell.from == since and spell.covers(day) }
}

fn mark(calendar: Days, spells: [Spell]) -> BitSet {
  claim every at, day in calendar.all { result.has(at) == is_covered(spells, day) }

  var marked = BitSet.new()
  for done, spell in spells {
    invariant every at, day in calendar.all { marked.has(at) == is_covered(spells[..done], day) }

    _ = marked.add_range(calendar.count_before(spell.from), calendar.count_before(spell.until))
  }

  marked
}

// Adds those of the days in `more` that aren't before `start`.
pub fn add_from(edit marked: BitSet, more: BitSet, calendar: Days, start: Int) {
  claim every at, day in calendar.all {
    marked.has(at) == ((old marked).has(at) or (more.has(at) and day >= start))
  }

  var later = copy more
  later.remove_all(BitSet.new().complement(calendar.count_before(start)))
  marked.add_all(later)
}

// A spell begins at each check that found the assumption broken, so these may overlap.
fn breaks_of(past: History) -> List<Spell> {
  claim every day: DayNumber {
    is_covered(result, day) == (past.standing_on(day) is :short(_))
  } by {
    break_lasts(past, day)
  }

  past.short.all.map(from => break_from(past, from))
}

fn recoveries_of(past: History) -> List<Spell> {
  claim every since: DayNumber, day: DayNumber {
    has_recovery(result, since, day) == (past.recovered_on(day) == some(since))
  } by {
    recovery_lasts(past, since, day)
  }

  past.met.all
    .filter(day => past.recovered_on(day) == some(day))
    .map(from => recovery_from(past, from))
}

fn break_from(past: History, from: DayNumber) -> Spell {
  Spell { from, until: past.met.first_from(from) else no_end }
}

fn recovery_from(past: History, from: DayNumber) -> Spell {
  Spell { from, until: past.short.first_from(from) else no_end }
}

proof fn break_lasts(past: History, day: DayNumber) {
  claim (past.standing_on(day) is :short(_))
    == any from in past.short.all { break_from(past, from).covers(day) }
}

proof fn recovery_lasts(past: History, since: DayNumber, day: DayNumber) {
  claim (past.recovered_on(day) == some(since))
    == (past.met.all.has(since)
      and past.recovered_on(since) == some(since)
      and recovery_from(past, since).covers(day))
}

proof fn recoveries_cover(past: History, recoveries: [Spell]) {
  require every since: DayNumber, day: DayNumber {
    has_recovery(recoveries, since, day) == (past.recovered_on(day) == some(since))
  }

  claim every day: DayNumber {
    is_covered(recoveries, day) == (past.recovered_on(day) is not none)
  }

  prove every day: DayNumber {
    if past.recovered_on(day) is some(since) { has_recovery(recoveries, since, day) }
  }

  prove every spell in recoveries {
    every day: DayNumber {
      if spell.covers(day) {
        has_recovery(recoveries, spell.from, day) and past.recovered_on(day) == some(spell.from)
      }
    }
  }
}
