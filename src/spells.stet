// The stretches of days in which an assumption stood broken, or had recovered from a break.
import time { DayNumber }
import ./history { History }

// `until` is the first day after the spell.
pub data Spell { from: DayNumber, until: Int, is_broken: Bool }

const no_end = Int.max_value()

pub spec fn Spell.covers(self, day: Int) -> Bool { @from <= day < @until }

pub spec fn has_break(spells: [Spell], start: Int, day: Int) -> Bool {
  any spell in spells {
    spell.is_broken and spell.from >= start and spell.covers(day)
  }
}

pub spec fn has_recovery(spells: [Spell], since: Int, day: Int) -> Bool {
  any spell in spells {
    not spell.is_broken and spell.from == since and spell.covers(day)
  }
}

pub spec fn are_spells_of(spells: [Spell], past: History) -> Bool {
  (every start: DayNumber, day: DayNumber {
    has_break(spells, start, day) == (past.standing_from(start, day) is :short(_))
  })
    and every since: DayNumber, day: DayNumber {
      has_recovery(spells, since, day) == (past.recovered_on(day) == some(since))
    }
}

pub fn spells_of(past: History) -> List<Spell> {
  claim are_spells_of(result, past)

  breaks_of(past) + recoveries_of(past)
}

// A spell begins at each check that found the assumption broken, so these may overlap.
fn breaks_of(past: History) -> List<Spell> {
  claim every spell in result { spell.is_broken }
  claim every start: DayNumber, day: DayNumber {
    has_break(result, start, day) == (past.standing_from(start, day) is :short(_))
  } by {
    break_lasts(past, start, day)
  }

  past.short.all.map(from => break_from(past, from))
}

fn recoveries_of(past: History) -> List<Spell> {
  claim every spell in result { not spell.is_broken }
  claim every since: DayNumber, day: DayNumber {
    has_recovery(result, since, day) == (past.recovered_on(day) == some(since))
  } by {
    recovery_lasts(past, since, day)
  }

  past.met.all
    .filter(day => past.recovered_on(day) == some(day))
    .map(from => recovery_from(past, from))
}

fn break_from(past: History, from: DayNumber) -> Spell {
  Spell { from, until: past.met.first_from(from) else no_end, is_broken: true }
}

fn recovery_from(past: History, from: DayNumber) -> Spell {
  Spell { from, until: past.short.first_from(from) else no_end, is_broken: false }
}

proof fn break_lasts(past: History, start: DayNumber, day: DayNumber) {
  claim (past.standing_from(start, day) is :short(_))
    == any from in past.short.all { from >= start and break_from(past, from).covers(day) }
}

proof fn recovery_lasts(past: History, since: DayNumber, day: DayNumber) {
  claim (past.recovered_on(day) == some(since))
    == (past.met.all.has(since)
      and past.recovered_on(since) == some(since)
      and recovery_from(past, since).covers(day))
}

pub spec fn is_covered(spells: [Spell], is_broken: Bool, day: Int) -> Bool {
  any spell in spells { spell.is_broken == is_broken and spell.covers(day) }
}

pub spec fn is_clear_break(spells: [Spell], day: Int) -> Bool {
  is_covered(spells, true, day) and not is_covered(spells, false, day)
}

// Returns the first day from `start` that's in a broken spell and in no recovery.
pub fn first_clear_break(take spells: List<Spell>, start: DayNumber) -> DayNumber? {
  claim if result is some(first) { first >= start and is_clear_break(old spells, first) }
  claim every day: DayNumber {
    if day >= start and is_clear_break(old spells, day) { result is some(first) and first <= day }
  }

  spells.sort_by_int(spell => spell.from)
  var day: Int = start, broken_until: Int = start
  for at, spell in spells {
    // No day before `day` is the answer. Of the spells so far, the recoveries have ended by then,
    // and the breaks last until `broken_until`.
    invariant every earlier: DayNumber {
      if start <= earlier < day { not is_clear_break(spells, earlier) }
    }

    invariant every done in spells[..at] {
      done.from <= day and done.until <= if done.is_broken { broken_until } else { day }
    }

    invariant broken_until == start
      or any done in spells[..at] { done.is_broken and done.until == broken_until }

    if spell.from > day {
      if day < broken_until { break }
      day = spell.from
    }

    if spell.is_broken {
      broken_until = max(broken_until, spell.until)
    } else {
      day = max(day, spell.until)
    }
  }

  if day < broken_until { DayNumber.of(day) } else { none }
}
