// The stretches of days in which an assumption stood broken, or had recovered from a break.
import time { DayNumber }
import ./history { History }

// `until` is the first day after the spell.
pub data Spell { from: DayNumber, until: Int, is_broken: Bool }

const no_end = Int.max_value()

pub spec fn Spell.covers(self, day: Int) -> Bool { @from <= day < @until }

// A broken spell begins at each check that found the assumption broken, so those may overlap.
pub spec fn are_spells_of(spells: [Spell], past: History) -> Bool {
  (every start: DayNumber, day: DayNumber {
    (past.standing_from(start, day) is :short(_)) == any spell in spells {
      spell.is_broken and spell.from >= start and spell.covers(day)
    }
  })
    and every since: DayNumber, day: DayNumber {
      (past.recovered_on(day) == some(since)) == any spell in spells {
        not spell.is_broken and spell.from == since and spell.covers(day)
      }
    }
}

pub fn spells_of(past: History) -> List<Spell> {
  claim are_spells_of(result, past)

  breaks = past.short.all.map(from => Spell {
    from,
    until: past.met.first_from(from) else no_end,
    is_broken: true,
  })

  recoveries = past.met.all
    .filter(day => past.recovered_on(day) == some(day))
    .map(from => Spell { from, until: past.short.first_from(from) else no_end, is_broken: false })
  breaks + recoveries
}

// The day is in a broken spell, and in no recovery.
pub spec fn is_clear_break(spells: [Spell], day: Int) -> Bool {
  (any spell in spells { spell.is_broken and spell.covers(day) })
    and every spell in spells { spell.is_broken or not spell.covers(day) }
}

// Returns the first day from `start` that's in a broken spell and in no recovery.
pub fn first_clear_break(take spells: List<Spell>, start: DayNumber) -> DayNumber? {
  claim if result is some(first) { first >= start and is_clear_break(old spells, first) }
  claim every day: DayNumber {
    if day >= start and is_clear_break(old spells, day) { result is some(first) and first <= day }
  }

  spells.sort_by_int(spell => spell.from)
  var day: Int = start, broken_until: Int = start
  for spell in spells {
    if spell.from > day {
      if day < broken_until { break }
      day = spell.from
    }

    if spell.is_broken {
      broken_until = max(broken_until, spell.until)
    } else {
      day = max(day, spell.until)
    }
  }

  if day < broken_until { DayNumber.of(day) } else { none }
}
