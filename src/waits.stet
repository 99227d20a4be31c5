// When a link started and when its wait ends, by the evidence up to a given day.
import time { DayNumber }
import ./chain { Link }
import ./days { Days }
import ./history { History, Standing }

// The history of each of a project's results and assumptions.
pub data Histories { by_key: Map<Text, History> }

const no_history = History([])

pub fn Histories.of(self, key: Str) -> read History { @by_key.get(key) else no_history }
pub fn Histories.standing(self, key: Str, day: Int) -> Standing { @of(key).standing_on(day) }

pub spec fn Histories.ends_by(self, day: Int) -> Bool {
  every _, past in @by_key {
    every seen in past.readings { seen.day <= day }
  }
}

pub spec fn Histories.fits(self, calendar: Days) -> Bool {
  every _, past in @by_key {
    every seen in past.readings { calendar.all.has(seen.day) }
  }
}

// Returns the days on which anything was observed.
pub fn Histories.calendar(self) -> Days {
  claim @fits(result)

  var observed = List<DayNumber>()
  for _, past in @by_key {
    invariant every key, done in @by_key {
      _rest.has(key) or every seen in done.readings { observed.has(seen.day) }
    }

    observed.append(past.readings.map(seen => seen.day))
  }

  Days(observed)
}

// Returns the day by which the link's required results were all achieved, or none unless they all
// still were on `day`.
pub fn Histories.started_on(self, link: Link, day: Int) -> DayNumber? {
  claim never panics
  claim (result is not none) == every key in link.requires { @standing(key, day) is :met(_) }
  claim if result is some(start) {
    (every key in link.requires { @standing(key, day) is :met(since) and since <= start })
      and any key in link.requires { @standing(key, day) == :met(start) }
  }

  var latest: DayNumber? = none
  for at, key in link.requires {
    invariant every done in link.requires[..at] {
      @standing(done, day) is :met(since) and latest is some(start) and since <= start
    }

    // It's one of those days, and not just a bound on them.
    invariant if latest is some(start) {
      any done in link.requires[..at] { @standing(done, day) == :met(start) }
    }

    since = try @standing(key, day).met_since()
    latest = max(since, latest else since)
  }

  latest
}

// How an assumption stood for a link. A check from before the link started doesn't count.
pub spec fn Histories.assumed(self, link: Link, key: Str, day: Int) -> Standing {
  if @started_on(link, day) is some(start) {
    @of(key).standing_from(start, day)
  } else {
    :unmeasured
  }
}

// Returns the day on which the link's waiting period ends, or none unless it had started by `day`.
// An assumption that broke and then recovered starts the wait again.
pub fn Histories.wait_ends(self, link: Link, day: Int) -> Int? {
  claim never panics
  claim (result is not none) == (@started_on(link, day) is not none)
  claim if result is some(end) {
    @started_on(link, day) is some(start) and start + link.delay_days <= end
  }

  claim if result is some(end) {
    every key in link.assumes {
      if @of(key).recovered_on(day) is some(since) { since + link.delay_days <= end }
    }
  }

  // It ends no later than those two bounds demand.
  claim if result is some(end) {
    (@started_on(link, day) is some(start) and start + link.delay_days == end)
      or any key in link.assumes {
        @of(key).recovered_on(day) is some(since) and since + link.delay_days == end
      }
  }

  // If an assumption held on `day`, no day on which it had been seen broken counts toward the wait.
  claim if result is some(end) {
    every key in link.assumes {
      every seen in @of(key).seen_by(day) {
        if @standing(key, day) is :met(_) and not seen.is_met { seen.day + link.delay_days < end }
      }
    }
  }

  @wait_from(link, try @started_on(link, day), day)
}

// The same, for a caller who already knows when the link started.
pub fn Histories.wait_from(self, link: Link, start: DayNumber, day: Int) -> Int {
  recoveries = link.assumes.filter_map(key => @of(key).recovered_on(day))
  link.delay_days + max(start, recoveries.max() else start)
}

// A link that had started stood the same way on each day from its start.
pub proof fn started_throughout(past: Histories, link: Link, earlier: Int, day: Int) {
  claim if past.started_on(link, day) is some(start) and start <= earlier <= day {
    past.started_on(link, earlier) == some(start)
  }

  if past.started_on(link, day) is some(start) and start <= earlier <= day {
    prove every key in link.requires { past.standing(key, earlier) == past.standing(key, day) }
  }
}
