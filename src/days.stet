// A set of days, in which the nearest to a given day is quick to find.
import time { DayNumber }

pub type Days { pub readonly all: List<DayNumber> }
  claim @all.is_sorted()

pub fn Days.new(take days: List<DayNumber>) -> Days {
  claim every day in old days { result.all.has(day) }
  claim every day in result.all { (old days).has(day) }

  days.sort()
  days.dedup()
  Days { all: days }
}

pub fn Days.count_before(self, start: Int) -> Size {
  claim result <= @all.size and every at, day in @all { (at < result) == (day < start) }

  // Most days that are asked about lie before all of these or after them, and need no search.
  if @all.is_empty() or start <= @all[0] { return 0 }
  if @all[@all.size - 1] < start { return @all.size }
  @all.partition_point(day => day < start)
}

pub fn Days.first_from(self, start: Int) -> DayNumber? {
  claim never panics
  claim if result is some(first) { @all.has(first) and first >= start }
  claim every day in @all {
    if day >= start { result is some(first) and first <= day }
  }

  @all.get(@count_before(start))
}

pub fn Days.last_by(self, end: Int) -> DayNumber? {
  claim never panics
  claim if result is some(last) { @all.has(last) and last <= end }
  claim every day in @all {
    if day <= end { result is some(last) and last >= day }
  }

  latest = try @all.last()
  if latest <= end { latest } else { @all.get(@count_before(end + 1) - 1) }
}
