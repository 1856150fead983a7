// A tuner's working time: their weekly hours plus overtime, less leave. Nothing here reads the
// database or the clock.
import json { Json }
import sql { Row }
import ./periods { Period }

pub type EntryKind = leave | overtime
pub EntryKind is Json
pub EntryKind is Row

pub data Entry is Row { kind: EntryKind, period: Period }

pub type WorkingTime { on: List<Period>, off: List<Period> }
  claim every i in 0..@on.size {
    every j in 0..i { @on[j].starts_at <= @on[i].starts_at }
  }

pub spec fn WorkingTime.includes(self, at: Moment) -> Bool {
  is_in(@on, at) and not is_in(@off, at)
}

spec fn is_in(periods: [Period], at: Moment) -> Bool {
  any period in periods { period.starts_at <= at < period.ends_at }
}

spec fn is_on(kind: EntryKind, entries: [Entry], at: Moment) -> Bool {
  any entry in entries {
    entry.kind == kind and entry.period.starts_at <= at < entry.period.ends_at
  }
}

pub fn WorkingTime.new(weekly: [Period], entries: [Entry]) -> WorkingTime {
  claim every at: Moment {
    result.includes(at)
      == ((is_in(weekly, at) or is_on(:overtime, entries, at)) and not is_on(:leave, entries, at))
  }

  on = copy weekly + periods_of(:overtime, entries)
  WorkingTime { on: by_start(on), off: periods_of(:leave, entries) }
}

fn periods_of(kind: EntryKind, entries: [Entry]) -> List<Period> {
  claim every at: Moment { is_in(result, at) == is_on(kind, entries, at) }

  entries.filter(entry => entry.kind == kind).map(entry => entry.period)
}

fn by_start(periods: [Period]) -> List<Period> {
  claim every at: Moment { is_in(result, at) == is_in(periods, at) }

  periods.sorted_by(period => period.starts_at)
}

pub fn WorkingTime.covers(self, visit: Period) -> Bool {
  // It goes by moments, so periods that touch or overlap join.
  claim result == every at: Moment {
    if visit.starts_at <= at < visit.ends_at { @includes(at) }
  }

  for leave in @off {
    shared = max(leave.starts_at, visit.starts_at)
    if shared < min(leave.ends_at, visit.ends_at) { return false }
  }

  var reached = visit.starts_at
  for i, period in @on {
    invariant every done in @on[..i] { done.ends_at <= reached }
    invariant every at: Moment {
      if visit.starts_at <= at < reached { is_in(@on, at) }
    }

    if reached < period.starts_at { break }
    reached = max(reached, period.ends_at)
  }

  // The periods are sorted, so no later one can fill the gap that begins here.
  prove not @includes(reached)
  reached >= visit.ends_at
}
