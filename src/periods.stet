// A stretch of time, such as a visit or a quiet window.
import sql { Row }

// It includes its start and not its end, so one visit may begin as another ends.
pub data Period is Row { starts_at: Moment, ends_at: Moment }

pub fn Period.contains(self, inner: Period) -> Bool {
  @starts_at <= inner.starts_at and inner.ends_at <= @ends_at
}

pub fn Period.overlaps(self, other: Period) -> Bool {
  @starts_at < other.ends_at and other.starts_at < @ends_at
}
