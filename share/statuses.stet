// How a check stands, as both the server and the page know it.

// The checklist shows its groups in this order.
pub type Status = failed | reopened | untested | passed

// A check stands as the worst of its platforms does.
pub fn worst(statuses: [Status]) -> Status {
  Status.all.first_where(it => statuses.has(it)) else panic("every check has at least one line")
}

pub type Forecast = reopens | carries_pass | leaves_waiting

// Says what a new candidate that changed these areas would do to a check. One that's already
// waiting isn't reopened again, unless that's only for an edit, since its row would then name the
// candidate. src/standing_claims.stet proves that the server agrees.
pub fn Status.forecast(
  self,
  is_reopened_by_edit: Bool,
  covered: [Text],
  changed: [Text],
) -> Forecast {
  is_touched = covered.any(id => changed.has(id))
  match self {
    :passed | :failed if is_touched => :reopens
    :reopened if is_reopened_by_edit and is_touched => :reopens
    :passed => :carries_pass
    else => :leaves_waiting
  }
}
