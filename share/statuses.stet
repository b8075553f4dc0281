// How a check stands, as both the server and the page know it.

// The checklist shows its groups in this order.
pub type Status = failed | reopened | untested | passed

pub type Forecast = reopens | carries_pass | leaves_waiting

// Says what a new candidate that changed these areas would do to a check. One that's already
// waiting isn't reopened again. src/standing_claims.stet proves that the server then agrees.
pub fn Status.forecast(self, covered: [Text], changed: [Text]) -> Forecast {
  is_touched = covered.any(id => changed.has(id))
  match self {
    :passed | :failed if is_touched => :reopens
    :passed => :carries_pass
    else => :leaves_waiting
  }
}
