// Tells which came first of things that happened in different windows. The clock alone can't,
// since it gets set, and the time since the machine started begins again at each restart.

// `started` is when the machine started, by the clock as it was then set.
pub data Stamp { started: Moment = Moment.epoch(), uptime: Duration = 0s }

// The two clocks aren't read at quite the same time.
const leeway = 1s

pub fn Stamp.now() -> Stamp {
  uptime = Clock.monotonic_micros() * 1us
  Stamp { started: Clock.now() - uptime, uptime }
}

// The other two are one window's. This is false if it can't be told, as when the clock was set both
// before and after this stamp.
pub fn Stamp.is_between(self, earlier: Stamp, later: Stamp) -> Bool {
  earlier.uptime < @uptime <= later.uptime and (@shares_start(earlier) or @shares_start(later))
}

// This is false if it can't be told, as when the clock was set in between.
pub fn Stamp.is_before(self, later: Stamp) -> Bool {
  @uptime < later.uptime and @shares_start(later)
}

fn Stamp.shares_start(self, other: Stamp) -> Bool { (@started - other.started).abs() < leeway }
