// Measures the time that has passed, for rules that mustn't come out too short.

// A reading of both clocks. The date may be set back, and the other stands still while the machine
// sleeps.
pub data Instant { date: Moment, monotonic: MonotonicTime }

pub fn now() -> Instant { Instant { date: Clock.now(), monotonic: Clock.monotonic() } }

pub fn Instant.since(self, earlier: Instant) -> Duration {
  max(@date - earlier.date, @monotonic - earlier.monotonic)
}
