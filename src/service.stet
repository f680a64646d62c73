// A service: cleaning an occupied room within a window, for a guest who stays on.
import ./refusal { Refusal }
import ./room { Points }

pub type Stage =
  | waiting  // It counts as missed if there's no time left to start it.
  | declined

pub data Service { from: Moment, until: Moment, points: Points, stage: Stage = :waiting }

pub fn check_window(from: Moment, until: Moment, now: Moment) {
  if until <= max(from, now) { fail Refusal.empty_window.error() }
}

// Whether it can still be given out, now or later.
pub fn Service.is_waiting(self, now: Moment) -> Bool {
  @stage is :waiting and max(@from, now) < @until
}
