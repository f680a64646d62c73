// A service: cleaning an occupied room within a window, for a guest who stays on.
import ./refusal { Refusal }
import ./room { Points }

pub data HandBack { attendant: Text, at: Moment }

pub type Stage =
  | waiting(HandBack?)  // It counts as missed if there's no time left to start it.
  | under_way(attendant: Text)
  | done
  | declined

pub data Service { from: Moment, until: Moment, points: Points, stage: Stage = :waiting(none) }

pub fn check_window(from: Moment, until: Moment, now: Moment) {
  if until <= max(from, now) { fail Refusal.empty_window.error() }
}

// Whether it can still be given out, now or later.
pub fn Service.is_waiting(self, now: Moment) -> Bool {
  @stage is :waiting(_) and max(@from, now) < @until
}

pub fn Service.is_open(self, now: Moment) -> Bool {
  @stage is :waiting(_) and @from <= now < @until
}
