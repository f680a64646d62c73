// The changes that involve attendants' shifts.
import ./refusal { Refusal }
import ./shift { Shift, Terms }
import ./state { State }

// A new shift starts from no points, so it can only replace one that's over.
pub fn add_shift(edit state: State, attendant: Str, terms: Terms, now: Moment) {
  if terms.ends_at <= max(terms.starts_at, now) { fail Refusal.empty_shift.error() }
  if state.shifts.get(attendant) is some(last) {
    if now < last.terms.ends_at { fail Refusal.shift_not_over.error() }
    if last.job is not none { fail Refusal.still_cleaning.error() }
  }

  state.shifts.put(attendant, Shift(terms))
}
