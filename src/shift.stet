// An attendant's shift, and the points that it allows.
import server/store
import ./refusal { Refusal }
import ./room { Floor, Points }

pub type Allowance = Int where 0 <= it <= 10_000

pub fn time_to_clean(points: Points) -> Duration { 10m * points }

// The room that an attendant is cleaning.
pub data Job { room: Text, points: Points, started_at: Moment }

pub fn Job.expected_end(self) -> Moment { @started_at + time_to_clean(@points) }

// What the manager decides about a shift.
pub data Terms { starts_at: Moment, ends_at: Moment, max_points: Allowance }

pub fn Terms.covers(self, time: Moment) -> Bool { @starts_at <= time < @ends_at }

pub type Shift {
  pub readonly terms: Terms,
  pub readonly points_done: Allowance = 0,
  pub readonly job: Job? = none,
  pub readonly floor: Floor? = none,  // where they were last sent
}
  claim @points_done + (@job?.points else 0) <= @terms.max_points

pub Shift is store.Row

pub fn Shift.new(terms: Terms) -> Shift { Shift { terms } }

pub fn Shift.points_assigned(self) -> Int { @points_done + (@job?.points else 0) }

pub fn Shift.points_left(self) -> Int { @terms.max_points - @points_assigned() }

pub fn Shift.amend(edit self, terms: Terms) {
  claim @points_done == old @points_done and @job == old @job
  claim succeeds
    == (terms.starts_at < terms.ends_at
      and @points_done + (@job?.points else 0) <= terms.max_points)
  claim @terms == if succeeds { terms } else { old @terms }

  if terms.ends_at <= terms.starts_at { fail Refusal.empty_shift.error() }
  if terms.max_points < @points_assigned() { fail Refusal.over_points.error() }
  @terms = terms
}

pub fn Shift.assign(edit self, job: Job, floor: Floor) {
  claim succeeds == (old @job is none and old @points_done + job.points <= @terms.max_points)
  claim if succeeds { @job == job and @points_done == old @points_done }

  if @job is not none { fail Refusal.still_cleaning.error() }
  if job.points > @points_left() { fail Refusal.over_points.error() }
  @job = job
  @floor = floor
}

pub fn Shift.finish_job(edit self) {
  claim @points_assigned() == (old self).points_assigned()

  @points_done = @points_assigned()
  @job = none
}

// A room that wasn't cleaned doesn't count toward the shift's points.
pub fn Shift.drop_job(edit self) { @job = none }

// When to give up on a room that its attendant went home without reporting.
pub fn Shift.abandoned_at(self) -> Moment? {
  @job.map(job => max(@terms.ends_at, job.expected_end()) + 1h)
}
