// The routes for attendants' shifts. A shift goes by its attendant's id.
import json { Json }
import server/http { Request, Response }
import server/jobs
import server/verbs { Verbs }
import /src/access { AnyStaff, Manager, Role }
import /src/housekeeping
import /src/refusal { Refusal }
import /src/shift { Allowance, Shift, Terms }
import /src/state { database }
import ./times { Time }

pub fn add_routes(edit router: http.Router<Text>) {
  router.read("GET /shifts", list_shifts)
  router.write("POST /shifts", add_shift)
  router.write("PATCH /shifts/:id", amend_shift)

  router.background(() => {
    jobs.when_due(
      database,
      state => state.shifts.times(it => it.abandoned),
      (state, tx, attendant) => { housekeeping.take_back_room(edit state, attendant, tx.now) },
    )
  })
}

data ShiftView is Json {
  attendant: Text,
  starts_at: Moment,
  ends_at: Moment,
  max_points: Int,
  points_assigned: Int,
  room: Text?,
}

fn view_of(attendant: Str, shift: Shift) -> ShiftView {
  Terms { starts_at, ends_at, max_points } = shift.terms
  points_assigned = shift.points_assigned()
  ShiftView { attendant, starts_at, ends_at, max_points, points_assigned, room: shift.job?.room }
}

data ShiftList is Json { shifts: List<ShiftView> }

fn list_shifts(_: AnyStaff, request: Request) -> ShiftList {
  database.read(request, state => {
    ShiftList { shifts: state.shifts.all().to_list().map(((id, shift)) => view_of(id, shift)) }
  })
}

data NewShift is Json { attendant: Text, starts_at: Time?, ends_at: Time, max_points: Allowance }

fn add_shift(caller: Manager, request: Request, form: NewShift) -> Response {
  NewShift { attendant, starts_at, ends_at, max_points } = form
  database.write(request, caller, (state, tx) => {
    if tx.members.get(attendant)?.role != Role.attendant.rank {
      fail Refusal.no_such_attendant.error()
    }

    terms = Terms { starts_at: starts_at else tx.now, ends_at, max_points }
    housekeeping.add_shift(edit state, attendant, terms, tx.now)
    http.json_of(201, view_of(attendant, state.shift(attendant)))
  })
}

data ShiftChanges is Json { starts_at: Time?, ends_at: Time?, max_points: Allowance? }

fn amend_shift(caller: Manager, request: Request, id: Str, changes: ShiftChanges) -> Response {
  database.write(request, caller, (state, _) => {
    var shift = state.shift(id)
    starts_at = changes.starts_at else shift.terms.starts_at
    ends_at = changes.ends_at else shift.terms.ends_at
    max_points = changes.max_points else shift.terms.max_points
    shift.amend(Terms { starts_at, ends_at, max_points })
    state.shifts.put(id, shift)
    http.json_of(200, view_of(id, shift))
  })
}
