// The rules on a room's service.
import /src/room { Room }
import /src/service { HandBack, Service }
import /src/state { State }

// The only change that touches both is a departure's, which removes a service that nobody is at.
pub fn services_leave_status_alone(before: State, after: State) -> Bool {
  after.rooms.all_changes(before.rooms, (_, was, is_now) => {
    room = is_now else return true
    was?.service == room.service
      or was?.status == room.status
      or (room.service is none
        and was?.service?.stage is not some(:under_way(_))
        and room.status is :queued(_, :departure) | :cleaning(_))
  })
}

pub fn services_move_in_order(before: State, after: State, now: Moment) -> Bool {
  after.rooms.all_changes(before.rooms, (_, was, is_now) => {
    room = is_now else return true
    if was?.service == room.service { return true }

    last = was?.service else return is_new_service(room, now)
    service = room.service else return may_be_removed(last, room)
    if service.stage is :waiting(_) and last.stage is not :under_way(_) {
      return is_new_service(room, now)
    }

    is_service_step(last, service, now)
      and not (service.stage is :waiting(_) and leaves_before(room, service.until))
  })
}

// This mustn't call `Room.has_guest_until`, which it checks.
fn leaves_before(room: Room, time: Moment) -> Bool { room.status is :queued(at, _) and at < time }

fn is_new_service(room: Room, now: Moment) -> Bool {
  room.service is some(Service { from, until, stage: :waiting(none), .. })
    and from < until
    and now < until
    and not leaves_before(room, until)
}

fn may_be_removed(service: Service, room: Room) -> Bool {
  room.status is :cleaning(_)
    or (service.stage is :waiting(_) | :under_way(_) and leaves_before(room, service.until))
}

// Whether a service may go straight from one stage to another.
fn is_service_step(was: Service, service: Service, now: Moment) -> Bool {
  is_door_closed = service.stage is :waiting(none) and service.from == now + 30m
  if service.from != was.from and not is_door_closed { return false }
  if service.until != was.until or service.points != was.points { return false }

  match (was.stage, service.stage) {
    (:waiting(_), :under_way(_)) => was.from <= now < was.until
    (:waiting(_), :declined) => was.from < was.until and now < was.until
    (:under_way(who), :waiting(some(hand_back))) => hand_back
      == HandBack { attendant: who, at: now }
    (:under_way(_), :waiting(none) | :done | :declined) => true
    else => false
  }
}

// Anyone else can only put it back as it was, or decline it.
pub fn services_are_reported_by_their_attendants(
  before: State,
  after: State,
  user_id: Str,
) -> Bool {
  after.rooms.all_changes(before.rooms, (_, was, is_now) => {
    last = was?.service else return true
    :under_way(attendant) = last.stage else return true
    service = is_now?.service else return true
    attendant == user_id
      or (service.from == last.from and service.stage is not :done | :waiting(some(_)))
  })
}

// Whether no service is asked for, or is removed or declined unless this user is at it or is given
// its room.
pub fn no_desk_work_on_services(before: State, after: State, user_id: Str) -> Bool {
  after.rooms.all_changes(before.rooms, (_, was, is_now) => {
    room = is_now else return true
    if was?.service?.stage is some(:under_way(attendant)) {
      return attendant == user_id or room.service?.stage is not some(:declined)
    }

    was?.service == room.service or room.attendant() == user_id
  })
}
