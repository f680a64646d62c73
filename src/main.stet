// A housekeeping queue for one hotel. routes/ has the HTTP API. plan/ proposes rooms, swaps and
// ready times. desk/, housekeeping.stet and building.stet check and make the changes.
//
// What must never happen, and what stops it:
// - A guest is released to a room that hasn't passed or wasn't held for them, or to only some of
//   their connecting rooms. rules/parties.stet.
// - A late departure queues a room that its next party is in. `departures.post_departure`'s claims.
// - A move is half made, leaves a room out of the queue, or gives a room that hasn't passed, is
//   held or lacks what was promised. rules/parties.stet.
// - A move queues a room that has gone to another party, or erases a fault. rules/parties.stet, and
//   `moves.move_party`'s claims.
// - A guest who has left counts as being in the room again. rules/parties.stet, and
//   `present.present_party`'s claims.
// - An occupied room shows an old fault. rules/rooms.stet.
// - A swap takes away something that was promised. valid.stet, and `swaps.swap_rooms`'s claims.
// - An attendant is given more points than their shift allows. Shift's claim, and
//   rules/shifts.stet.
// - A shift ends before it starts. rules/shifts.stet.
// - A room is held for two parties, or two attendants have one room. valid.stet.
// - An attendant is sent to a closed door too soon. rules/rooms.stet.
// - A service changes its room's status, and so leads to a pass or a release. rules/services.stet.
// - An attendant is sent to a service outside its window, or to one that was declined.
//   rules/services.stet.
// - An attendant is sent to strip a room while another is servicing it. Room's `where`, and
//   rules/services.stet.
// - A closed door is forgotten. rules/rooms.stet, and `dispatch.next_room`'s claims.
// - A room is left for one that could wait much longer. `priority.choose`'s claims.
// - An attendant can't get past a room that they handed back. `dispatch.next_room`'s claims.
// - The desk is offered a swap that it can't make, or that keeps a party waiting. offers.stet, and
//   the tests of plan.stet and matching.stet.
// - A family is steered to rooms with more cleaning left. offers.stet, and matching.tests.
// - The lobby is passed over for a later party. matching.tests.
// - The hotel has no manager, or one who was removed still gets in. `accounts.remove_staff`, the
//   limits in package.stet, and routes/accounts.tests.
// - An attendant or an inspector learns a guest's name. privacy.stet, and a test in main.tests.

import cores
import settings
import system
import server/auth
import server/config
import server/http
import server/members
import server/saved_state
import ./routes/outlook
import ./routes/swaps
import ./routes/arrivals
import ./routes/inspections
import ./routes/cleaning
import ./routes/services
import ./routes/shifts
import ./access { Role }
import ./routes/accounts
import ./routes/rooms
import ./privacy
import ./state { database }

fn add_routes(edit router: http.Router<Text>) {
  accounts.add_routes(edit router)
  rooms.add_routes(edit router)
  shifts.add_routes(edit router)
  cleaning.add_routes(edit router)
  services.add_routes(edit router)
  inspections.add_routes(edit router)
  arrivals.add_routes(edit router)
  swaps.add_routes(edit router)
  outlook.add_routes(edit router)
  router.health("/healthz", () => true)
}

fn sign_in(request: http.SignInRequest) -> auth.SignIn<Text> {
  members.identify_caller(request, database.members())
}

fn main() {
  system.private_file_modes()  // so that this machine's other users can't read what it saves
  host = settings.host("HOST") else "127.0.0.1"
  port = settings.port("PORT") else 8080
  http_config = http.Config {
    max_body: 65_536,
    staff_role: Role.manager.rank,
    logged_params: ["id", "number"],
  }

  // Check the settings first, since opening the data may upgrade it, and that can't be undone.
  http_config.validate(host)
  with saved_state.Store = database.open() {
    members.add_admin_from_env("MANAGER_NAME", "MANAGER_PASSWORD", database, Role.manager.rank)
    cores.each(config.core_count(port), _ => {
      http.serve(
        host,
        port,
        http_config,
        sign_in,
        http.coded_errors,
        add_routes,
        store: database.upkeep(),
      )
    })
  }
}
