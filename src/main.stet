// A front desk service for escorted visitors. NOTES.md lists the rules that must always hold.
import cores
import settings
import system
import tzdata
import server/auth
import server/config
import server/http
import server/members
import server/saved_state
import ./access { Role }
import ./accounts
import ./building
import ./door_keys
import ./doors
import ./evacuations
import ./exits { ExitLog, Exits }
import ./front_desk
import ./handovers
import ./muster { Muster }
import ./passes
import ./privacy
import ./readers
import ./reports
import ./staff
import ./state { database, State }
import ./turns { CloseIfSlow, Reading, ReadMark }

// Only a badge puts someone on the roll call, and only a badge, a sign-out, a check-out or the
// closing of an evacuation takes them off. Each of those has a claim that it moves nobody else.
claim never uses State.record_inside except [doors.swipe, exits.catch_up]

claim never uses State.record_outside except [
  doors.swipe,
  evacuations.finish,
  exits.catch_up,
  front_desk.sign_out,
  passes.check_out,
]

// A badge only counts if a reader has reported it.
claim never uses doors.swipe except [readers.swipe]
claim never uses exits.catch_up except [readers.swipe]
claim never uses Exits.add except [readers.swipe]

// Only a tick makes someone safe, and only a closing ends an evacuation.
claim never uses Muster.tick_off except [evacuations.tick_off]
claim never uses Muster.close except [evacuations.finish]

// A tick's age is checked in the change that makes it, however long that has waited.
claim before Muster.tick_off(_, _, _) inside saved_state.Database<State>.write {
  turns.check_in_turn returned _
}

// An account is only changed with a permission that access.permission_over gave for that account,
// or with the library's own, which covers just the lower roles.
claim never uses members.allowed_by_app except [access.permission_over]
claim before members.disable(_, id, permission, _) { is_given_for(id, permission) }
claim before members.enable(_, id, permission, _) { is_given_for(id, permission) }
claim before members.set_role(_, id, _, permission, _) { is_given_for(id, permission) }
claim before members.set_password(_, id, _, permission, _) { is_given_for(id, permission) }

spec fn is_given_for(id: Str, permission: members.Permission) -> Bool {
  (any access.permission_over(_, _, target) returned given {
    target == id and identical(given, permission)
  }) or any members.as_staff(_) returned given { identical(given, permission) }
}

fn add_routes(edit router: http.Router<Text>) {
  accounts.add_routes(edit router)
  staff.add_routes(edit router)
  building.add_routes(edit router)
  door_keys.add_routes(edit router)
  readers.add_routes(edit router)
  passes.add_routes(edit router)
  handovers.add_routes(edit router)
  front_desk.add_routes(edit router)
  reports.add_routes(edit router)
  evacuations.add_routes(edit router)
  router.background(turns.follow_reading)
  router.health("/healthz", () => true)
}

fn sign_in(request: http.SignInRequest) -> auth.SignIn<Text> {
  members.identify_caller(request, database.members())
}

fn main() {
  system.private_file_modes()  // so that this machine's other users can't read what it saves
  host = settings.host("HOST") else "127.0.0.1"
  port = settings.port("PORT") else 8080
  office_zone = settings.parsed("TIME_ZONE", tzdata.load, "a zone such as Europe/Berlin")
    else fail settings.invalid(
      "TIME_ZONE",
      "is required, since passes end at the office's midnight",
    )
  http_config = http.Config {
    max_body: 65_536,
    logged_params: ["id"],
    staff_role: Role.admin.rank,

    // A queue would let a swipe overtake a tick (turns.stet). So as many calls run as there are
    // connections and memory for, and the rest get 503. Swipes have slots of their own.
    // `max_running` is meant to be out of reach, so expect each start to log that it was lowered.
    max_running: 1_000_000,
    max_queued: 0,

    // Each core has its own ReadMark, and has to run `turns.follow_reading` to move it. Otherwise
    // just one would, and the others would refuse every tick.
    background_per_core: true,
  }

  // Check the settings first, since opening the data may upgrade it, and that can't be undone.
  http_config.validate(host)
  with saved_state.Store = database.open(), settings.Given = settings.give(office_zone) {
    staff.add_owner()
    with Exits = ExitLog(database.state()),
        settings.Given = settings.give(staff.find_named_owner()) {
      cores.each(config.core_count(port), _ => {
        with Reading = ReadMark() {
          http.serve(
            host,
            port,
            http_config,
            sign_in,
            turns.coded_errors,
            add_routes,
            store: database.upkeep(),
            order: CloseIfSlow {},
          )
        }
      })
    }
  }
}
