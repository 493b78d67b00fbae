// The routes for entering kiosks and looking at them.
import error
import json { Json }
import server/http { Request, Response, SignedIn, Staff }
import server/verbs { Verbs }
import ./airport { Name }
import ./kiosks { Credential, Dates, Kiosk, Status }
import ./retries
import ./schedule
import ./state { database, State }

pub fn add_routes(edit router: http.Router<Text>) {
  router.read("GET /kiosks", list)
  router.read("GET /kiosks/:id", show)
  router.write("POST /kiosks", add)
  router.write("PUT /kiosks/:id", update)
  router.write("DELETE /kiosks/:id", remove)
}

pub data RenewalView is Json { credential: Credential, due_by: Moment }

pub data KioskView {
  id: Text,
  area: Text,
  airlines: List<Text>,
  out_of_order: Bool,
  status: Status,
  credential: Credential?,
  renewal: RenewalView?,
  failed_renewals: Int,
  retry_at: Moment?,
}

pub KioskView is Json { writes_null = true }

data KioskList is Json { kiosks: List<KioskView> }

pub fn view(id: Str, kiosk: Kiosk, now: Moment) -> KioskView {
  renewal = match kiosk.standing {
    :switching(renewal) => some(RenewalView { credential: renewal.new, due_by: renewal.due_by })
    else => none
  }

  KioskView {
    id,
    area: kiosk.area,
    airlines: kiosk.airlines.keys(),
    out_of_order: kiosk.is_out_of_order,
    status: kiosk.status(now),
    credential: kiosk.credential(),
    renewal,
    failed_renewals: kiosk.failed_renewals,
    retry_at: retries.retry_at(kiosk, now),
  }
}

fn list(_: SignedIn<Text>, request: Request) -> KioskList {
  now = Clock.now()
  database.read(request, state => {
    KioskList { kiosks: state.kiosks.all().to_list().map(((id, kiosk)) => view(id, kiosk, now)) }
  })
}

fn show(_: SignedIn<Text>, request: Request, id: Str) -> KioskView {
  now = Clock.now()
  database.read(request, state => view(id, error.found(state.kiosks.get(id)), now))
}

type AirlineIds = List<Name> where it.size <= 100, "must have at most 100 airlines"

data InstalledCredential is Json { serial: Name, issued_at: Moment, expires_at: Moment }

data NewKiosk is Json {
  id: Name,
  area: Name,
  airlines: AirlineIds,
  credential: InstalledCredential?,
}

fn add(caller: Staff<Text>, request: Request, new: NewKiosk) -> Response {
  database.write(request, caller, (state, tx) => {
    if state.kiosks.has(new.id) { fail error.conflict("That id is in use.", code: "id_taken") }
    var kiosk = Kiosk { area: new.area, airlines: Set.of(new.airlines), standing: :lacks }
    check_groups_exist(state, kiosk)
    if new.credential is some(installed) {
      kiosk.standing = :holds(accept_credential(state, installed, tx.now))
    }

    state.kiosks.insert(new.id, kiosk)
    schedule.replan(edit state, tx.now)
    http.json_of(201, view(new.id, kiosk, tx.now))
  })
}

fn check_groups_exist(state: State, kiosk: Kiosk) {
  error.check(state.areas.has(kiosk.area), "Enter its area first.", code: "unknown_area")
  has_airlines = kiosk.airlines.all(airline => state.airlines.has(airline))
  error.check(has_airlines, "Enter its airlines first.", code: "unknown_airline")
}

fn accept_credential(state: State, installed: InstalledCredential, now: Moment) -> Credential {
  spec dates = Dates { issued_at: installed.issued_at, expires_at: installed.expires_at }
  claim if succeeds {
    result.serial == installed.serial and result.dates() == dates
  }

  // The rules would be kept by refusing everything, so this says that a good credential gets in.
  claim succeeds
    == (installed.issued_at <= now
      and 0s < installed.expires_at - installed.issued_at <= 24h * state.policy.max_lifetime_days
      and state.withdrawals.row(installed.serial) is none
      and (state.retired.row(installed.serial) is none
        or state.retired.row(installed.serial) == dates)
      and every id: Text {
        every held: Credential { not state.holds(id, held) or held.serial != installed.serial }
      })

  InstalledCredential { serial, issued_at, expires_at } = installed
  credential = Credential { serial, issued_at, expires_at }
  error.check(
    issued_at <= now and issued_at < expires_at,
    "A credential has to have been issued already, and before it expires.",
    code: "bad_dates",
  )

  error.check(
    credential.lifetime() <= state.policy.max_lifetime(),
    "The credential lasts longer than the maximum lifetime.",
    code: "over_max_lifetime",
  )

  if state.holder(serial) is not none {
    fail error.conflict("Another kiosk has that serial.", code: "serial_taken")
  }

  if state.withdrawals.has(serial) {
    fail error.conflict("That credential has been withdrawn.", code: "serial_withdrawn")
  }

  if state.is_redated(credential) {
    fail error.conflict("That serial is on record with other dates.", code: "dates_changed")
  }

  credential
}

// This has no credential, since only a renewal can change that.
data KioskBody is Json { area: Name, airlines: AirlineIds, out_of_order: Bool }

fn update(caller: Staff<Text>, request: Request, id: Str, body: KioskBody) -> Response {
  database.write(request, caller, (state, tx) => {
    var kiosk = error.found(state.kiosks.get(id))
    kiosk.area = body.area
    kiosk.airlines = Set.of(body.airlines)
    kiosk.is_out_of_order = body.out_of_order
    check_groups_exist(state, kiosk)
    state.put_kiosk(id, kiosk)
    schedule.replan(edit state, tx.now)
    http.json_of(200, view(id, kiosk, tx.now))
  })
}

fn remove(caller: Staff<Text>, request: Request, id: Str) -> Response {
  database.write(request, caller, (state, tx) => {
    if not state.kiosks.has(id) { fail error.not_found() }
    state.remove_kiosk(id)
    schedule.replan(edit state, tx.now)
    http.empty(204)
  })
}
