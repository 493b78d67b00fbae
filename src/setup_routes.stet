// The routes by which operators describe the airport.
import error
import json { Json }
import tzdata
import server/http { Request, Response, SignedIn, Staff }
import server/verbs { Verbs }
import ./airport { Minimum, Name, Needs, Policy }
import ./quiet_hours { Window }
import ./schedule
import ./state { database }

pub fn add_routes(edit router: http.Router<Text>) {
  router.read("GET /policy", show_policy)

  // allow(mass-assignment): every field of the policy is the operator's to set.
  router.write("PUT /policy", put_policy)
  router.read("GET /areas", list_areas)
  router.write("PUT /areas/:id", put_area)
  router.write("DELETE /areas/:id", remove_area)
  router.read("GET /airlines", list_airlines)
  router.write("PUT /airlines/:id", put_airline)
  router.write("DELETE /airlines/:id", remove_airline)
}

fn show_policy(_: SignedIn<Text>, request: Request) -> Policy {
  database.read(request, state => state.policy)
}

fn put_policy(caller: Staff<Text>, request: Request, policy: Policy) -> Response {
  _ = error.check_field("time_zone", tzdata.load(policy.time_zone), "isn't an IANA time zone")
  database.write(request, caller, (state, tx) => {
    state.policy = policy
    schedule.replan(edit state, tx.now)
    http.json_of(200, policy)
  })
}

type Windows = List<Window> where it.size <= 12, "must have at most 12 windows"

data NeedsBody is Json { minimum: Minimum, quiet_hours: Windows = [], quiet_minimum: Minimum? }

fn NeedsBody.checked(self) -> Needs {
  if @quiet_minimum is some(lower) {
    _ = error.check_field("quiet_minimum", Size.of(@minimum - lower), "can't be above the minimum")
    _ = error.check_field("quiet_minimum", @quiet_hours.get(0)?.from, "needs quiet_hours")
  }

  Needs { minimum: @minimum, quiet_hours: @quiet_hours, quiet_minimum: @quiet_minimum }
}

data NeedsView { id: Text, minimum: Int, quiet_hours: List<Window>, quiet_minimum: Int? }
NeedsView is Json { writes_null = true }

fn view(id: Str, needs: Needs) -> NeedsView {
  NeedsView {
    id,
    minimum: needs.minimum,
    quiet_hours: needs.quiet_hours,
    quiet_minimum: needs.quiet_minimum,
  }
}

data AreaList is Json { areas: List<NeedsView> }

fn list_areas(_: SignedIn<Text>, request: Request) -> AreaList {
  database.read(request, state => {
    AreaList { areas: state.areas.all().to_list().map(((id, area)) => view(id, area)) }
  })
}

fn put_area(caller: Staff<Text>, request: Request, id: Name, body: NeedsBody) -> Response {
  area = body.checked()
  database.write(request, caller, (state, tx) => {
    state.areas.put(id, area)
    schedule.replan(edit state, tx.now)
    http.json_of(200, view(id, area))
  })
}

fn remove_area(caller: Staff<Text>, request: Request, id: Str) -> Response {
  database.write(request, caller, (state, _) => {
    if not state.areas.has(id) { fail error.not_found() }
    if state.kiosks.all().values().any(kiosk => kiosk.area == id) { fail has_kiosks() }
    state.areas.remove(id)
    http.empty(204)
  })
}

data AirlineList is Json { airlines: List<NeedsView> }

fn list_airlines(_: SignedIn<Text>, request: Request) -> AirlineList {
  database.read(request, state => {
    rows = state.airlines.all().to_list()
    AirlineList { airlines: rows.map(((id, airline)) => view(id, airline)) }
  })
}

fn put_airline(caller: Staff<Text>, request: Request, id: Name, body: NeedsBody) -> Response {
  airline = body.checked()
  database.write(request, caller, (state, tx) => {
    state.airlines.put(id, airline)
    schedule.replan(edit state, tx.now)
    http.json_of(200, view(id, airline))
  })
}

fn remove_airline(caller: Staff<Text>, request: Request, id: Str) -> Response {
  database.write(request, caller, (state, _) => {
    if not state.airlines.has(id) { fail error.not_found() }
    if state.kiosks.all().values().any(kiosk => kiosk.airlines.has(id)) { fail has_kiosks() }
    state.airlines.remove(id)
    http.empty(204)
  })
}

fn has_kiosks() -> error.Error { error.conflict("It still has kiosks.", code: "has_kiosks") }
