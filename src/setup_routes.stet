// The routes by which operators describe the airport.
import error
import json { Json }
import tzdata
import server/http { Request, Response, SignedIn, Staff }
import server/verbs { Verbs }
import ./airport { Airline, Area, Minimum, Name, Policy }
import ./quiet_hours { Window }
import ./schedule
import ./state { database }

pub fn add_routes(edit router: http.Router<Text>) {
  router.read("GET /policy", show_policy)

  // allow(mass-assignment): every field of the policy is the operator's to set.
  router.write("PUT /policy", put_policy)
  router.read("GET /areas", list_areas)
  router.write("PUT /areas/:id", put_area)
  router.write("DELETE /areas/:id", remove_area)
  router.read("GET /airlines", list_airlines)
  router.write("PUT /airlines/:id", put_airline)
  router.write("DELETE /airlines/:id", remove_airline)
}

fn show_policy(_: SignedIn<Text>, request: Request) -> Policy {
  database.read(request, state => state.policy)
}

fn put_policy(caller: Staff<Text>, request: Request, policy: Policy) -> Response {
  _ = error.check_field("time_zone", tzdata.load(policy.time_zone), "isn't an IANA time zone")
  database.write(request, caller, (state, tx) => {
    state.policy = policy
    schedule.replan(edit state, tx.now)
    http.json_of(200, policy)
  })
}

type Windows = List<Window> where it.size <= 12, "must have at most 12 windows"

data AreaBody is Json { minimum: Minimum, quiet_hours: Windows = [] }
data AreaView is Json { id: Text, minimum: Int, quiet_hours: List<Window> }
data AreaList is Json { areas: List<AreaView> }

fn area_view(id: Str, area: Area) -> AreaView {
  AreaView { id, minimum: area.minimum, quiet_hours: area.quiet_hours }
}

fn list_areas(_: SignedIn<Text>, request: Request) -> AreaList {
  database.read(request, state => {
    AreaList { areas: state.areas.all().to_list().map(((id, area)) => area_view(id, area)) }
  })
}

fn put_area(caller: Staff<Text>, request: Request, id: Name, body: AreaBody) -> Response {
  database.write(request, caller, (state, tx) => {
    area = Area { minimum: body.minimum, quiet_hours: body.quiet_hours }
    state.areas.put(id, area)
    schedule.replan(edit state, tx.now)
    http.json_of(200, area_view(id, area))
  })
}

fn remove_area(caller: Staff<Text>, request: Request, id: Str) -> Response {
  database.write(request, caller, (state, _) => {
    if not state.areas.has(id) { fail error.not_found() }
    if state.kiosks.all().values().any(kiosk => kiosk.area == id) { fail has_kiosks() }
    state.areas.remove(id)
    http.empty(204)
  })
}

data AirlineBody is Json { minimum: Minimum }
data AirlineView is Json { id: Text, minimum: Int }
data AirlineList is Json { airlines: List<AirlineView> }

fn list_airlines(_: SignedIn<Text>, request: Request) -> AirlineList {
  database.read(request, state => {
    rows = state.airlines.all().to_list()
    AirlineList {
      airlines: rows.map(((id, airline)) => AirlineView { id, minimum: airline.minimum }),
    }
  })
}

fn put_airline(caller: Staff<Text>, request: Request, id: Name, body: AirlineBody) -> Response {
  database.write(request, caller, (state, tx) => {
    state.airlines.put(id, Airline { minimum: body.minimum })
    schedule.replan(edit state, tx.now)
    http.json_of(200, AirlineView { id, minimum: body.minimum })
  })
}

fn remove_airline(caller: Staff<Text>, request: Request, id: Str) -> Response {
  database.write(request, caller, (state, _) => {
    if not state.airlines.has(id) { fail error.not_found() }
    if state.kiosks.all().values().any(kiosk => kiosk.airlines.has(id)) { fail has_kiosks() }
    state.airlines.remove(id)
    http.empty(204)
  })
}

fn has_kiosks() -> error.Error { error.conflict("It still has kiosks.", code: "has_kiosks") }
