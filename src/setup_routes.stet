// The routes by which operators describe the airport.
import error
import json { Json }
import tzdata
import server/http { Request, Response, SignedIn, Staff }
import server/store
import server/verbs { Verbs }
import ./airport { Group, Minimum, Name, Needs, Policy }
import ./quiet_hours { Window }
import ./schedule
import ./state { database }

pub fn add_routes(edit router: http.Router<Text>) {
  router.read("GET /policy", show_policy)

  // allow(mass-assignment): every field of the policy is the operator's to set.
  router.write("PUT /policy", put_policy)
  router.read("GET /areas", list_areas)
  router.write("PUT /areas/:id", put_area)
  router.write("DELETE /areas/:id", remove_area)
  router.read("GET /airlines", list_airlines)
  router.write("PUT /airlines/:id", put_airline)
  router.write("DELETE /airlines/:id", remove_airline)
}

fn show_policy(_: SignedIn<Text>, request: Request) -> Policy {
  database.read(request, state => state.policy)
}

fn put_policy(caller: Staff<Text>, request: Request, policy: Policy) -> Response {
  _ = error.check_field("time_zone", tzdata.load(policy.time_zone), "isn't an IANA time zone")
  database.write(request, caller, (state, tx) => {
    state.policy = policy
    schedule.replan(edit state, tx.now)
    http.json_of(200, policy)
  })
}

// ## Areas and airlines

type Windows = List<Window> where it.size <= 12, "must have at most 12 windows"

data NeedsBody is Json { minimum: Minimum, quiet_hours: Windows = [], quiet_minimum: Minimum? }

fn NeedsBody.checked(self) -> Needs {
  if @quiet_minimum is some(lower) {
    check_quiet_minimum(lower <= @minimum, "can't be above the minimum")
    check_quiet_minimum(not @quiet_hours.is_empty(), "needs quiet_hours")
  }

  Needs { minimum: @minimum, quiet_hours: @quiet_hours, quiet_minimum: @quiet_minimum }
}

// `error.check` wouldn't name the field in its 400. `check_field` does, but it tests an optional.
fn check_quiet_minimum(is_fine: Bool, problem: Literal) {
  _ = error.check_field("quiet_minimum", if is_fine { some(()) } else { none }, problem)
}

data NeedsView { id: Text, minimum: Int, quiet_hours: List<Window>, quiet_minimum: Int? }
NeedsView is Json { writes_null = true }

fn view(id: Str, needs: Needs) -> NeedsView {
  NeedsView {
    id,
    minimum: needs.minimum,
    quiet_hours: needs.quiet_hours,
    quiet_minimum: needs.quiet_minimum,
  }
}

fn views(groups: store.Table<Text, Needs>) -> List<NeedsView> {
  groups.all().to_list().map(((id, needs)) => view(id, needs))
}

data AreaList is Json { areas: List<NeedsView> }
data AirlineList is Json { airlines: List<NeedsView> }

fn list_areas(_: SignedIn<Text>, request: Request) -> AreaList {
  database.read(request, state => AreaList { areas: views(state.areas) })
}

fn list_airlines(_: SignedIn<Text>, request: Request) -> AirlineList {
  database.read(request, state => AirlineList { airlines: views(state.airlines) })
}

fn put_area(caller: Staff<Text>, request: Request, id: Name, body: NeedsBody) -> Response {
  put_group(caller, request, :area(id), body.checked())
}

fn put_airline(caller: Staff<Text>, request: Request, id: Name, body: NeedsBody) -> Response {
  put_group(caller, request, :airline(id), body.checked())
}

fn put_group(caller: Staff<Text>, request: Request, group: Group, needs: Needs) -> Response {
  database.write(request, caller, (state, tx) => {
    state.table_for(group).put(group.id(), needs)
    schedule.replan(edit state, tx.now)
    http.json_of(200, view(group.id(), needs))
  })
}

fn remove_area(caller: Staff<Text>, request: Request, id: Str) -> Response {
  remove_group(caller, request, :area(id))
}

fn remove_airline(caller: Staff<Text>, request: Request, id: Str) -> Response {
  remove_group(caller, request, :airline(id))
}

// It has no kiosks, so the plan doesn't change.
fn remove_group(caller: Staff<Text>, request: Request, group: Group) -> Response {
  database.write(request, caller, (state, _) => {
    if not state.table_for(group).has(group.id()) { fail error.not_found() }
    if state.kiosks.all().values().any(kiosk => group.has(kiosk)) {
      fail error.conflict("It still has kiosks.", code: "has_kiosks")
    }

    state.table_for(group).remove(group.id())
    http.empty(204)
  })
}
