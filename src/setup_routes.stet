// The routes by which operators describe the airport.
import json { Json }
import server/http { Request, Response, SignedIn, Staff }
import server/verbs { Verbs }
import ./airport { Area, Minimum, Name }
import ./state { database }

pub fn add_routes(edit router: http.Router<Text>) {
  router.read("GET /areas", list_areas)
  router.write("PUT /areas/:id", put_area)
}

data AreaBody is Json { minimum: Minimum }
data AreaView is Json { id: Text, minimum: Int }
data AreaList is Json { areas: List<AreaView> }

fn area_view(id: Str, area: Area) -> AreaView { AreaView { id, minimum: area.minimum } }

fn list_areas(_: SignedIn<Text>, request: Request) -> AreaList {
  database.read(request, state => {
    AreaList { areas: state.areas.all().to_list().map(((id, area)) => area_view(id, area)) }
  })
}

fn put_area(caller: Staff<Text>, request: Request, id: Name, body: AreaBody) -> Response {
  database.write(request, caller, (state, _) => {
    area = Area { minimum: body.minimum }
    state.areas.put(id, area)
    http.json_of(200, area_view(id, area))
  })
}
