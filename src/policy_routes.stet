// The routes for the agency's rules.
import server/http { Request, Response, Staff }
import server/verbs { Verbs }
import ./policy { Name, Station }
import ./state { database }

pub fn add_routes(edit router: http.Router<Text>) {
  // allow(mass-assignment): an officer sets every field of a station.
  router.write("PUT /stations/:id", set_station)
}

fn set_station(officer: Staff<Text>, request: Request, id: Name, station: Station) -> Response {
  database.write(request, officer, (state, _) => {
    state.stations.put(id, station)
    http.json_of(200, station)
  })
}
