// The routes for the agency's rules.
import error
import json { Json }
import server/http { Request, Response, SignedIn, Staff }
import server/verbs { Verbs }
import ./policy { AbsenceRule, Name, Station, rest_kind }
import ./state { database }

pub fn add_routes(edit router: http.Router<Text>) {
  router.read("GET /policy", show_policy)

  // allow(mass-assignment): an officer sets every field of a station.
  router.write("PUT /stations/:id", set_station)

  // allow(mass-assignment): an officer sets every field of a rule.
  router.write("PUT /absences/:id", set_absence)
}

data PolicyReply is Json { stations: Map<Text, Station>, absences: Map<Text, AbsenceRule> }

fn show_policy(_: SignedIn<Text>, request: Request) -> PolicyReply {
  database.read(request, state => {
    PolicyReply { stations: state.stations.all().to_map(), absences: state.absences.all().to_map() }
  })
}

fn set_station(officer: Staff<Text>, request: Request, id: Name, station: Station) -> Response {
  database.write(request, officer, (state, _) => {
    state.stations.put(id, station)
    http.json_of(200, station)
  })
}

fn set_absence(officer: Staff<Text>, request: Request, id: Name, rule: AbsenceRule) -> Response {
  error.check(id != rest_kind, "a rest break always restarts the count", code: "reserved_kind")
  database.write(request, officer, (state, _) => {
    state.absences.put(id, rule)
    http.json_of(200, rule)
  })
}
