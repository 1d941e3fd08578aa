// The routes for the agency's rules.
import error
import json { Json }
import server/http { Request, Response, SignedIn, Staff }
import server/verbs { Verbs }
import ./days { day_at }
import ./policy { AbsenceRule, Name, Station, rest_kind }
import ./policy_changes
import ./replies { Consent }
import ./state { database }

pub fn add_routes(edit router: http.Router<Text>) {
  router.read("GET /policy", show_policy)

  // These may reschedule everyone in one change, which takes about 0.1 s for each thousand people.
  router.with(http.Options { cpu: 10s }, group => {
    // allow(mass-assignment): an officer sets every field of a station that its JSON has.
    group.write("PUT /stations/:id", set_station)

    // allow(mass-assignment): an officer sets every field of a rule.
    group.write("PUT /absences/:id", set_absence)
  })
}

data PolicyReply is Json { stations: Map<Text, Station>, absences: Map<Text, AbsenceRule> }

fn show_policy(_: SignedIn<Text>, request: Request) -> PolicyReply {
  database.read(request, state => {
    PolicyReply { stations: state.stations.all().to_map(), absences: state.absences.all().to_map() }
  })
}

fn set_station(
  officer: Staff<Text>,
  request: Request,
  id: Name,
  consent: Consent,
  station: Station,
) -> Response {
  database.write(request, officer, (state, tx) => {
    today = day_at(tx.now)
    replies.to_policy_change(
      consent,
      () => policy_changes.set_station(edit state, id, station, today),
    )
  })
}

fn set_absence(
  officer: Staff<Text>,
  request: Request,
  id: Name,
  consent: Consent,
  rule: AbsenceRule,
) -> Response {
  error.check(id != rest_kind, "a rest break always restarts the count", code: "reserved_kind")
  database.write(request, officer, (state, tx) => {
    today = day_at(tx.now)
    replies.to_policy_change(consent, () => policy_changes.set_absence(edit state, id, rule, today))
  })
}
