// The routes for the agency's rules.
import error
import json { Json }
import server/http { Request, Response, SignedIn, Staff }
import server/verbs { Verbs }
import ./booking
import ./contract { Contract }
import ./days { Day, day_at }
import ./openings { Refusal }
import ./policy { AbsenceRule, Name, Station, rest_kind }
import ./replies { Consent, KnockOnReply, knock_on_replies }
import ./schedule { Trip }
import ./state { Person, State, database }

pub fn add_routes(edit router: http.Router<Text>) {
  router.read("GET /policy", show_policy)

  // These may reschedule everyone in one change, which takes about 0.1 s for each thousand people.
  router.with(http.Options { cpu: 10s }, group => {
    // allow(mass-assignment): an officer sets every field of a station.
    group.write("PUT /stations/:id", set_station)

    // allow(mass-assignment): an officer sets every field of a rule.
    group.write("PUT /absences/:id", set_absence)
  })
}

data PolicyReply is Json { stations: Map<Text, Station>, absences: Map<Text, AbsenceRule> }

fn show_policy(_: SignedIn<Text>, request: Request) -> PolicyReply {
  database.read(request, state => {
    PolicyReply { stations: state.stations.all().to_map(), absences: state.absences.all().to_map() }
  })
}

fn set_station(
  officer: Staff<Text>,
  request: Request,
  id: Name,
  consent: Consent,
  station: Station,
) -> Response {
  database.write(request, officer, (state, tx) => {
    state.stations.put(id, station)
    apply_to_everyone(
      edit state,
      day_at(tx.now),
      consent,
      (contract, _) => contract.set_station(id, station),
    )
  })
}

fn set_absence(
  officer: Staff<Text>,
  request: Request,
  id: Name,
  consent: Consent,
  rule: AbsenceRule,
) -> Response {
  error.check(id != rest_kind, "a rest break always restarts the count", code: "reserved_kind")
  database.write(request, officer, (state, tx) => {
    today = day_at(tx.now)
    state.absences.put(id, rule)
    apply_to_everyone(edit state, today, consent, (_, trips) => {
      for edit trip in trips {
        if not trip.has_begun(today) and trip.purpose is :absence(kind, _) and kind == id {
          trip.purpose = :absence(id, rule)
        }
      }
    })
  })
}

data ChangedReply is Json { knock_ons: List<KnockOnReply> }

// Brings each person's copy of the policy up to date by `revise`, and fits their trips to it.
fn apply_to_everyone(
  edit state: State,
  today: Day,
  consent: Consent,
  revise: fn(edit Contract, edit List<Trip>),
) -> Response {
  var knock_ons = List<KnockOnReply>()
  for name in state.people.all().keys() {
    person = state.person(name)
    var contract = copy person.schedule.contract, trips = copy person.schedule.trips
    revise(edit contract, edit trips)
    if contract == person.schedule.contract and trips == person.schedule.trips { continue }

    proposal = booking.replan(contract, trips, state.partners(name), today) catch Refusal(refusal) {
      return replies.refused(refusal)
    }

    // Consent is asked for below, so that a refusal can list everyone's trips.
    schedule = proposal.accept(true) catch _ { panic("it was allowed to reschedule") }
    state.people.put(name, Person { ..person, schedule })
    knock_ons.append(knock_on_replies(name, proposal.knock_ons))
  }

  if not consent.reschedule and not knock_ons.is_empty() { return replies.needs_consent(knock_ons) }
  http.json_of(200, ChangedReply { knock_ons })
}
