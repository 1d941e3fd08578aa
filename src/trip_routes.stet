// The routes that book, move and cancel trips, and change their kinds.
import error
import json { Json }
import server/http { Request, Response, SignedIn }
import server/verbs { Verbs }
import ./access
import ./days { Date, day_at, day_of }
import ./moves { NewDates, moved_trip }
import ./openings { Stay, Wish }
import ./policy { Name, rest_kind }
import ./replies { Consent, TripReply, trip_reply }
import ./state { database }
import ./trip_changes { purpose_of, save_kind, save_trip }

const max_trips = 500

pub fn add_routes(edit router: http.Router<Text>) {
  router.read("GET /people/:name/trips", list_trips)
  router.write("POST /people/:name/trips", add_trip)
  router.write("PUT /people/:name/trips/:id", move_trip)
  router.write("PUT /people/:name/trips/:id/kind", change_kind)
  router.write("DELETE /people/:name/trips/:id", cancel_trip)
}

data TripsReply is Json { trips: List<TripReply> }

fn list_trips(caller: SignedIn<Text>, request: Request, name: Name) -> TripsReply {
  database.read(request, state => {
    TripsReply {
      trips: access.person(state, caller, name).schedule.trips.map(trip => trip_reply(trip)),
    }
  })
}

data NewTrip is Json { kind: Name, leaves: Date, flies_back: Date? = none }

fn add_trip(
  caller: SignedIn<Text>,
  request: Request,
  name: Name,
  consent: Consent,
  new: NewTrip,
) -> Response {
  stay: Stay = match new.flies_back {
    some(date) => :until(day_of(date))
    none if new.kind == rest_kind => :full_break
    none => fail error.bad_request("only a rest break may leave out flies_back", code: "no_return")
  }

  database.write(request, caller, (state, tx) => {
    (person, today) = (access.person(state, caller, name), day_at(tx.now))
    if person.schedule.trips.size >= max_trips {
      fail error.conflict("a contract has at most {max_trips} trips", code: "too_many_trips")
    }

    access.permit_date(caller, day_of(new.leaves), today)
    wish = Wish { id: tx.new_id(), purpose: purpose_of(state, new.kind), stay }
    replies.or_refusal(name, () => {
      trip = wish.leaving_on(day_of(new.leaves), person.schedule.contract).as_entered(today)
      http.json_of(201, save_trip(edit state, name, person, trip, consent, today))
    })
  })
}

fn move_trip(
  caller: SignedIn<Text>,
  request: Request,
  name: Name,
  id: Str,
  consent: Consent,
  dates: NewDates,
) -> Response {
  database.write(request, caller, (state, tx) => {
    (person, today) = (access.person(state, caller, name), day_at(tx.now))
    replies.or_refusal(name, () => {
      trip = moved_trip(state, caller, person.schedule, id, dates, today)
      http.json_of(200, save_trip(edit state, name, person, trip, consent, today))
    })
  })
}

// It isn't a Name, so that any text that names no kind gets `unknown_kind`.
data NewKind is Json { kind: Text }

fn change_kind(
  caller: SignedIn<Text>,
  request: Request,
  name: Name,
  id: Str,
  consent: Consent,
  new: NewKind,
) -> Response {
  database.write(request, caller, (state, tx) => {
    (person, today) = (access.person(state, caller, name), day_at(tx.now))
    was = error.found(person.schedule.trip(id))
    access.permit_date(caller, was.leaves, today)
    replies.or_refusal(name, () => {
      http.json_of(200, save_kind(edit state, name, person, was, new.kind, consent, today))
    })
  })
}

fn cancel_trip(caller: SignedIn<Text>, request: Request, name: Name, id: Str) -> Response {
  database.write(request, caller, (state, tx) => {
    person = access.person(state, caller, name)
    access.permit_date(caller, error.found(person.schedule.trip(id)).leaves, day_at(tx.now))
    state.cancel_trips(name, trip => trip.id == id)
    http.empty(204)
  })
}
