// The routes for a station's flights on particular dates.
import error
import json { Json }
import time
import server/http { Request, Response, SignedIn, Staff }
import server/verbs { Verbs }
import ./days { Day, date_of, day_at }
import ./flights { FlightChange, FlightStatus, Way }
import ./policy { Name }
import ./policy_changes
import ./replies { Consent }
import ./state { State, database, officer_role }

const max_days_ahead = 366

pub fn add_routes(edit router: http.Router<Text>) {
  router.read("GET /stations/:id/flights", list_flights)

  // Like any change of policy, this may reschedule everyone.
  router.with(http.Options { cpu: 10s }, group => {
    group.write("PUT /stations/:id/flights", set_flights)
  })
}

// Returns the first and the last day.
fn checked_days(from: time.Date, to: time.Date, today: Day) -> (Day, Day) {
  (first, last) = (from.day_number(), to.day_number())
  if not (today <= first <= last <= today + max_days_ahead) {
    fail error.bad_request(
      "the dates must be in order, from today to {max_days_ahead} days after it",
      code: "bad_dates",
    )
  }

  (first, last)
}

data Period is http.Query { from: time.Date?, to: time.Date? }
data FlightReply { date: time.Date, way: Way, status: FlightStatus, passengers: List<Text>? }
data FlightsReply is Json { flights: List<FlightReply> }

fn list_flights(
  caller: SignedIn<Text>,
  request: Request,
  id: Name,
  period: Period,
) -> FlightsReply {
  today = day_at(Clock.now())
  (first, last) = checked_days(
    period.from else date_of(today),
    period.to else date_of(today + max_days_ahead),
    today,
  )

  database.read(request, state => {
    station = error.found(state.stations.get(id))
    booked = if caller.role >= officer_role {
      some(passengers(state, id, first, last))
    } else {
      none
    }

    var listed = List<FlightReply>()
    for day in first..=last {
      for way in Way.all {
        listed.push(FlightReply {
          date: date_of(day),
          way,
          status: station.flight_status(way, day) else continue,
          passengers: booked.map(names => names.get((day, way)) else []),
        })
      }
    }

    FlightsReply { flights: listed }
  })
}

// Returns who flies from or to a station on each day and way, in order of name.
fn passengers(state: State, id: Str, first: Day, last: Day) -> Map<(Int, Way), List<Text>> {
  var found = Map<(Int, Way), List<Text>>()
  for row in state.people.all() {
    schedule = row.value().schedule
    for trip in schedule.trips {
      if schedule.contract.posting_on(trip.leaves).station_name != id { continue }
      for way in Way.all {
        day = trip.flies_on(way)
        if first <= day <= last { found.get_or_insert((day, way), []).push(row.key()) }
      }
    }
  }

  found
}

data NewFlights is Json {
  from: time.Date,
  to: time.Date? = none,
  out: FlightStatus? = none,
  back: FlightStatus? = none,
}

fn set_flights(
  officer: Staff<Text>,
  request: Request,
  id: Name,
  consent: Consent,
  new: NewFlights,
) -> Response {
  error.check(new.out is not none or new.back is not none, "give out, back or both", code: "no_way")
  database.write(request, officer, (state, tx) => {
    today = day_at(tx.now)
    (first, last) = checked_days(new.from, new.to else new.from, today)
    if not state.stations.has(id) { fail error.not_found() }
    change = FlightChange { first, last, out: new.out, back: new.back }
    replies.to_policy_change(
      consent,
      () => policy_changes.set_flights(edit state, id, change, today),
    )
  })
}
