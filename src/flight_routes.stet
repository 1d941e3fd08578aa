// The routes for a station's flights on particular dates.
import error
import json { Json }
import time
import server/http { Request, Response, Staff }
import server/verbs { Verbs }
import ./days { Day, date_of, day_at }
import ./flight_changes
import ./flights { FlightChange, FlightStatus }
import ./policy { Name }
import ./policy_routes { with_consent }
import ./replies { Consent }
import ./state { database }

const max_days_ahead = 366

pub fn add_routes(edit router: http.Router<Text>) {
  // Like any change of policy, this may reschedule everyone.
  router.with(http.Options { cpu: 10s }, group => {
    group.write("PUT /stations/:id/flights", set_flights)
  })
}

// Returns the first and the last day.
fn checked_days(from: time.Date, to: time.Date, today: Day) -> (Day, Day) {
  (first, last) = (from.day_number(), to.day_number())
  if not (today <= first <= last <= today + max_days_ahead) {
    fail error.bad_request(
      "the dates must be in order, from today to {max_days_ahead} days after it",
      code: "bad_dates",
    )
  }

  (first, last)
}

data NewFlights is Json {
  from: time.Date,
  to: time.Date? = none,
  out: FlightStatus? = none,
  back: FlightStatus? = none,
}

fn set_flights(
  officer: Staff<Text>,
  request: Request,
  id: Name,
  consent: Consent,
  new: NewFlights,
) -> Response {
  error.check(new.out is not none or new.back is not none, "give out, back or both", code: "no_way")
  database.write(request, officer, (state, tx) => {
    today = day_at(tx.now)
    (first, last) = checked_days(new.from, new.to else new.from, today)
    if not state.stations.has(id) { fail error.not_found() }
    change = FlightChange { first, last, out: new.out, back: new.back }
    with_consent(consent, flight_changes.set_flights(edit state, id, change, today))
  })
}
