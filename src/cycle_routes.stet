// The routes that look ahead, and save nothing.
import json { Json }
import time
import server/http { Request, Response, SignedIn }
import server/verbs { Verbs }
import ./access
import ./count { count_on, days_needed }
import ./days { Date, Day, date_of, day_at, day_of }
import ./moves { NewDates, moved_trip }
import ./policy { Name }
import ./projection { Projected }
import ./replies { KnockOnReply, TripReply, knock_on_replies, offer_for, trip_reply }
import ./schedule { Schedule }
import ./state { database }
import ./teams { eligible_breaks, projected_breaks, propose }

pub fn add_routes(edit router: http.Router<Text>) {
  router.read("GET /people/:name/cycle", show_cycle)
  router.read("GET /people/:name/eligible-dates", list_eligible_dates)
  router.read("GET /people/:name/trips/:id/impact", show_impact)
}

data BreakReply {
  station: Text,
  earned_on: time.Date,
  leaves: time.Date,
  flies_back: time.Date,
  last_travel_day: time.Date,
}

fn break_replies(schedule: Schedule, breaks: [Projected]) -> List<BreakReply> {
  breaks.map(each => BreakReply {
    station: schedule.contract.posting_on(each.trip.leaves).station_name,
    earned_on: date_of(each.earned_on),
    leaves: date_of(each.trip.leaves),
    flies_back: date_of(each.trip.flies_back),
    last_travel_day: date_of(each.trip.last()),
  })
}

// The counts are none if today is outside the contract.
data CycleReply {
  today: time.Date,
  days_on_site: Int?,
  days_needed: Int?,
  booked: List<TripReply>,
  projected: List<BreakReply>,
}

CycleReply is Json { writes_null = true }

fn show_cycle(caller: SignedIn<Text>, request: Request, name: Name) -> CycleReply {
  today = day_at(Clock.now())
  database.read(request, state => {
    schedule = access.person(state, caller, name).schedule
    is_employed = schedule.contract.has(today)
    CycleReply {
      today: date_of(today),
      days_on_site: if is_employed { count_on(schedule, today) } else { none },
      days_needed: if is_employed { days_needed(schedule, today) } else { none },
      booked: schedule.trips[schedule.trips_over_before(today)..].map(trip => trip_reply(trip)),
      projected: break_replies(schedule, projected_breaks(state, name, schedule, today)),
    }
  })
}

data Period is http.Query { from: Date?, to: Date? }
data EligibleReply is Json { dates: List<BreakReply> }

fn list_eligible_dates(
  caller: SignedIn<Text>,
  request: Request,
  name: Name,
  period: Period,
) -> EligibleReply {
  tomorrow = day_at(Clock.now()) + 1
  database.read(request, state => {
    schedule = access.person(state, caller, name).schedule
    first = max(period.from.map(date => day_of(date)) else tomorrow, tomorrow)
    last = period.to.map(date => day_of(date)) else schedule.contract.end()
    EligibleReply { dates: break_replies(schedule, eligible_breaks(state, name, first, last)) }
  })
}

data ImpactReply is Json {
  trip: TripReply,
  knock_ons: List<KnockOnReply>,
  offer: Text?,
  projected_before: List<BreakReply>,
  projected_after: List<BreakReply>,
}

data Move is http.Query { leaves: Date, flies_back: Date? }

// Shows what a move would do, or refuses it just as the move itself would be refused.
fn show_impact(
  caller: SignedIn<Text>,
  request: Request,
  name: Name,
  id: Str,
  move: Move,
) -> Response {
  today = day_at(Clock.now())
  dates = NewDates { leaves: move.leaves, flies_back: move.flies_back }
  database.read(request, state => replies.or_refusal(name, () => {
    before = access.person(state, caller, name).schedule
    trip = moved_trip(state, caller, before, id, dates, today)
    proposal = propose(state, name, trip, today)
    after = proposal.accept(true)
    knock_ons = knock_on_replies(name, proposal.knock_ons)
    http.json_of(200, ImpactReply {
      trip: trip_reply(trip),
      knock_ons,
      offer: if knock_ons.is_empty() { none } else { offer_for(knock_ons) },
      projected_before: break_replies(before, projected_breaks(state, name, before, today)),
      projected_after: break_replies(after, projected_breaks(state, name, after, today)),
    })
  }))
}
