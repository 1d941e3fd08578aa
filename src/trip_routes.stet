// The routes that book, move and cancel trips, and change their kinds.
import error
import json { Json }
import server/http { Request, Response, SignedIn }
import server/verbs { Verbs }
import ./access
import ./booking { NeedsConsent }
import ./contract { Contract }
import ./days { Date, Day, day_at, day_of }
import ./openings { Refusal, Stay, Wish, wish_for }
import ./policy { Name, rest_kind }
import ./replies { Consent, KnockOnReply, TripReply, knock_on_replies, offer_for, trip_reply }
import ./schedule { Purpose, Schedule, Trip }
import ./state { Person, State, database, officer_role }
import ./teams { propose }

const max_trips = 500

pub fn add_routes(edit router: http.Router<Text>) {
  router.read("GET /people/:name/trips", list_trips)
  router.write("POST /people/:name/trips", add_trip)
  router.write("PUT /people/:name/trips/:id", move_trip)
  router.write("PUT /people/:name/trips/:id/kind", change_kind)
  router.write("DELETE /people/:name/trips/:id", cancel_trip)
}

data TripsReply is Json { trips: List<TripReply> }

fn list_trips(caller: SignedIn<Text>, request: Request, name: Name) -> TripsReply {
  database.read(request, state => {
    TripsReply {
      trips: access.person(state, caller, name).schedule.trips.map(trip => trip_reply(trip)),
    }
  })
}

data NewTrip is Json { kind: Name, leaves: Date, flies_back: Date? = none }
pub data BookedReply { trip: TripReply, knock_ons: List<KnockOnReply> }
BookedReply is Json

fn add_trip(
  caller: SignedIn<Text>,
  request: Request,
  name: Name,
  consent: Consent,
  new: NewTrip,
) -> Response {
  stay: Stay = match new.flies_back {
    some(date) => :until(day_of(date))
    none if new.kind == rest_kind => :full_break
    none => fail error.bad_request("only a rest break may leave out flies_back", code: "no_return")
  }

  database.write(request, caller, (state, tx) => {
    (person, today) = (access.person(state, caller, name), day_at(tx.now))
    if person.schedule.trips.size >= max_trips {
      fail error.conflict("a contract has at most {max_trips} trips", code: "too_many_trips")
    }

    access.permit_date(caller, day_of(new.leaves), today)
    wish = Wish { id: tx.new_id(), purpose: purpose_of(state, new.kind), stay }
    replies.or_refusal(name, () => {
      trip = wish.leaving_on(day_of(new.leaves), person.schedule.contract).as_entered(today)
      http.json_of(201, save_trip(edit state, name, person, trip, consent, today))
    })
  })
}

fn purpose_of(state: State, kind: Str) -> Purpose {
  if kind == rest_kind { :rest } else { absence_of(state, kind) }
}

fn absence_of(state: State, kind: Str) -> Purpose {
  rule = state.absences.get(kind)
    else fail error.bad_request("there's no such kind of absence", code: "unknown_kind")
  :absence(kind, rule)
}

pub data NewDates { leaves: Date, flies_back: Date? = none }
NewDates is Json

fn move_trip(
  caller: SignedIn<Text>,
  request: Request,
  name: Name,
  id: Str,
  consent: Consent,
  dates: NewDates,
) -> Response {
  database.write(request, caller, (state, tx) => {
    (person, today) = (access.person(state, caller, name), day_at(tx.now))
    replies.or_refusal(name, () => {
      trip = moved_trip(state, caller, person.schedule, id, dates, today)
      http.json_of(200, save_trip(edit state, name, person, trip, consent, today))
    })
  })
}

pub fn moved_trip(
  state: State,
  caller: SignedIn<Text>,
  schedule: Schedule,
  id: Str,
  dates: NewDates,
  today: Day,
) -> Trip {
  claim if succeeds and caller.role < officer_role {
    result.leaves > today and schedule.trip(id) is some(booked) and booked.leaves > today
  }

  (was, leaves) = (error.found(schedule.trip(id)), day_of(dates.leaves))
  access.permit_date(caller, min(was.leaves, leaves), today)
  on_new_dates(
    state,
    schedule.contract,
    was,
    leaves,
    dates.flies_back.map(date => day_of(date)),
    today,
  )
}

pub fn on_new_dates(
  state: State,
  contract: Contract,
  was: Trip,
  leaves: Day,
  flies_back: Day?,
  today: Day,
) -> Trip {
  claim if succeeds { result.id == was.id and result.leaves == leaves }
  claim if succeeds and flies_back is some(day) { result.flies_back == day }
  claim if succeeds { result.is_recorded == (leaves <= today) }

  // Only a request that gives `flies_back` changes how long the trip will be after its next move.
  claim if succeeds {
    wish_for(result).stay
      == if flies_back is none { wish_for(was).stay } else { :days(result.days_away()) }
  }

  // No correction records a return that the officer didn't give.
  claim if succeeds and was.leaves <= today and leaves <= today { flies_back == result.flies_back }

  // A correction keeps the trip's absence rule, and its travel time if it's from the same posting.
  claim if succeeds and was.leaves <= today and leaves <= today {
    result.purpose == was.purpose and every posting in contract.postings {
      if was.is_within(posting) and result.is_within(posting) {
        result.travel_days == was.travel_days
      }
    }
  }

  is_correction = was.has_begun(today) and leaves <= today
  if is_correction and flies_back is none {
    fail error.bad_request("a correction needs flies_back", code: "no_return")
  }

  var wish = wish_for(was)
  if flies_back is some(day) { wish.stay = :until(day) }

  // If it had begun, its copy of the rule may be out of date.
  if leaves > today and was.purpose is :absence(kind, _) { wish.purpose = absence_of(state, kind) }

  // A correction keeps the time that the travel took, whatever the policy has become since.
  if is_correction and is_same_station(contract, was.leaves, leaves) {
    wish.travel_days = was.travel_days
  }

  wish.leaving_on(leaves, contract).as_entered(today)
}

// A trip that's moved to a given day comes back on the same day, wherever it was moved before.
pub proof fn detours_change_no_return(
  state: State,
  contract: Contract,
  was: Trip,
  via: Day,
  leaves: Day,
  today: Day,
  later: Day,
) {
  claim if on_new_dates(state, contract, was, leaves, none, today) returns direct
      and on_new_dates(state, contract, was, via, none, today) returns detour
      and on_new_dates(state, contract, detour, leaves, none, later) returns indirect {
    indirect.flies_back == direct.flies_back
  }
}

fn is_same_station(contract: Contract, day: Day, other_day: Day) -> Bool {
  contract.has(other_day)
    and contract.posting_on(other_day).station_name == contract.posting_on(day).station_name
}

// It isn't a Name, so that any text that names no kind gets `unknown_kind`.
data NewKind is Json { kind: Text }

fn change_kind(
  caller: SignedIn<Text>,
  request: Request,
  name: Name,
  id: Str,
  consent: Consent,
  new: NewKind,
) -> Response {
  database.write(request, caller, (state, tx) => {
    (person, today) = (access.person(state, caller, name), day_at(tx.now))
    was = error.found(person.schedule.trip(id))
    access.permit_date(caller, was.leaves, today)
    replies.or_refusal(name, () => {
      http.json_of(200, save_kind(edit state, name, person, was, new.kind, consent, today))
    })
  })
}

// Books the trip again in its own place, so that it's judged as its new kind, and has knock-ons.
pub fn save_kind(
  edit state: State,
  name: Str,
  person: Person,
  was: Trip,
  kind: Str,
  consent: Consent,
  today: Day,
) -> BookedReply {
  proved require state.people.row(name) == person, person.schedule.trips.has(was)
  claim if fails { identical(state, old state) }
  claim if (old state).is_valid(today) { state.is_valid(today) }
  claim if is_of_kind(was, kind) { succeeds and identical(state, old state) }

  // Whatever kind is sent, the trip keeps its id, its dates and its travel time.
  claim if succeeds {
    state.schedule_of(name) is some(saved) and saved.trips.any(now => {
      now == Trip { ..was, purpose: now.purpose, days_asked: now.days_asked }
    })
  }

  // A new kind brings today's rule, even to a trip that has begun, and fixes its days away.
  claim if succeeds and not is_of_kind(was, kind) {
    state.schedule_of(name) is some(saved) and saved.trips.any(now => {
      now.id == was.id
        and is_of_kind(now, kind)
        and (now.purpose is not :absence(_, rule) or (old state).absences.row(kind) == rule)
        and now.days_asked == now.days_away()
    })
  }

  claim if succeeds { keeps_others(state, name, person, was.id, result, consent) }

  if was.kind() == kind { return BookedReply { trip: trip_reply(was), knock_ons: [] } }
  trip = Trip { ..was, purpose: purpose_of(state, kind), days_asked: was.days_away() }
  save_trip(edit state, name, person, trip, consent, today)
}

// This doesn't call `Trip.kind`, or a mistake there would change the claims along with the code.
spec fn is_of_kind(trip: Trip, kind: Str) -> Bool {
  if trip.purpose is :absence(own, _) { kind == own } else { kind == "rest" }
}

// Each of the person's other trips is saved just as it was, unless it's among knock-ons that were
// agreed to.
spec fn keeps_others(
  state: State,
  name: Str,
  person: Person,
  id: Str,
  reply: BookedReply,
  consent: Consent,
) -> Bool {
  state.schedule_of(name) is some(saved) and every other in person.schedule.trips {
    other.id == id
      or saved.trips.has(other)
      or (reply.knock_ons.any(shown => shown.was.id == other.id)
        and (consent.reschedule or consent.agree == offer_for(reply.knock_ons)))
  }
}

fn save_trip(
  edit state: State,
  name: Str,
  person: Person,
  trip: Trip,
  consent: Consent,
  today: Day,
) -> BookedReply {
  proved require state.people.row(name) == person
  claim if fails { identical(state, old state) }
  claim if (old state).is_valid(today) and (old state).has_rule_of(trip, today) {
    state.is_valid(today)
  }

  claim if succeeds {
    state.people.row(name) is some(saved)
      and saved.schedule.trips.has(trip)
      and keeps_others(state, name, person, trip.id, result, consent)
  }

  proposal = propose(state, name, trip, today)
  knock_ons = knock_on_replies(name, proposal.knock_ons)
  state.save(name, person, proposal.accept(consent.covers(knock_ons)))
  BookedReply { trip: trip_reply(trip), knock_ons }
}

fn cancel_trip(caller: SignedIn<Text>, request: Request, name: Name, id: Str) -> Response {
  database.write(request, caller, (state, tx) => {
    person = access.person(state, caller, name)
    access.permit_date(caller, error.found(person.schedule.trip(id)).leaves, day_at(tx.now))
    state.cancel_trips(name, trip => trip.id == id)
    http.empty(204)
  })
}
