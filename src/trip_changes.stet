// Saves a change to one person's trips, if its knock-ons were agreed to.
import error
import ./booking { Proposal }
import ./days { Day }
import ./policy { rest_kind }
import ./replies { BookedReply, Consent, KnockOnReply, knock_on_replies, offer_for, trip_reply }
import ./schedule { Purpose, Trip }
import ./state { Person, State }
import ./teams { propose }

// Returns the knock-ons as they're shown, since that's what consent is given to.
pub fn save_if_agreed(
  edit state: State,
  name: Str,
  person: Person,
  proposal: Proposal,
  consent: Consent,
) -> List<KnockOnReply> {
  proved require person.deputy == state.people.row(name)?.deputy

  knock_ons = knock_on_replies(name, proposal.knock_ons)
  state.save(name, person, proposal.accept(consent.covers(knock_ons)))
  knock_ons
}

// Books a trip, in place of the one that has its id, if there is one.
pub fn save_trip(
  edit state: State,
  name: Str,
  person: Person,
  trip: Trip,
  consent: Consent,
  today: Day,
) -> BookedReply {
  proved require state.people.row(name) == person
  claim if fails { identical(state, old state) }
  claim if (old state).is_valid(today) and (old state).has_rule_of(trip, today) {
    state.is_valid(today)
  }

  claim if succeeds {
    state.people.row(name) is some(saved)
      and saved.schedule.trips.has(trip)
      and keeps_others(state, name, person, trip.id, result, consent)
  }

  proposal = propose(state, name, trip, today)
  knock_ons = save_if_agreed(edit state, name, person, proposal, consent)
  BookedReply { trip: trip_reply(trip), knock_ons }
}

// Each of the person's other trips is saved just as it was, unless it's among knock-ons that were
// agreed to.
spec fn keeps_others(
  state: State,
  name: Str,
  person: Person,
  id: Str,
  reply: BookedReply,
  consent: Consent,
) -> Bool {
  state.schedule_of(name) is some(saved) and every other in person.schedule.trips {
    other.id == id
      or saved.trips.has(other)
      or (reply.knock_ons.any(shown => shown.was.id == other.id)
        and (consent.reschedule or consent.agree == offer_for(reply.knock_ons)))
  }
}

// Books the trip again in its own place, so that it's judged as its new kind, and has knock-ons.
pub fn save_kind(
  edit state: State,
  name: Str,
  person: Person,
  was: Trip,
  kind: Str,
  consent: Consent,
  today: Day,
) -> BookedReply {
  proved require state.people.row(name) == person, person.schedule.trips.has(was)
  claim if fails { identical(state, old state) }
  claim if (old state).is_valid(today) { state.is_valid(today) }
  claim if is_of_kind(was, kind) { succeeds and identical(state, old state) }

  // Whatever kind is sent, the trip keeps its id, its dates and its travel time.
  claim if succeeds {
    state.schedule_of(name) is some(saved) and saved.trips.any(now => {
      now == Trip { ..was, purpose: now.purpose, days_asked: now.days_asked }
    })
  }

  // A new kind brings today's rule, even to a trip that has begun, and fixes its days away.
  claim if succeeds and not is_of_kind(was, kind) {
    state.schedule_of(name) is some(saved) and saved.trips.any(now => {
      now.id == was.id
        and is_of_kind(now, kind)
        and (now.purpose is not :absence(_, rule) or (old state).absences.row(kind) == rule)
        and now.days_asked == now.days_away()
    })
  }

  claim if succeeds { keeps_others(state, name, person, was.id, result, consent) }

  if was.kind() == kind { return BookedReply { trip: trip_reply(was), knock_ons: [] } }
  trip = Trip { ..was, purpose: purpose_of(state, kind), days_asked: was.days_away() }
  save_trip(edit state, name, person, trip, consent, today)
}

// This doesn't call `Trip.kind`, or a mistake there would change the claims along with the code.
spec fn is_of_kind(trip: Trip, kind: Str) -> Bool {
  if trip.purpose is :absence(own, _) { kind == own } else { kind == "rest" }
}

pub fn purpose_of(state: State, kind: Str) -> Purpose {
  if kind == rest_kind { :rest } else { absence_of(state, kind) }
}

pub fn absence_of(state: State, kind: Str) -> Purpose {
  rule = state.absences.get(kind)
    else fail error.bad_request("there's no such kind of absence", code: "unknown_kind")
  :absence(kind, rule)
}
