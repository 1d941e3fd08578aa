// The parts of requests and replies that several routes share.
import codec
import error
import json { Json }
import sha256
import time
import server/http { Response }
import ./booking { KnockOn, NeedsConsent }
import ./days { date_of }
import ./openings { Refusal }
import ./policy { Effect }
import ./policy_changes { KnockOnsByName }
import ./schedule { Trip }
import ./stranding { CantWait }

pub data TripReply {
  id: Text,
  kind: Text,
  leaves: time.Date,
  flies_back: time.Date,
  last_travel_day: time.Date,
  days_away: Int,
  count: Effect,
}

pub TripReply is Json

pub fn trip_reply(trip: Trip) -> TripReply {
  TripReply {
    id: trip.id,
    kind: trip.kind(),
    leaves: date_of(trip.leaves),
    flies_back: date_of(trip.flies_back),
    last_travel_day: date_of(trip.last()),
    days_away: trip.days_away(),
    count: trip.effect(),
  }
}

pub type FateName = moved | canceled | unearned
pub data KnockOnReply { person: Text, fate: FateName, was: TripReply, now: TripReply? = none }
pub KnockOnReply is Json

pub fn knock_on_replies(person: Str, knock_ons: [KnockOn]) -> List<KnockOnReply> {
  knock_ons.map(knock_on => {
    was = trip_reply(knock_on.trip)
    match knock_on.fate {
      :moved(now) => KnockOnReply { person, fate: :moved, was, now: trip_reply(now) }
      :canceled => KnockOnReply { person, fate: :canceled, was }
      :unearned => KnockOnReply { person, fate: :unearned, was }
    }
  })
}

pub data BookedReply { trip: TripReply, knock_ons: List<KnockOnReply> }
pub BookedReply is Json

// An offer is a hash of the knock-ons just as they're shown. So nothing has to be saved for it, and
// it tells nobody more than they do.
pub fn offer_for(knock_ons: List<KnockOnReply>) -> Text {
  codec.hex(sha256.sha256(json.encode(knock_ons))[..16])
}

// `?agree=OFFER` agrees to the knock-ons that came with that offer, and `?reschedule=true` to any.
pub data Consent { reschedule: Bool = false, agree: Text? = none }
  where not reschedule or agree is none, "can't have both agree and reschedule=true"

pub Consent is http.Query { null_is_none = false }

pub fn Consent.covers(self, knock_ons: List<KnockOnReply>) -> Bool {
  @reschedule or knock_ons.is_empty() or @agree == offer_for(knock_ons)
}

// The library's errors have the same first two fields.
data RefusalReply is Json {
  error: Text,
  message: Text,
  person: Text? = none,
  trip: TripReply? = none,
  partner: Text? = none,
  date: time.Date? = none,
  days_on_site: Int? = none,
  days_needed: Int? = none,
  knock_ons: List<KnockOnReply>? = none,
  offer: Text? = none,
}

// Runs `respond`, and turns a booking rule's refusal of a change to this person's schedule into a
// 409, which discards the change's edits.
pub fn or_refusal(
  person: Str,
  respond: fn() -> Response fails Refusal | NeedsConsent | error.Error,
) -> Response {
  respond() catch failure {
    match failure {
      Refusal(refusal) => refused(refusal)
      NeedsConsent(needed) => needs_consent(knock_on_replies(person, needed.knock_ons))
      error.Error(other) => fail other
    }
  }
}

data ChangedReply is Json { knock_ons: List<KnockOnReply> }

// Makes a change of policy, and replies with everyone's knock-ons. A 409 discards its edits.
pub fn to_policy_change(
  consent: Consent,
  make_change: fn() -> KnockOnsByName fails CantWait,
) -> Response {
  affected = make_change() catch stuck { return refused(stuck.refusal, stuck.person) }
  var knock_ons = List<KnockOnReply>()
  for name, each in affected { knock_ons.append(knock_on_replies(name, each)) }
  if not consent.covers(knock_ons) { return needs_consent(knock_ons) }
  http.json_of(200, ChangedReply { knock_ons })
}

// `person` says whose trip is refused, if the request didn't name them.
pub fn refused(refusal: Refusal, person: Text? = none) -> Response {
  http.json(409, json.encode(RefusalReply { ..refusal_reply(refusal), person }))
}

fn needs_consent(take knock_ons: List<KnockOnReply>) -> Response {
  offer = offer_for(knock_ons)
  reason =
    because("affects_other_trips", "this affects other trips; add ?agree={offer} to go ahead")
  http.json(409, json.encode(RefusalReply { ..reason, knock_ons, offer }))
}

fn because(code: Str, message: Str) -> RefusalReply { RefusalReply { error: code, message } }

fn refusal_reply(refusal: Refusal) -> RefusalReply {
  match refusal {
    :back_too_soon => because("back_too_soon", "the flight back is before the travel out is over")
    :no_room(:outside_contract) => because("outside_contract", "the trip isn't inside the contract")
    :no_room(:crosses_transfer) => because("crosses_transfer", "the trip runs into a transfer")
    :no_room(:overlaps(trip)) => RefusalReply {
      ..because("overlaps_trip", "another trip is in the way"),
      trip: trip_reply(trip),
    }
    :contradicts(trip) => RefusalReply {
      ..because("contradicts_history", "a trip that has begun doesn't fit this contract"),
      trip: trip_reply(trip),
    }
    :breach(:no_flight_out) => because("no_flight_out", "no flight leaves on that day")
    :breach(:no_flight_back) => because("no_flight_back", "no flight comes back on that day")
    :breach(:wrong_travel_time) => panic("a requested trip takes its travel time from its station")
    :breach(:no_breaks_here) => because("no_breaks_here", "this station has no rest breaks")
    :breach(:too_long) => because("too_long", "that's longer than a full break")
    :breach(:too_near_end) => because("too_near_end", "too little of the contract would be left")
    :breach(:unearned(shortfall)) => RefusalReply {
      ..because("unearned", "the break isn't earned by that day"),
      days_on_site: shortfall.days_on_site,
      days_needed: shortfall.days_needed,
    }

    // This says when the partner is off site, but not why.
    :clash(clash) => RefusalReply {
      ..because("deputy_away", "{clash.partner} is also traveling or away on {date_of(clash.day)}"),
      partner: clash.partner,
      date: date_of(clash.day),
    }
  }
}
