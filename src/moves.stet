// The trip that a move or a correction asks for.
import error
import json { Json }
import server/http { SignedIn }
import ./access
import ./contract { Contract }
import ./days { Date, Day, day_of }
import ./openings { wish_for }
import ./schedule { Schedule, Trip }
import ./state { State, officer_role }
import ./trip_changes { absence_of }

pub data NewDates { leaves: Date, flies_back: Date? = none }
pub NewDates is Json

pub fn moved_trip(
  state: State,
  caller: SignedIn<Text>,
  schedule: Schedule,
  id: Str,
  dates: NewDates,
  today: Day,
) -> Trip {
  claim if succeeds and caller.role < officer_role {
    result.leaves > today and schedule.trip(id) is some(booked) and booked.leaves > today
  }

  (was, leaves) = (error.found(schedule.trip(id)), day_of(dates.leaves))
  access.permit_date(caller, min(was.leaves, leaves), today)
  on_new_dates(
    state,
    schedule.contract,
    was,
    leaves,
    dates.flies_back.map(date => day_of(date)),
    today,
  )
}

pub fn on_new_dates(
  state: State,
  contract: Contract,
  was: Trip,
  leaves: Day,
  flies_back: Day?,
  today: Day,
) -> Trip {
  claim if succeeds { result.id == was.id and result.leaves == leaves }
  claim if succeeds and flies_back is some(day) { result.flies_back == day }
  claim if succeeds { result.is_recorded == (leaves <= today) }

  // Only a request that gives `flies_back` changes how long the trip will be after its next move.
  claim if succeeds {
    wish_for(result).stay
      == if flies_back is none { wish_for(was).stay } else { :days(result.days_away()) }
  }

  // No correction records a return that the officer didn't give.
  claim if succeeds and was.leaves <= today and leaves <= today { flies_back == result.flies_back }

  // A correction keeps the trip's absence rule, and its travel time if it's from the same posting.
  claim if succeeds and was.leaves <= today and leaves <= today {
    result.purpose == was.purpose and every posting in contract.postings {
      if was.is_within(posting) and result.is_within(posting) {
        result.travel_days == was.travel_days
      }
    }
  }

  is_correction = was.has_begun(today) and leaves <= today
  if is_correction and flies_back is none {
    fail error.bad_request("a correction needs flies_back", code: "no_return")
  }

  var wish = wish_for(was)
  if flies_back is some(day) { wish.stay = :until(day) }

  // If it had begun, its copy of the rule may be out of date.
  if leaves > today and was.purpose is :absence(kind, _) { wish.purpose = absence_of(state, kind) }

  // A correction keeps the time that the travel took, whatever the policy has become since.
  if is_correction and is_same_station(contract, was.leaves, leaves) {
    wish.travel_days = was.travel_days
  }

  wish.leaving_on(leaves, contract).as_entered(today)
}

// A trip that's moved to a given day comes back on the same day, wherever it was moved before.
pub proof fn detours_change_no_return(
  state: State,
  contract: Contract,
  was: Trip,
  via: Day,
  leaves: Day,
  today: Day,
  later: Day,
) {
  claim if on_new_dates(state, contract, was, leaves, none, today) returns direct
      and on_new_dates(state, contract, was, via, none, today) returns detour
      and on_new_dates(state, contract, detour, leaves, none, later) returns indirect {
    indirect.flies_back == direct.flies_back
  }
}

fn is_same_station(contract: Contract, day: Day, other_day: Day) -> Bool {
  contract.has(other_day)
    and contract.posting_on(other_day).station_name == contract.posting_on(day).station_name
}
