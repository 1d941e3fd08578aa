// Proves that what one person's trips are for makes no difference to another's eligible dates or
// bookings. Nothing calls this code. A projection isn't covered, for the reason that NOTES.md
// gives.
import ./booking { Proposal }
import ./days { Day }
import ./openings { Refusal }
import ./projection { Projected }
import ./schedule { Schedule, Trip }
import ./state { Person, State }
import ./teams

// A move, the knock-ons in its impact and a change of kind are bookings too.
pub type Question = eligible_dates(first: Day, last: Day) | booking(trip: Trip, today: Day)

type Answer = dates(List<Projected>) | proposed(Proposal) | refused(Refusal)

fn answer(state: State, name: Str, question: Question) -> Answer {
  match question {
    :eligible_dates(first, last) => :dates(teams.eligible_breaks(state, name, first, last))
    :booking(trip, today) => {
      proposal = teams.propose(state, name, trip, today) catch refusal { return :refused(refusal) }
      :proposed(proposal)
    }
  }
}

// `fails nothing` makes sure that refusals are compared too.
pub fn purposes_change_no_answer(
  edit state: State,
  asker: Str,
  question: Question,
  other: Str,
  changed: Schedule,
) -> ProofOnly<Bool> fails nothing {
  claim result

  person = state.people.get(other) else return proof_only(true)
  if other == asker or not has_same_dates(person.schedule, changed) { return proof_only(true) }

  prove changed.outline() == person.schedule.outline()
  original = copy state
  state.people.put(other, Person { ..person, schedule: changed })

  // An answer reads the other rows only through `partners`, which is the same in both states.
  (covered, covered_before) = (state.covered_by(asker), original.covered_by(asker))
  proof same_members_sorted(covered, covered_before, (a, b) => a < b)
  (names, names_before) = (state.partner_names(asker), original.partner_names(asker))
  prove names == names_before
  (partners, partners_before) = (state.partners(asker), original.partners(asker))
  prove identical(partners, partners_before)

  (before, after) = (answer(original, asker, question), answer(state, asker, question))
  proof_only(identical(before, after))
}

// This doesn't call `outline`, or a mistake there would change the rule along with the code.
fn has_same_dates(one: Schedule, other: Schedule) -> Bool {
  one.contract == other.contract
    and one.trips.size == other.trips.size
    and every i in 0..one.trips.size {
      one.trips[i] == Trip {
        ..other.trips[i],
        id: one.trips[i].id,
        purpose: one.trips[i].purpose,
        days_asked: one.trips[i].days_asked,
        is_recorded: one.trips[i].is_recorded,
      }
    }
}
