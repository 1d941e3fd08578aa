// Who may see and change a person's schedule.
import error
import server/http { SignedIn }
import ./days { Day }
import ./state { Person, State, officer_role }

// Anyone else gets 404, as if there were no such person.
pub fn person(state: State, caller: SignedIn<Text>, name: Str) -> Person {
  claim if succeeds { result.member_id == caller.id or caller.role >= officer_role }

  found = error.found(state.people.get(name))
  if found.member_id != caller.id and caller.role < officer_role { fail error.not_found() }
  found
}

// A trip has begun on the day that it leaves. From then on it's history, which only an officer may
// add or correct.
pub fn permit_date(caller: SignedIn<Text>, leaves: Day, today: Day) {
  claim succeeds == (leaves > today or caller.role >= officer_role)

  if leaves <= today and caller.role < officer_role {
    fail error.forbidden(
      "only an officer can change a trip from today or earlier",
      code: "already_begun",
    )
  }
}
