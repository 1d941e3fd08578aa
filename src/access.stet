// Who may see and change a person's schedule.
import error
import server/http { SignedIn }
import ./state { Person, State, officer_role }

// Anyone else gets 404, as if there were no such person.
pub fn person(state: State, caller: SignedIn<Text>, name: Str) -> Person {
  claim if succeeds { result.member_id == caller.id or caller.role >= officer_role }

  found = error.found(state.people.get(name))
  if found.member_id != caller.id and caller.role < officer_role { fail error.not_found() }
  found
}
