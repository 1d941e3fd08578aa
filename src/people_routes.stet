// The routes for people, their contracts and their deputies.
import error
import json { Json }
import time
import server/http { Request, Response, SignedIn, Staff }
import server/verbs { Verbs }
import ./access
import ./accounts
import ./booking
import ./calendar { Place }
import ./contract_terms { ContractTerms, terms_of }
import ./days { date_of, day_at }
import ./policy { Name }
import ./replies { Consent, KnockOnReply }
import ./schedule { Schedule }
import ./state { Person, State, database }
import ./teams { max_team_size, team_of }
import ./trip_changes { save_if_agreed }

pub fn add_routes(edit router: http.Router<Text>) {
  router.read("GET /people", list_people)
  router.read("GET /people/:name", show_person)
  router.read("GET /people/:name/calendar", show_calendar)
  router.write("PUT /people/:name/contract", set_contract)
  router.write("DELETE /people/:name/contract", remove_contract)
  router.write("PUT /people/:name/deputy", set_deputy)
  router.write("DELETE /people/:name/deputy", remove_deputy)
}

data PersonReply { name: Text, contract: ContractTerms, deputy: Text?, deputy_for: List<Text> }
PersonReply is Json { writes_null = true }

fn person_reply(state: State, name: Str, person: Person) -> PersonReply {
  PersonReply {
    name,
    contract: terms_of(person.schedule.contract),
    deputy: person.deputy,
    deputy_for: state.covered_by(name),
  }
}

type PageSize = Int where 1 <= it <= 200
data Page is http.Query { from: Text = "", limit: PageSize = 50 }

data PeopleReply { people: List<PersonReply>, next: Text? }
PeopleReply is Json { writes_null = true }

fn list_people(_: Staff<Text>, request: Request, wanted: Page) -> PeopleReply {
  database.read(request, state => {
    page = state.people.all()
      .page(wanted.from, wanted.limit, (name, person) => person_reply(state, name, person))
    PeopleReply { people: page.items, next: page.next }
  })
}

fn show_person(caller: SignedIn<Text>, request: Request, name: Name) -> PersonReply {
  database.read(request, state => person_reply(state, name, access.person(state, caller, name)))
}

data StretchReply { first: time.Date, last: time.Date, place: Place, station: Text }
data Totals { on_site: Int, traveling: Int, away: Int }
data CalendarReply is Json { days: Totals, stretches: List<StretchReply> }

fn show_calendar(caller: SignedIn<Text>, request: Request, name: Name) -> CalendarReply {
  database.read(request, state => {
    schedule = access.person(state, caller, name).schedule
    stretches = calendar.stretches(schedule)
    CalendarReply {
      days: Totals {
        on_site: calendar.days_spent(stretches, :on_site),
        traveling: calendar.days_spent(stretches, :traveling),
        away: calendar.days_spent(stretches, :away),
      },
      stretches: stretches.map(stretch => StretchReply {
        first: date_of(stretch.first),
        last: date_of(stretch.last),
        place: stretch.place,
        station: schedule.contract.posting_on(stretch.first).station_name,
      }),
    }
  })
}

data ContractReply is Json { contract: ContractTerms, knock_ons: List<KnockOnReply> }

fn set_contract(
  officer: Staff<Text>,
  request: Request,
  name: Name,
  consent: Consent,
  terms: ContractTerms,
) -> Response {
  database.write(request, officer, (state, tx) => {
    (member_id, contract) = (accounts.member_id(tx, name), terms.to_contract(state))
    person = state.people.get(name) else Person { member_id, schedule: Schedule(contract) }
    replies.or_refusal(name, () => {
      proposal =
        booking.change_contract(person.schedule, contract, state.partners(name), day_at(tx.now))
      knock_ons = save_if_agreed(edit state, name, person, proposal, consent)
      http.json_of(200, ContractReply { contract: terms_of(contract), knock_ons })
    })
  })
}

fn remove_contract(officer: Staff<Text>, request: Request, name: Name) -> Response {
  database.write(request, officer, (state, _) => {
    if not state.people.has(name) { fail error.not_found() }
    state.remove_person(name)
    http.empty(204)
  })
}

data DeputyChoice is Json { deputy: Name }

fn set_deputy(
  officer: Staff<Text>,
  request: Request,
  name: Name,
  choice: DeputyChoice,
) -> Response {
  error.check(choice.deputy != name, "nobody is their own deputy", code: "bad_deputy")
  database.write(request, officer, (state, tx) => {
    if not state.people.has(name) { fail error.not_found() }
    error.check(state.people.has(choice.deputy), "a deputy needs a contract", code: "bad_deputy")
    if state.set_deputy(name, choice.deputy, day_at(tx.now)) is some(clash) {
      return replies.refused(:clash(clash))
    }

    if team_of(state, name).size > max_team_size {
      fail error.conflict(
        "at most {max_team_size} people can be linked as deputies",
        code: "team_too_large",
      )
    }

    http.json_of(200, person_reply(state, name, state.person(name)))
  })
}

fn remove_deputy(officer: Staff<Text>, request: Request, name: Name) -> Response {
  database.write(request, officer, (state, _) => {
    if not state.people.update(name, person => { person.deputy = none }) { fail error.not_found() }
    http.empty(204)
  })
}
