// The routes for people and their contracts.
import error
import json { Json }
import time
import server/http { Request, Response, SignedIn, Staff }
import server/verbs { Verbs }
import ./access
import ./accounts
import ./calendar { Place }
import ./contract_terms { ContractTerms, terms_of }
import ./days { date_of }
import ./policy { Name }
import ./schedule { Schedule }
import ./state { Person, State, database }

pub fn add_routes(edit router: http.Router<Text>) {
  router.read("GET /people", list_people)
  router.read("GET /people/:name", show_person)
  router.read("GET /people/:name/calendar", show_calendar)
  router.write("PUT /people/:name/contract", set_contract)
  router.write("DELETE /people/:name/contract", remove_contract)
}

data PersonReply { name: Text, contract: ContractTerms }
PersonReply is Json { writes_null = true }

fn person_reply(name: Str, person: Person) -> PersonReply {
  PersonReply { name, contract: terms_of(person.schedule.contract) }
}

type PageSize = Int where 1 <= it <= 200
data Page is http.Query { from: Text = "", limit: PageSize = 50 }

data PeopleReply { people: List<PersonReply>, next: Text? }
PeopleReply is Json { writes_null = true }

fn list_people(_: Staff<Text>, request: Request, wanted: Page) -> PeopleReply {
  database.read(request, state => {
    page = state.people.all()
      .page(wanted.from, wanted.limit, (name, person) => person_reply(name, person))
    PeopleReply { people: page.items, next: page.next }
  })
}

fn show_person(caller: SignedIn<Text>, request: Request, name: Name) -> PersonReply {
  database.read(request, state => person_reply(name, access.person(state, caller, name)))
}

data StretchReply { first: time.Date, last: time.Date, place: Place, station: Text }
data Totals { on_site: Int, traveling: Int, away: Int }
data CalendarReply is Json { days: Totals, stretches: List<StretchReply> }

fn show_calendar(caller: SignedIn<Text>, request: Request, name: Name) -> CalendarReply {
  database.read(request, state => {
    schedule = access.person(state, caller, name).schedule
    stretches = calendar.stretches(schedule)
    CalendarReply {
      days: Totals {
        on_site: calendar.days_spent(stretches, :on_site),
        traveling: calendar.days_spent(stretches, :traveling),
        away: calendar.days_spent(stretches, :away),
      },
      stretches: stretches.map(stretch => StretchReply {
        first: date_of(stretch.first),
        last: date_of(stretch.last),
        place: stretch.place,
        station: schedule.contract.posting_on(stretch.first).station_name,
      }),
    }
  })
}

fn set_contract(
  officer: Staff<Text>,
  request: Request,
  name: Name,
  terms: ContractTerms,
) -> Response {
  database.write(request, officer, (state, tx) => {
    member_id = accounts.member_id(tx, name)
    person = Person { member_id, schedule: Schedule(terms.to_contract(state)) }
    state.people.put(name, person)
    http.json_of(200, person_reply(name, person))
  })
}

fn remove_contract(officer: Staff<Text>, request: Request, name: Name) -> Response {
  database.write(request, officer, (state, _) => {
    if not state.people.has(name) { fail error.not_found() }
    state.remove_person(name)
    http.empty(204)
  })
}
