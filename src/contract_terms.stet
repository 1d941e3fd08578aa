// A contract as it's written in requests and replies.
import error
import json { Json }
import ./contract { Contract, Transfer }
import ./days { Date, date_of, day_of }
import ./policy { Effect, Name, Station, TravelDays }
import ./state { State }

const max_contract_days = 3_660

pub data TransferTerms { leaves: Date, to: Name, travel_days: TravelDays = 1, count: Effect }
pub type Transfers = List<TransferTerms> where it.size <= 50, "may list at most 50 transfers"
pub data ContractTerms { start: Date, end: Date, station: Name, transfers: Transfers = [] }
pub ContractTerms is Json

pub fn ContractTerms.to_contract(self, state: State) -> Contract {
  claim if succeeds { state.has_stations_of(result) }

  (start, end) = (day_of(@start), day_of(@end))
  error.check(
    end - start < max_contract_days,
    "a contract lasts ten years at most",
    code: "bad_contract",
  )
  var contract = Contract.of(start, end, @station, station(state, @station))
    else fail error.bad_request("the contract ends before it starts", code: "bad_contract")

  for terms in @transfers.sorted_by(each => each.leaves) {
    invariant state.has_stations_of(contract)

    transfer = Transfer {
      leaves: day_of(terms.leaves),
      station_name: terms.to,
      station: station(state, terms.to),
      travel_days: terms.travel_days,
      effect: terms.count,
    }

    if not contract.add_transfer(transfer) {
      fail error.bad_request(
        "a transfer needs a day on site before it, and one after it",
        code: "bad_contract",
      )
    }
  }

  contract
}

fn station(state: State, name: Str) -> Station {
  state.stations.get(name)
    else fail error.bad_request("there's no such station", code: "unknown_station")
}

pub fn terms_of(contract: Contract) -> ContractTerms {
  ContractTerms {
    start: date_of(contract.start()),
    end: date_of(contract.end()),
    station: contract.postings[0].station_name,
    transfers: contract.postings[1..].map(posting => TransferTerms {
      leaves: date_of(posting.first),
      to: posting.station_name,
      travel_days: posting.travel_days,
      count: posting.effect,
    }),
  }
}
