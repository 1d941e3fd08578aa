// Which days count at a station whose breaks have been ended.
import server/scenarios { day, wait }
import ./bodies { contract, station, transfer }
import ./steps {
  cycle_of, hire, kill_and_restart, log_in, set_contract, set_station, set_up_agency, with_server,
}

with scenarios

const without_breaks = station(has_breaks: false)

test "ending a station's breaks keeps the days that were worked there before" {
  with_server(() => {
    olga = set_up_agency()
    (past, coming) = (transfer("2027-02-24", "town"), transfer("2027-03-15", "town"))
    ann = hire(olga, "ann", contract(start: "2027-01-30", end: "2027-05-22", transfers: [past]))
    bo = hire(olga, "bo", contract(start: "2027-02-15", end: "2027-05-22", transfers: [coming]))
    expect cycle_of(ann, "ann").int_at("days_on_site") == 29

    set_station(olga, "camp", without_breaks)
    expect cycle_of(ann, "ann").int_at("days_on_site") == 29
    expect cycle_of(ann, "ann").text_at("projected.0.leaves") == "2027-03-08"
    kill_and_restart()
    expect cycle_of(ann, "ann").int_at("days_on_site") == 29
    set_contract(olga, "ann", contract(start: "2027-01-30", end: "2027-06-30", transfers: [past]))
    expect cycle_of(ann, "ann").int_at("days_on_site") == 29

    cycle = cycle_of(bo, "bo")
    expect cycle.text_at("projected.0.earned_on") == "2027-03-30"
    expect cycle.text_at("projected.0.leaves") == "2027-04-05"
    wait(day * 7)
    set_station(olga, "camp", without_breaks)
    expect cycle_of(bo, "bo").int_at("days_on_site") == 14
    expect cycle_of(bo, "bo").json_at("projected") == cycle.json_at("projected")
  })
}

test "those days count in a later contract too, and all days do once the breaks are back" {
  with_server(() => {
    olga = set_up_agency()
    set_station(olga, "camp", without_breaks)
    wait(day * 7)
    ann = hire(olga, "ann", contract(start: "2027-02-15", end: "2027-05-22"))
    expect cycle_of(ann, "ann").int_at("days_on_site") == 14
    expect ann.get("/people/ann/calendar").int_at("stretches.size") == 1

    for rules in [station(), without_breaks] {
      set_station(olga, "camp", rules)
      expect cycle_of(ann, "ann").int_at("days_on_site") == 21
    }
  })
}

test "no day counts at a station that never had breaks, and no request can say when they ended" {
  with_server(() => {
    olga = log_in("olga")
    for _ in 0..2 { set_station(olga, "camp", without_breaks) }

    ann = hire(olga, "ann", contract(start: "2027-02-15", end: "2027-05-22"))
    expect cycle_of(ann, "ann").int_at("days_on_site") == 0

    backdated = `{"flights_out":["mon"],"flights_back":["sun"],"breaks_ended":20870}`
    expect olga.put("/stations/camp", backdated).status() == 400
    policy = olga.get("/policy").body
    for rules in [station(), without_breaks] { set_station(olga, "camp", rules) }
    expect olga.get("/policy").body == policy and not policy.contains("ended")
  })
}
