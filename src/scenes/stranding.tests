// Taking away the flights of trips that have begun, or that leave today.
import server/scenarios { day, wait }
import ./bodies { flights, station, trip }
import ./steps {
  book, change_flights, flight_list, put_and_agree, set_up_deputies, summaries, with_server,
}

with scenarios

const back_on_saturday = station(flights_back: ["sat"])

test "once new weekdays have dropped today's flight back, canceling it strands nobody" {
  with_server(() => {
    (olga, ann, _) = set_up_deputies()
    _ = book(ann, "ann", trip("leave", "2027-03-08", "2027-03-14"))
    wait(day * 13)
    expect put_and_agree(olga, "/stations/camp", back_on_saturday).is_empty()
    expect flight_list(olga, "2027-03-14", "2027-03-14").is_empty()
    expect change_flights(olga, flights("2027-03-14", back: "canceled")).is_empty()
    expect summaries(ann, "ann") == ["2027-03-08 to 2027-03-14, 5 away, pauses"]
  })
}

test "canceling today's flight back before the weekdays change strands its passengers twice" {
  with_server(() => {
    (olga, ann, _) = set_up_deputies()
    _ = book(ann, "ann", trip("leave", "2027-03-08", "2027-03-14"))
    wait(day * 13)
    expect change_flights(olga, flights("2027-03-14", back: "canceled"))
      == ["ann moved 2027-03-08 to 2027-03-21, 12 away, restarts"]
    expect put_and_agree(olga, "/stations/camp", back_on_saturday)
      == ["ann moved 2027-03-08 to 2027-03-27, 18 away, restarts"]
    expect summaries(ann, "ann") == ["2027-03-08 to 2027-03-27, 18 away, restarts"]
  })
}
