import ./flights { FlightStatus }
import ./samples { camp, on }

type Offset = Int where 0 <= it <= 20
data Request { from: Offset, days: Offset, out: FlightStatus?, back: FlightStatus? }

test "the latest word on each date and way stands, even under other weekdays" (
  requests: List<Request>,
) {
  var station = copy camp, latest = Map<(Way, Int), FlightStatus>()
  for each in requests {
    (first, last) = (on(each.from), on(each.from + each.days))
    station = station.with_flights(FlightChange { first, last, out: each.out, back: each.back })
    for day in first..=last {
      if each.out is some(word) { latest[(:out, day)] = word }
      if each.back is some(word) { latest[(:back, day)] = word }
    }
  }

  // Day 0 is a Monday.
  resent = Station { ..camp, flights_out: [:tue], flights_back: [:wed] }.replacing(station, on(0))
  for (rules, way, weekday) in [
    (station, Way.out, 0),
    (station, Way.back, 6),
    (resent, Way.out, 1),
    (resent, Way.back, 2),
  ] {
    for offset in -7..50 {
      expect rules.flies(way, on(offset)) == match latest.get((way, on(offset))) {
        some(:canceled) => false
        some(:extra) => true
        some(:usual) | none => offset.floor_mod(7) == weekday
      }
    }
  }
}
