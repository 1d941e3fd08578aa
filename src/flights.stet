// What an officer has said of the flights on particular dates.
import ./days { Day }

pub type Way = out | back

// On a `usual` date, the station's weekdays decide.
pub type FlightStatus = usual | canceled | extra

table letter_of(status: FlightStatus) -> u8 {
  :usual    => 'u'
  :canceled => 'c'
  :extra    => 'e'
}

// The latest word on each date for one way, from the day `first` on. Every posting saves a copy, so
// a date takes just one letter.
pub data DatedFlights { first: Day = 0, letters: List<u8> = [] }

pub fn DatedFlights.on(self, day: Day) -> FlightStatus {
  match @letters.get(day - @first) {
    some('c') => :canceled
    some('e') => :extra
    else => :usual
  }
}

// Both days are included.
pub fn DatedFlights.set(edit self, first: Day, last: Day, word: FlightStatus) {
  claim every day: Day {
    @on(day) == if first <= day <= last { word } else { (old self).on(day) }
  }

  start = if @letters.is_empty() { first } else { min(@first, first) }
  end = max(@first + @letters.size, last + 1)
  @letters = List.filled_by(end - start, i => {
    letter_of(if first <= start + i <= last { word } else { @on(start + i) })
  })

  @first = start
}

// A way that's none stays as it was.
pub data FlightChange {
  first: Day,
  last: Day,
  out: FlightStatus? = none,
  back: FlightStatus? = none,
} where first <= last
