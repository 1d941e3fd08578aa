# Notes

## Rules that must always hold
1. Each day of my contract counts as exactly one of on site, traveling or away.
2. My deputy and I are never booked away together, travel days included, even if I'm stranded.
3. Every rest break that I have coming is earned by the day that it leaves, even if I'm stranded.
   Not even an officer can turn an absence that has begun into a break that wasn't earned.
4. Moving a trip never silently leaves a later break unearned. No other trip of mine is moved or
   canceled unless whoever made the change agreed to that and was told which, and agreeing to an
   offer does nothing to another trip that the offer didn't show.
5. My coming trips fly on days that have flights, and are over before my transfer or contract end.
6. My contract and my coming trips are judged by the policy as it is today. But ending a station's
   breaks never lowers anyone's count for today or an earlier day.
7. No break of mine loses its dates to nothing but my deputy's pushed trip.
8. While the policy and my contract stay the same, a trip moved to a given day comes back on the
   same day, whatever moves without `flies_back` it has had in between.
9. Changing a trip's kind never changes its dates or travel days, and sending the kind that it
   already has changes nothing.
10. A change of flights or weekdays never leaves me waiting for a flight that it took away, even if
    I'm already away. It never undoes a departure that an officer recorded, or changes where I was
    on a day before today.
11. Only a benefits officer and I can see or change my trips, and only an officer sets the rules.
    Nothing, not even an offer, shows me why my deputy is away, apart from a projection's one hint.
12. Only one person at a time can remove officers or reset their passwords, once the service has
    started with that admin's name.
13. A booking that was confirmed is never lost.

## Other rules

### The agency
- One server holds one agency. Its days begin at midnight UTC.
- Any officer can add another. Stations and kinds of absence can be changed, but not deleted.
- A contract has at most 3,660 days, 50 transfers and 500 trips, and 200 people can be linked
  through deputies. An interval is up to 104 weeks, a break 90 days, and travel 14 days each way.
  Dates are in the years 2000 to 2999.

### Contracts and deputies
- A person has one contract, which includes its first and last days. To renew it, an officer moves
  its end. Deleting the contract or the account deletes its trips and pairings.
- A contract needs a day at the station before and after each transfer, though a trip may take up
  that day. A transfer isn't held to flight days.
- A person has one deputy, and may be the deputy of several. A new pairing ignores days that are
  past. A deputy whose contract has ended, or not begun, blocks nothing.
- No transfer or record can be put on a deputy's day off site, even in the past or in an emergency,
  unless an officer ends the pairing first. In a correction, only the days that it adds to the trip
  can cause `deputy_away`, whose `date` is one of them.

### The count
- The count starts at 0 on a contract's first day, and days beyond the interval aren't saved up for
  the next break. A new interval applies to the count so far.
- Days that are carried over a transfer count one for one toward the new station's interval.
- Days at a station without breaks pause the count. If its breaks were ended, that's from the day of
  that change, even in a contract that's entered or edited later, and sending the station again
  without `rest` doesn't move that day. Giving it breaks again makes all its days count.
- If a station's breaks were ended under an older version, which didn't save that day, none of its
  days count.
- `restarts_from_days` counts an absence's days away, without its travel. Days spent waiting for the
  flight back count as away.

### Booking and moving
- A request needs no approval. One that meets the rules is booked at once.
- A break may be shorter than a full one. `min_days_left` is how many days of the contract have to
  follow its last travel day.
- A trip remembers its days away from the last request that gave its `flies_back` or changed its
  kind. A push, or a move without `flies_back`, takes that many, up to a full break's for a break,
  and then the next flight. A break that has had neither request is always a full one. A trip that
  an older version saved remembers the days away that it had.
- A trip that becomes a break is never shortened to fit. In a change of kind, a 404 comes before
  `already_begun`, and that before `unknown_kind`.

### Trips that have begun
- A trip has begun on the day that it leaves. Staff can't book, move or cancel it from then on.
- An officer may record or correct it. It isn't held to flight days, a break's length or
  `min_days_left`, but a break on a new date must be earned.
- It keeps its travel time and its absence rule when the policy changes, and when it's corrected. If
  it's moved to a coming day it follows today's policy, and if it's moved to another station it
  takes that one's travel time. No change of policy alters it, but for taking away its flight.
- If a record, a correction, or a change of kind or contract leaves a break that has begun unearned,
  that's a knock-on. So is taking days from one that was already short of today's interval.

### Pushed trips
- Booking a trip, moving it or changing its kind can push only that person's later breaks. A change
  of contract or policy can push their other coming trips too. A deputy's trips give way only to a
  stranded trip.
- A pushed trip takes the first later date that's allowed, and is canceled if there's none. Breaks
  keep their order, as do other trips that are pushed together.
- After a change of policy, every pushed trip gives up its dates before anyone chooses. A person and
  their deputy choose in order of name, and then again for as long as the other's move has freed an
  earlier date.
- A break keeps its dates through that unless, as things end up, a rule, that person's own trips, an
  earlier break that's pushed past them or a stranded trip rules them out. Otherwise it takes them
  back from the deputy's pushed trip. If it has lost them again once everyone has chosen, they're
  held, and that trip goes later or is canceled. If the break then can't use them, they're released,
  but if that has it displaced yet again they stay held, even though nobody may end up on them.
- A new rule for a kind of absence applies to every coming trip of that kind. That's the change
  itself and not a knock-on, so no offer shows it.
- Knock-ons are reported to whoever made the change, and the service sends no messages. An offer
  fits any change that has the same knock-ons. `?agree=` may come with `?reschedule=false`.

### Flights
- For each date and way, an officer's latest word on a flight stands, whatever the weekdays become.
  It still does once the date is past, as for a full break that's recorded without `flies_back`.
- A flight is taken away if it ran before a change, and doesn't after it. So making an extra flight
  `usual` can take it away.
- A trip that never left is pushed under today's policy. A change of kind neither says nor unsays
  that a trip has really left, and no trip that an older version saved is known to have.
- A stranded trip keeps its departure, travel time, absence rule and remembered length.
- If several people can't be stranded, the reply is about the first by name, with that person's
  first reason. So Ann's `crosses_transfer` comes before Bo's `outside_contract`.
- A coming trip only comes back sooner on a flight that the change adds. So one that an older
  version left stretched has to be moved by hand.
- A flight's passengers include anyone whose trip an officer recorded on it, even if it's canceled.
  Someone on a transfer isn't a passenger.
- On the routes for flights, a 400 comes before the 404 for an unknown station.

### Projections
- A projected break reserves nothing, so a deputy can book its dates.
- Whoever earned their break first goes first, and a tie goes by name. One that was earned before a
  transfer counts as earned on arrival.
- Staff can learn the days that their deputy is off site. Staggering depends on when each teammate's
  next break falls due, so a projection can also hint at whether their trip restarts their count, or
  is a rest break. That names its kind if the policy has only one that fits.
