# Notes

## Rules that must always hold
1. Each day of my contract counts as exactly one of on site, traveling or away.
2. My deputy and I are never booked away together, travel days included.
3. Every rest break that I have coming is earned by the day that it leaves.
4. Moving a trip never silently leaves a later break unearned. No other trip of mine is moved or
   canceled unless whoever made the change agreed to that, and was told which.
5. My coming trips fly on days that have flights, and are over before my transfer or contract end.
6. Only a benefits officer and I can see or change my trips, and only an officer sets the rules.
7. A booking that was confirmed is never lost.
8. My contract and my coming trips are judged by the policy as it is today, apart from rule 11.
9. Agreeing to an offer never does anything to another trip that the offer didn't show.
10. While the policy and my contract stay the same, a trip moved to a given day comes back on the
    same day, whatever moves without `flies_back` it has had in between.
11. Ending a station's breaks never lowers anyone's count for today or an earlier day.
12. Nothing, not even an offer, shows me why my deputy is away, apart from a projection's one hint.
13. A change of flights or weekdays never leaves me waiting for a flight that it took away, even if
    I'm already away, and never undoes a departure that an officer recorded.
14. Being stranded never leaves my deputy and me booked away together, or a coming break unearned.
15. A change of flights or weekdays never changes where I was on a day before today.
16. Changing a trip's kind never changes that trip's dates or travel days.
17. Sending the kind that a trip already has changes nothing.
18. Only one person at a time can remove officers or reset their passwords, once the service has
    started with that admin's name.
19. No break of mine loses its dates to nothing but my deputy's pushed trip.
20. An absence that has begun is never turned into a break that wasn't earned, even by an officer.

## Other rules
- One server holds one agency. Its days begin at midnight UTC.
- A request needs no approval. One that meets the rules is booked at once.
- A contract's first and last days are both part of it, and the count starts at 0 on the first.
- Days on site beyond the interval aren't saved up for the next break.
- Days at a station without breaks pause the count. If its breaks were ended, that's from the day of
  that change: earlier days there still count, even in a contract that's entered or edited later.
- Sending a station again without `rest` doesn't move that day. Giving it breaks again makes all its
  days count.
- If a station's breaks were ended under an older version, which didn't save that day, none of its
  days count. If an officer gives it breaks and ends them again, all its days so far do.
- For each date and way, an officer's latest word on a flight stands, whatever the weekdays become.
  It still does once the date is past, as for a full break that's recorded without `flies_back`.
- A change of flights is a change of policy.
- A coming trip only comes back sooner on a flight that the change adds. One that ran already doesn't
  shorten it, so a trip that an older version left stretched has to be moved by hand.
- A flight is taken away if it ran before a change of flights, and doesn't after it. So making an
  extra flight `usual` can take it away. New weekdays take flights away only from tomorrow on.
- New weekdays drop today's flight from the list, and strand nobody on it.
- If an officer entered a trip's departure on the day that it leaves, by a record, a move or a
  correction, it has really left. A change of kind neither says so nor unsays it.
- Any other trip that leaves today, on a flight that's taken away, never left. That includes any that
  an older version saved. It's pushed like a coming trip, under today's policy.
- A trip that has left is stranded if its flight back is taken away. It takes the first flight
  after that one, and keeps its departure, travel time, absence rule and remembered length.
  The added days are days away. No change of policy alters any other trip that has begun.
- Stranded trips are settled first. The person's coming trips give way to them, and so do those of
  their deputy and of anyone whose deputy they are. A transfer or the contract's end doesn't, so
  then the whole change is refused.
- If several people can't be stranded, the reply is about the first by name, with that person's first
  reason. So Ann's `crosses_transfer` comes before Bo's `outside_contract`.
- On the routes for flights, a 400 comes before the 404 for an unknown station.
- A flight's passengers include anyone whose trip an officer recorded on it, even if it's canceled.
  Someone on a transfer isn't a passenger.
- A break may be shorter than a full one. Days spent waiting for the flight back count as away.
- `min_days_left` is how many days of the contract have to follow a break's last travel day.
- `restarts_from_days` counts an absence's days away, without its travel.
- The officer says for each transfer whether it pauses or restarts the count. Days that are carried
  over count one for one toward the new station's interval.
- A contract needs a day at the station before and after each transfer, though a trip may take up
  that day. A transfer isn't held to flight days, and can't be put on a deputy's day off site, even
  in the past.
- A trip has begun on the day that it leaves. Staff can't book, move or cancel it from then on, or
  send it a kind, even the one that it has.
- An officer may record or correct a trip that has begun. It isn't held to flight days, a break's
  length or `min_days_left`, but a break on a new date must be earned.
- A trip that's given another kind keeps its id. All its days count by that kind's rule as it is on
  the day of the change, even if the trip has begun or is over.
- A trip that becomes a break is judged like a new break on its dates, and is never shortened to fit.
  If it has begun, it only has to be earned.
- A change of kind has knock-ons as a move or a correction does, and needs the same consent.
- In a change of kind, a 404 comes before `already_begun`, and that before `unknown_kind`.
- A record can't overlap a deputy's trip or transfer. In a correction, only the days that it adds to
  the trip can cause `deputy_away`, whose `date` is one of them.
- If a record, a correction, or a change of kind or contract leaves a break that has begun unearned,
  that's a knock-on too. So is taking days from one that was already short of today's interval.
- A trip that has begun keeps its travel time and its absence rule when the policy changes, and
  when it's corrected. If it's moved to a coming day it follows today's policy, and if it's moved to
  another station it takes that one's travel time. A new interval applies to the count so far.
- A trip remembers its days away from the last request that gave its `flies_back` or changed its
  kind. A push, or a move without `flies_back`, takes that many, up to a full break's for a break,
  and then the next flight.
- A break that was never given a `flies_back` or another kind is a full break of its station whenever
  it's moved or pushed. Any trip that an older version saved remembers the days away that it had.
- Booking or moving a trip can push only that person's later breaks. A change of contract or policy
  can push their other coming trips too. A deputy's trips give way only to a stranded trip.
- A pushed trip takes the first later date that's allowed, and is canceled if there's none. No
  departure is pulled earlier, and breaks keep their order, as do other trips that are pushed together.
- After a change of policy, a break has kept its dates unless, as things end up, a rule, that person's
  own trips or a stranded trip rules them out. So does an earlier break that's pushed past them.
- After a change of policy, every pushed trip gives up its dates before anyone chooses. A person and
  their deputy choose in order of name, and then again for as long as the other's move has freed an
  earlier date. A break that turns out not to need pushing takes its dates back.
- If a break has lost its dates again once everyone has chosen, they're held, and the deputy's pushed
  trip goes later or is canceled. If the break then can't use them, they're released, but if that has
  it displaced yet again they stay held, even though nobody may end up on them.
- Knock-ons are reported to whoever made the change. The service sends no messages.
- A new rule for a kind of absence applies to every coming trip of that kind. That's the change
  itself and not a knock-on, so no offer shows it.
- An offer stands for its knock-ons alone, so it never expires, and fits any change that has the same
  ones. `?agree=` may come with `?reschedule=false`.
- A projected break reserves nothing, so a deputy can book its dates.
- In a projection, whoever earned their break first goes first, and a tie goes by name. One that was
  earned before a transfer counts as earned on arrival.
- A person has one deputy, and may be the deputy of several. A new pairing ignores days that are past.
- A person and their deputy can't both be away, even in an emergency. To record that, an officer has
  to end the pairing first.
- A deputy whose contract has ended, or not begun, isn't "away", and blocks nothing.
- Staff can learn the days that their deputy is off site. Staggering depends on when each teammate's
  next break falls due, so a projection can also hint at whether their trip restarts their count, or
  is a rest break. That names its kind if the policy has only one that fits.
- A person has one contract. To renew it, an officer moves its end. Deleting the contract or the
  account deletes its trips and pairings.
- Stations and kinds of absence can be changed, but not deleted.
- Any officer can add another, but only the admin can remove other officers or reset their passwords.
- Limits: a contract has 3,660 days, 50 transfers and 500 trips, and 200 people can be linked through
  deputies. An interval is up to 104 weeks, a break 90 days, and travel 14 days each way. Dates are
  in the years 2000 to 2999.
