# Reviews

## 2027-01-08, at 9b11c5d
One bug, and some gaps for the owner to decide. Everything below was seen on the built server.

### What was tried
- About 2,500 random runs of 130 steps over HTTP, with 2 to 8 linked people, checked by a separate
  day-by-day calendar: bookings, records, moves, impacts, offers, and changes of kind, contract,
  station and flights. Two runs showed the bug below, and nothing else was wrong.
- Strangers, a deputy, officers against each other, a deleted account, odd names, kinds and queries,
  the first and last dates allowed, repeats with an `Idempotency-Key`, and eight bookings at once.
- A kill and a restart, data from an older version, a second server on the same data (it won't
  start), and a data file cut in half (it logs that, and starts with what's left).
- Changes of policy and flights for 200 linked people with 72,000 breaks, and for 3,000 people with
  45,000. The slowest took about a second.
- No days passed during these runs. Trips that had begun were entered as an officer's records.

### Bug: a break that still fits is canceled or pushed to make room for a deputy's pushed trip
NOTES.md says "A deputy's trips give way only to a stranded trip", and README.md said that no break
gives way to a deputy's. Nobody is stranded in either case here. The offer does show the loss, but
the officer can only agree to it or give up the change. NOTES.md also lets a break take its dates
back just "once in each change". If that's meant to allow this, the two rules disagree.

**After a change of policy.** Bo is Ann's deputy. `camp` has flights every day, one travel day, and a
break of 2 days after 1 week. Dates are in 2030, and the breaks are booked without `flies_back`.
1. Ann's contract is 02-04 to 05-07, with breaks on 02-13, 03-05 and 04-04.
2. Bo's is 01-26 to 05-07, with breaks on 02-04 and 04-17.
3. The officer makes the break 25 days after 2 weeks, and agrees to the offer.

- *Right:* Bo ends with a break. With his first one canceled, he has 81 days on site by 04-17, so that
  one should stay. Or his first is pushed to 03-17, after Ann's first.
- *Seen:* both of Bo's breaks are canceled, and he has no eligible date left. Ann gets two, 02-18 to
  03-16 and 03-31 to 04-26, and the second is on Bo's dates. Once that's canceled, booking Bo's 04-17
  to 04-20 again gets 201.

**After a change of flights.** Bo is Ann's deputy. The station has flights out on Friday and Saturday
and back every day, one travel day, and a break of 1 day after 1 week. `leave` pauses the count, and
`medical` restarts it. Dates are in 2027, and both contracts are 05-15 to 07-31.
1. Ann has leave from 06-04, flying back 06-11, and a break on 06-18.
2. Bo has medical from 06-12, flying back 06-14, and a break on 06-25.
3. The officer cancels the flights out from 06-04 to 06-15.

- *Right:* no break loses its dates to the other person's trip. With Bo's medical moved to July, his
  06-25 break is earned and its flights run, so Ann's leave should go around it.
- *Seen:* the offer moves Ann's leave to 06-18 to 06-25 and her break to 06-26, both onto Bo's break.
  His medical goes to 07-02, and his break to 07-16. If Ann also has a break on 07-02 and Bo one on
  07-09, that one of his is canceled.

### For the owner to decide
Each follows NOTES.md, but could hurt someone. The worst are first.
1. **New weekdays leave someone who's away on a flight that doesn't run.** Ann is due back on Sunday,
   and the flights back change to Saturday. That gets 200 with no knock-on, and so does then canceling
   every flight back for two weeks. She's still due on Sunday, and is on no passenger list. Her count
   runs from then, and her deputy may leave.
2. **Restoring flights doesn't undo a mistaken cancellation.** After 60 days of flights back are
   canceled and made `usual` again, a stranded person is still away until 03-14 and not 01-10. A coming
   absence of 5 days also stays at 54, and now restarts the count. Neither is reported, and each trip
   has to be put right by hand.
3. **A closure can make a break of any length.** With no flights back for 90 days, a 5-day break is
   listed as eligible, and can be booked, from 01-11 to 04-11.
4. **One person can block a cancellation for everyone.** If their next flight back is after their
   contract's end, the change gets 409, and the flight stays on offer until their contract is changed.
5. **Past breaks are judged by today's policy** (this widens the open question in NOTES.md). After the
   interval goes from 4 weeks to 6, a break that was fairly taken can be changed to leave, but changing
   it back gets 409 `unearned`. So does correcting its departure by a day. After a station's breaks
   are ended, recording one that was taken before that gets 409 `no_breaks_here`.
6. **An evacuation can't be recorded while the deputy is away,** unless the pairing is ended first.
7. **Deleting a contract erases all its trips at once,** past ones too, with no offer to agree to.
8. **A projection can tell someone why their deputy is away.** When Ann's leave became medical, Bo's
   first projected break moved from 02-22 to 02-15.
9. **A booking that's sent twice with `?reschedule=true`,** and no `Idempotency-Key`, books two breaks.

## 2027-01-08, a second review, at 37d8f42
Two more bugs, and more gaps for the owner. Neither bug is in the rules for trips. The code hasn't
changed since the review above, so its bug is still open. Everything below was seen on the built
server, with its clock shifted where days had to pass.

### What was tried
- 665 random runs of 170 steps over HTTP **with days passing,** often to the day of a flight, and with
  kills in between. They had 2 to 4 people, two stations, transfers, and stranded trips. A separate
  day-by-day calendar checked the counts, eligible dates, projections, `earned_on`, passengers and
  knock-ons, and each impact was compared with its move. Nothing was wrong.
- Replacing the admin, names that look alike, misspelled fields, odd ways to write consent, paging,
  and a repeat of a large change with an `Idempotency-Key`.
- Twenty kills during bookings by eight callers, which lost none that was confirmed. Data reached
  through a link, replaced or removed while in use (writes get 503), and with a byte changed (it won't
  start). An upgrade while someone's away, and going back to the older version (it won't start).
- Cycles and impacts for 200 linked people with 60,000 trips, and changes of policy and flights for
  20,000 people with 300,000. The slowest took a second. Also up to 13 years of canceled flights.

### Bug: a former admin keeps the admin's powers, and nobody can lock them out
1. Start with `ADMIN_NAME=olga`. She adds the officer Otto, and a contract and a break for Ann.
2. Olga leaves the agency, or her password is stolen. Restart on the same data with `ADMIN_NAME=nina`.
3. Nina sends `DELETE /accounts/olga`, and `PUT /accounts/olga/password`.
4. Olga sends `PUT /accounts/otto/password`, and `DELETE /accounts/otto`.

- *Right:* step 3 succeeds, and Olga can't do step 4. NOTES.md says that "only the one from
  `ADMIN_NAME` can remove other officers or reset their passwords", and that's now Nina.
- *Seen:* Nina gets 403 `outranked` for both, and Olga gets 204 for both. Olga also reads Ann's trips,
  and deletes her contract with its trips. She can't remove her own account either. Restarting with a
  new `ADMIN_PASSWORD` for her doesn't help: her old one still works, and the new one doesn't.

### Bug: after years of use, a large station's flights can't be canceled
This is within the limits in NOTES.md, but needs a very large station and many years.
1. On 2027-01-08, give 200 people ten-year contracts at `camp`, each with 50 transfers to `camp`.
   Nobody has a trip.
2. On 8 January of each year, cancel the flights out and back from 1 to 7 February.

- *Right:* 200 with no knock-ons, every year.
- *Seen:* in 2036 it gets 413 `too_large`, "a change can write at most 67108864 bytes". With 2,000
  people who have 3 such transfers each, that happens in 2039, though all their contracts are over.

### For the owner to decide
Each follows NOTES.md or README.md, but could hurt someone. The worst are first, and the numbers go on
from the list above. Dates are in 2027, and `camp` has a break of 5 days after 4 weeks, with flights
out on Monday and back on Sunday.

10. **Someone who was evacuated today can be put back on site.** The officer records that Ann left on
    medical leave today, 03-08, as by a charter, and then cancels today's flight out. The offer takes her
    never to have left, and moves her trip to 03-15. The officer can't cancel the flight without that.
11. **A cancellation can't be entered after midnight UTC.** Ann's flight back on 04-04 doesn't run, and
    at 00:30 UTC, which is still Sunday in the Americas, canceling it gets 400 `bad_dates`. Correcting
    her return gets 409 `deputy_away`, since Bo's break leaves on 04-05. Far east of UTC it's the other
    way: Ann can cancel a Monday morning break after she has flown, and keep her count.
12. **Giving a station breaks by mistake can't be undone.** Cy has had a year at `hq`, which has no
    breaks. Sending `hq` with `rest`, and then without, takes his count from 0 to 365 for good, with no
    warning. After his transfer to camp he's eligible on 03-08, and not 04-05.
13. **Someone can't be hired again after a gap without losing their history.** Ann's contract ended on
    06-30, and she had taken a break. A new one from 09-06 gets 409 `contradicts_history`. Moving the old
    one's end counts her weeks at home as on site, so she's eligible on 08-23, before she's back.
14. **Staff can take all their deputy's breaks away.** Ann books leave from 03-29 to 06-27, which needs
    no approval, and Bo has no eligible date left in a contract that ends on 06-30.
15. **Names decide who loses a break.** Bo's break is on 03-29 and Ann's on 04-05. Both flights are
    canceled, and only 04-12 is left. Ann gets it and Bo's is canceled. If she's called Zoe, Bo gets it.
16. **A change of contract can leave someone without a flight or a deputy, and says nothing.** Ann is
    due back on Sunday, and her station is corrected to one whose flights back are on Friday. Or Bo's
    contract is ended before her break. Each gets 200 with no knock-on.
17. **A clock that's set back over midnight makes a record a coming trip.** After an evacuation is
    recorded at 00:00 on a day with no flight, and the clock goes back a few minutes, that person's
    booking gets 500, and they can delete the record. Booking works again after midnight.
