# Notes

## Open questions
SPEC.md is silent on these. Each has the answer that the service gives today.
- **Does a request need approval?** No. A request that meets the rules is booked at once.
- **What does a transfer do to the count?** The officer says for each transfer whether it pauses or
  restarts it. Days that are carried over count one for one toward the new station's interval.
- **May a person and their deputy both be away in an emergency?** No. To record that, an officer
  has to end the pairing first.
- **Is a deputy whose contract has ended, or not begun, "away"?** No, so they block nothing.

## Rules that must always hold
1. Each day of my contract counts as exactly one of on site, traveling or away.
2. My deputy and I are never booked away together, travel days included.
3. Every rest break that I have coming is earned by the day that it leaves.
4. Moving a trip never silently leaves a later break unearned. No other trip of mine is moved or
   canceled unless whoever made the change agreed to that, and was told which.
5. My coming trips fly on days that have flights, and are over before my transfer or contract end.
6. Only a benefits officer and I can see or change my trips, and only an officer sets the rules.
7. A booking that was confirmed is never lost.
