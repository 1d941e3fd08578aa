// A person and their deputy cover for each other, so they're never off site on the same day.
import ./calendar { is_away, is_traveling, stretch_on }
import ./days { Day }
import ./schedule { Schedule }

pub spec fn is_off_site(schedule: Schedule, day: Int) -> Bool {
  is_traveling(schedule, day) or is_away(schedule, day)
}

// Returns the first day from `first` to `last` on which the person is traveling or away.
pub fn first_day_off(schedule: Schedule, first: Int, last: Int) -> Day? {
  claim if result is some(day) { first <= day <= last and is_off_site(schedule, day) }
  claim every day in first..=last {
    if is_off_site(schedule, day) { result is some(found) and found <= day }
  }

  var day = max(first, schedule.contract.start())
  while day <= min(last, schedule.contract.end()) {
    stretch = stretch_on(schedule, day)
    if stretch.place is not :on_site { return day }
    day = stretch.last + 1
  }

  none
}

// Returns the first day, from `since` on, on which both people are traveling or away.
pub fn first_shared_day(one: Schedule, other: Schedule, since: Day) -> Day? {
  claim if result is some(day) {
    day >= since
      and is_off_site(one, day)
      and is_off_site(other, day)
      and every earlier in since..day {
        not (is_off_site(one, earlier) and is_off_site(other, earlier))
      }
  }

  claim if result is none { are_apart(one, other, since) }

  var day: Int = max(since, one.contract.start())
  while day <= one.contract.end() {
    invariant day >= max(since, one.contract.start())
    invariant every earlier in since..day {
      not (is_off_site(one, earlier) and is_off_site(other, earlier))
    }

    stretch = stretch_on(one, day)
    if stretch.place is not :on_site and first_day_off(other, day, stretch.last) is some(shared) {
      return shared
    }

    day = stretch.last + 1
  }

  none
}

pub spec fn are_apart(one: Schedule, other: Schedule, since: Int) -> Bool {
  every day: Int {
    day < since or not (is_off_site(one, day) and is_off_site(other, day))
  }
}

// A person's deputy, or someone whose deputy they are.
pub data Partner { name: Text, schedule: Schedule }

pub data Clash { partner: Text, day: Day }

pub spec fn is_apart_from(schedule: Schedule, partners: [Partner], since: Day) -> Bool {
  every partner in partners { are_apart(schedule, partner.schedule, since) }
}

// Finds a day, from `since` on, that the schedule spends off site together with a partner.
pub fn schedule_clash(schedule: Schedule, partners: [Partner], since: Day) -> Clash? {
  claim (result is none) == is_apart_from(schedule, partners, since)

  for partner in partners {
    if first_shared_day(schedule, partner.schedule, since) is some(day) {
      return Clash { partner: partner.name, day }
    }
  }

  none
}

// Going from `before` to `after` adds no day, even a past one, that's spent off site together with
// a partner. Days that were shared before a pairing may stay.
pub spec fn adds_no_clash(before: Schedule, after: Schedule, partners: [Partner]) -> Bool {
  every partner in partners {
    every day: Int { not is_newly_shared(before, after, partner.schedule, day) }
  }
}

spec fn is_newly_shared(before: Schedule, after: Schedule, other: Schedule, day: Int) -> Bool {
  is_off_site(after, day) and is_off_site(other, day) and not is_off_site(before, day)
}

pub fn added_clash(before: Schedule, after: Schedule, partners: [Partner]) -> Clash? {
  claim (result is none) == adds_no_clash(before, after, partners)

  for partner in partners {
    var since: Day = 0
    loop {
      invariant every day in 0..since { not is_newly_shared(before, after, partner.schedule, day) }

      day = first_shared_day(after, partner.schedule, since) else break
      if first_day_off(before, day, day) is none { return Clash { partner: partner.name, day } }
      since = day + 1
    }
  }

  none
}
