// A person and their deputy cover for each other, so they're never off site on the same day.
import ./calendar { is_away, is_traveling, stretch_on }
import ./days { Day }
import ./schedule { Schedule }

pub spec fn is_off_site(schedule: Schedule, day: Int) -> Bool {
  is_traveling(schedule, day) or is_away(schedule, day)
}

// Returns the first day from `first` to `last` on which the person is traveling or away.
pub fn first_day_off(schedule: Schedule, first: Int, last: Int) -> Day? {
  claim if result is some(day) { first <= day <= last and is_off_site(schedule, day) }
  claim if result is none {
    every day in first..=last { not is_off_site(schedule, day) }
  }

  var day = max(first, schedule.contract.start())
  while day <= min(last, schedule.contract.end()) {
    stretch = stretch_on(schedule, day)
    if stretch.place is not :on_site { return day }
    day = stretch.last + 1
  }

  none
}

// Returns the first day, from `since` on, on which both people are traveling or away.
pub fn first_shared_day(one: Schedule, other: Schedule, since: Day) -> Day? {
  claim if result is some(day) {
    day >= since and is_off_site(one, day) and is_off_site(other, day)
  }

  claim if result is none { are_apart(one, other, since) }

  var day: Int = max(since, one.contract.start())
  while day <= one.contract.end() {
    invariant day >= max(since, one.contract.start())
    invariant every earlier in since..day {
      not (is_off_site(one, earlier) and is_off_site(other, earlier))
    }

    stretch = stretch_on(one, day)
    if stretch.place is not :on_site and first_day_off(other, day, stretch.last) is some(shared) {
      return shared
    }

    day = stretch.last + 1
  }

  none
}

pub spec fn are_apart(one: Schedule, other: Schedule, since: Int) -> Bool {
  every day: Int {
    day < since or not (is_off_site(one, day) and is_off_site(other, day))
  }
}

// A person's deputy, or someone whose deputy they are.
pub data Partner { name: Text, schedule: Schedule }

pub data Clash { partner: Text, day: Day }

pub spec fn is_apart_from(schedule: Schedule, partners: [Partner], since: Day) -> Bool {
  every partner in partners { are_apart(schedule, partner.schedule, since) }
}

// Finds a day, from `since` on, that the schedule spends off site together with a partner.
pub fn schedule_clash(schedule: Schedule, partners: [Partner], since: Day) -> Clash? {
  claim (result is none) == is_apart_from(schedule, partners, since)

  for partner in partners {
    if first_shared_day(schedule, partner.schedule, since) is some(day) {
      return Clash { partner: partner.name, day }
    }
  }

  none
}
