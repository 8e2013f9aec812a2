// Shows that cleaning loses no event uncounted, and leaves no long pause inside a session.
part of cleaning

proof fn stretches_keep_totals(events: [Event], gap: Gap, fates: [Fate]) {
  claim size_of(stretches_of(events, gap)) == events.size
  claim stretches_of(events, gap).sum(stretch => ignored_in(stretch, fates))
    == ignored_in(events, fates)

  if events.size > 0 { stretches_keep_totals(events[..events.size - 1], gap, fates) }
}

proof fn split_keeps_totals(timelines: [List<Event>], gap: Gap?, fates: [Fate]) {
  claim size_of(split(timelines, gap)) == size_of(timelines)
  claim split(timelines, gap).sum(events => ignored_in(events, fates))
    == timelines.sum(events => ignored_in(events, fates))

  if gap is some(limit) and timelines.last() is some(last) {
    earlier = timelines[..timelines.size - 1]
    split_keeps_totals(earlier, gap, fates)
    stretches_keep_totals(last, limit, fates)
  }
}

spec fn is_stretch_of(stretch: [Event], timeline: [Event], gap: Gap?) -> Bool {
  any run: Run {
    run.is_unbroken_in(timeline, gap) and stretch == timeline[run.from..run.to]
  }
}

proof fn last_stretch_is_unbroken(events: [Event], gap: Gap) {
  require events.size > 0

  spec stretches = stretches_of(events, gap)
  spec last = stretches[stretches.size - 1]
  claim 0 < last.size <= events.size and last == events[events.size - last.size..]
  claim Run { from: events.size - last.size, to: events.size }.is_unbroken_in(events, gap)

  if events.size > 1 { last_stretch_is_unbroken(events[..events.size - 1], gap) }
}

proof fn stretches_are_unbroken(events: [Event], gap: Gap) {
  claim every stretch in stretches_of(events, gap) { is_stretch_of(stretch, events, gap) }

  if events.size > 0 {
    earlier = events[..events.size - 1]
    stretches_are_unbroken(earlier, gap)
    last_stretch_is_unbroken(events, gap)
  }
}

proof fn split_is_unbroken(timelines: [List<Event>], gap: Gap?) {
  claim every stretch in split(timelines, gap) {
    any timeline in timelines { is_stretch_of(stretch, timeline, gap) }
  }

  if gap is some(limit) {
    prove every timeline in timelines {
      every stretch in stretches_of(timeline, limit) { is_stretch_of(stretch, timeline, gap) }
    } by {
      stretches_are_unbroken(timeline, limit)
    }
  } else {
    prove every timeline in timelines { is_stretch_of(timeline, timeline, gap) } by {
      prove Run { from: 0, to: timeline.size }.is_unbroken_in(timeline, gap)
    }
  }
}

proof fn remaining_are_unbroken(cleaning: Cleaning, timelines: [List<Event>], steps: Steps) {
  claim every session in cleaning.remaining(timelines, steps) {
    any timeline in timelines { is_taken_from(session, timeline, steps.fates, cleaning.gap) }
  }

  kept = without_dropped(timelines, steps.fates)
  stretches = split(kept, cleaning.gap)
  split_is_unbroken(kept, cleaning.gap)
  prove every stretch in stretches {
    any timeline in timelines { is_stretch_of(stretch, timeline, cleaning.gap) }
  }

  prove every session in without_ignored(stretches, steps.fates) {
    any stretch in stretches { session == unignored(stretch, steps.fates) }
  }
}

pub proof fn Cleaning.may_do_nothing(self, timelines: [List<Event>], steps: Steps) {
  require @gap is none, @stop_at is none, every fate in steps.fates { fate == :kept }
  require every timeline in timelines { timeline.size > 0 }
  claim @remaining(timelines, steps) == timelines

  prove every timeline in timelines { unignored(timeline, steps.fates) == timeline }
}
