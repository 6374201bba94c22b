// Lemmas that take the charges of single openings to those of a whole schedule.
part of schedule

// The first `count` slots leave the queue that the next one is charged from. The road is stopped
// from the last one's start until that queue's time, and never after.
spec fn Schedule.leaves_queue(self, slots: [Slot], count: Int) -> Bool {
  if count < 0 or count > slots.size { return false }
  (timeline, left) = (@timeline(slots[..count]), @queue_before(slots, count))
  left.at >= @previous.at
    and timeline.queue_at(left.at) == left.parts
    and (every slot in slots[..count] { slot.span.end <= left.at })
    and (count == 0 or every second in max(slots[count - 1].span.start, @previous.at)..left.at {
      timeline.is_stopped(second)
    })
}

// One more slot is charged for what it adds to the timeline of those before it.
proof fn next_slot(schedule: Schedule, slots: [Slot], index: Int, horizon: Int) {
  require schedule.is_charged(slots), is_in_order(spans_of(slots)), 0 <= index < slots.size
  require schedule.leaves_queue(slots, index), are_clear_by(slots, horizon)

  claim schedule.leaves_queue(slots, index + 1)
  claim slots[index].delay.charge
    == schedule.added_by(slots, index, horizon).ceil_div(units_per_vehicle_second)

  spec (span, delay) = (slots[index].span, slots[index].delay)
  spec left = schedule.queue_before(slots, index)
  spec (before, after) = (schedule.timeline(slots[..index]), schedule.timeline(slots[..index + 1]))
  spec stops_at = max(span.start, left.at)
  spec reopens = max(span.end, stops_at)
  spec with_it = Road {
    traffic: schedule.plan.traffic,
    from: stops_at,
    parts: delay.left_over,
    reopens,
  }

  spec without_it = Road { ..with_it, reopens: stops_at }

  prove after.stops == before.stops + [span]
  prove index == 0 or slots[index - 1].span.start <= span.start

  // The two timelines differ only in the seconds that this slot stops and no earlier one does.
  prove every second in schedule.previous.at..horizon {
    after.is_stopped(second) == (before.is_stopped(second) or span.start <= second < span.end)
  }

  ends_as(before, queue.open_road(schedule.plan.traffic, left), stops_at)
  alike_until(before, after, stops_at)
  ends_as(before, without_it, horizon)
  ends_as(after, with_it, horizon)
  ends_as(after, with_it, reopens)
}

proof fn first_slots(schedule: Schedule, slots: [Slot], count: Int, horizon: Int) {
  spec added = schedule.timeline(slots[..count]).waiting_until(horizon)
    - schedule.timeline([]).waiting_until(horizon)

  require schedule.is_charged(slots), is_in_order(spans_of(slots)), 0 <= count <= slots.size
  require are_clear_by(slots, horizon)

  claim schedule.leaves_queue(slots, count)
  claim every i in 0..count {
    slots[i].delay.charge == schedule.added_by(slots, i, horizon).ceil_div(units_per_vehicle_second)
  }

  claim 0
    <= total(slots[..count]) * units_per_vehicle_second - added
    <= count * (units_per_vehicle_second - 1)

  decreases count

  if count > 0 {
    first_slots(schedule, slots, count - 1, horizon)
    next_slot(schedule, slots, count - 1, horizon)
  }
}
