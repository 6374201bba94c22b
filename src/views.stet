// What replies show of openings.
import format
import json { Json }
import time { Date }
import ./boats { Boat }
import ./choices { Choice, Kind }
import ./dutch_time
import ./queue
import ./schedule { Slot }
import ./state { Opening }

pub data SlotView {
  start: Text,
  end: Text,
  day: Date,
  charge: Int,
  vehicles_left_over: Int,
  longest_queue: Int,
  queue_clears: Text,
}

pub SlotView is Json

pub fn slot_view(slot: Slot) -> SlotView {
  SlotView {
    start: dutch_time.format(slot.span.start),
    end: dutch_time.format(slot.span.end),
    day: slot.day,
    charge: slot.delay.charge,
    vehicles_left_over: queue.vehicles(slot.delay.left_over),
    longest_queue: queue.vehicles(slot.delay.longest.parts),
    queue_clears: dutch_time.format(slot.delay.clears_at),
  }
}

pub data BoatName is Json { id: Int, name: Text }

pub fn names(boats: [Boat]) -> List<BoatName> {
  boats.map(boat => BoatName { id: boat.id, name: boat.name })
}

// Only a join has an `id`, which is the booked opening's.
pub data ChoiceView is Json { kind: Kind, id: Int?, start: Text, end: Text, added_waiting: Int }

pub spec fn ChoiceView.shows(self, choice: Choice) -> Bool {
  @kind == choice.kind
    and (if choice.kind is :join { @id == choice.span.id } else { @id is none })
    and @start == dutch_time.format(choice.span.start)
    and @end == dutch_time.format(choice.span.end)
    and @added_waiting == choice.cost
}

pub fn choice_view(choice: Choice) -> ChoiceView {
  claim result.shows(choice)

  ChoiceView {
    kind: choice.kind,
    id: if choice.kind is :join { choice.span.id } else { none },
    start: dutch_time.format(choice.span.start),
    end: dutch_time.format(choice.span.end),
    added_waiting: choice.cost,
  }
}

pub data OpeningView is Json {
  id: Int,
  slot: format.Flat<SlotView>,
  boats: List<BoatName>,
  is_emergency: Bool,
  emergency_reason: Text?,
  keeper: Text,
  requested_at: Text,
}

pub fn opening_view(opening: Opening) -> OpeningView {
  OpeningView {
    id: opening.slot.span.id,
    slot: format.Flat(slot_view(opening.slot)),
    boats: names(opening.boats()),
    is_emergency: opening.is_emergency(),
    emergency_reason: if opening.purpose is :emergency(reason) { reason } else { none },
    keeper: opening.keeper,
    requested_at: dutch_time.format(opening.requested_at),
  }
}
