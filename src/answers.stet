// The replies that explain a decision, or the choices, to a keeper.
import format
import json { Json }
import ./advice { Offers, Sharing }
import ./boats { Boat }
import ./choices { Joinable, Search }
import ./dutch_time
import ./plan { Plan }
import ./schedule { Decision, Quote, Refusal, Schedule, Span }
import ./views { BoatName, ChoiceView, SlotView }

// `added_waiting` is the opening's charge, and what it adds to those of later openings.
pub data QuoteView is Json {
  slot: format.Flat<SlotView>,
  added_waiting: Int,
  could_share: List<BoatName> = [],
  added_waiting_if_shared: Int? = none,
}

pub type Outcome = allowed | refused | no_opening_needed

pub data Answer is Json {
  decision: Outcome,
  reason: Refusal? = none,
  id: Int? = none,  // Only an opening that has been saved has one.
  opening: QuoteView? = none,
  allowance_left: Int? = none,
  pass_underneath: List<BoatName>,
  next_time: QuoteView? = none,
  cheaper_time: QuoteView? = none,
  join_instead: ChoiceView? = none,
}

// What a keeper asks: whether these boats can have an opening at `start`.
pub data Question {
  schedule: Schedule,
  id: Int,
  start: Int,
  named: List<Boat>,  // The waiting boats that the request names.

  // The boats that the decision is about. For a join that names a tall boat, these include those
  // that are already in the opening. Otherwise they're just `named`.
  boats: List<Boat>,
  waiting: List<Boat>,
  latest_offer: Int?,  // It's none if a refusal is to offer no other time.
}

pub fn Question.decide(self) -> Decision { @schedule.decide(@id, @start, @boats) }

// The view is there exactly if the quote is, and has its times, its day, its charge and its cost.
spec fn Question.shows(self, view: QuoteView?, quote: Quote?) -> Bool {
  quoted = quote else return view is none
  view is some(shown)
    and shown.slot.value.start == dutch_time.format(quoted.slot.span.start)
    and shown.slot.value.end == dutch_time.format(quoted.slot.span.end)
    and shown.slot.value.day == quoted.slot.day
    and shown.slot.value.charge == quoted.slot.delay.charge
    and shown.added_waiting == @schedule.cost_of(quoted)
}

// The answer has this decision, and the opening that it's about.
spec fn Question.tells(self, answer: Answer, decision: Decision) -> Bool {
  match decision {
    :no_opening_needed => answer.decision is :no_opening_needed and answer.opening is none
    :allowed(quote) => answer.decision is :allowed and @shows(answer.opening, quote)
    :refused(reason, quote) =>
      answer.decision is :refused and answer.reason == reason and @shows(answer.opening, quote)
  }
}

spec fn names_exactly(view: QuoteView, sharers: [Boat]) -> Bool {
  view.could_share.size == sharers.size
    and every i, boat in sharers { view.could_share[i].id == boat.id }
}

// This searches for other times, for boats that could share and, after a refusal, for one of
// `joinable` to join instead. That can take seconds.
pub fn Question.answer(self, decision: Decision, joinable: [Joinable]) -> Answer {
  claim @tells(result, decision)
  claim if decision is :refused(_, quote) and @latest_offer is some(latest) {
    offers = advice.offers(@schedule, quote, @boats, latest)
    @shows(result.next_time, offers.next) and @shows(result.cheaper_time, offers.cheaper)
  } else {
    result.next_time is none and result.cheaper_time is none
  }

  claim if decision is :refused(_, _)
      and choices.nearest_join(joinable, @boats, @start) is some(join) {
    result.join_instead is some(view) and view.shows(join)
  } else {
    result.join_instead is none
  }

  claim if decision is :allowed(quote) {
    sharers = advice.sharing(@schedule, quote, @boats, @waiting).boats
    result.opening is some(view) and names_exactly(view, sharers)
  }

  claim if result.cheaper_time is some(cheaper) {
    decision is :refused(_, quote)
      and (if @schedule.overlaps(quote.slot.span) { result.next_time } else { result.opening })
        is some(dearer)
      and cheaper.added_waiting < dearer.added_waiting
  }

  plain = @plain_answer(decision)
  match decision {
    :no_opening_needed => plain
    :allowed(quote) => Answer { ..plain, opening: @view_with_search(quote) }
    :refused(_, quote) => {
      offers = @offers(quote)
      nearest = choices.nearest_join(joinable, @boats, @start)
      Answer {
        ..plain,
        next_time: offers.next.map(offer => @view_with_search(offer)),
        cheaper_time: offers.cheaper.map(offer => @view_with_search(offer)),
        join_instead: nearest.map(choice => views.choice_view(choice)),
      }
    }
  }
}

fn Question.offers(self, refused: Quote) -> Offers {
  latest = @latest_offer else return Offers {}
  advice.offers(@schedule, refused, @boats, latest)
}

spec fn Question.could_all_share(self, quote: Quote, sharers: [Boat]) -> Bool {
  Span { id, start, .. } = quote.slot.span
  (every boat in sharers {
    @waiting.has(boat) and boat.height_cm >= @schedule.plan.clearance_cm
  }) and @schedule.allowed_quote(id, start, @boats + sharers) is not none
}

// The answer for a write, which makes no search. So it offers no other times, and of the boats that
// could share it only names those that an earlier answer did, if they still could.
pub fn Question.confirm(self, decision: Decision, earlier: Answer?) -> Answer {
  claim @tells(result, decision) and result.join_instead is none

  // Rule 6, whatever the earlier answer said.
  claim if decision is :allowed(quote) and result.opening is some(view) {
    view.could_share.is_empty() or any sharers: List<Boat> {
      names_exactly(view, sharers) and @could_all_share(quote, sharers)
    }
  }

  plain = @plain_answer(decision)
  :allowed(quote) = decision else return plain
  named = earlier?.opening?.could_share else return plain
  found = @waiting.filter(
    boat => boat.needs_opening(@schedule.plan) and named.any(name => name.id == boat.id)
  )
  sharing = advice.still_sharing(@schedule, quote, @boats, found)
  Answer { ..plain, opening: @view_with_sharing(quote, sharing) }
}

fn Question.plain_answer(self, decision: Decision) -> Answer {
  claim @tells(result, decision) and result.next_time is none and result.cheaper_time is none
  claim result.join_instead is none
  claim if result.opening is some(view) { view.could_share.is_empty() }

  pass_underneath = low_boats(@schedule.plan, @named)
  match decision {
    :no_opening_needed => Answer { decision: :no_opening_needed, pass_underneath }
    :allowed(quote) => Answer {
      decision: :allowed,
      opening: @view(quote),
      allowance_left: @schedule.allowance_left_after(quote),
      pass_underneath,
    }
    :refused(reason, quote) => Answer {
      decision: :refused,
      reason,
      opening: @view(quote),
      allowance_left: @schedule.allowance_left(quote.slot.day),
      pass_underneath,
    }
  }
}

fn Question.view(self, quote: Quote) -> QuoteView {
  QuoteView { slot: format.Flat(views.slot_view(quote.slot)), added_waiting: @schedule.cost(quote) }
}

fn Question.view_with_search(self, allowed: Quote) -> QuoteView {
  @view_with_sharing(allowed, advice.sharing(@schedule, allowed, @boats, @waiting))
}

fn Question.view_with_sharing(self, allowed: Quote, sharing: Sharing) -> QuoteView {
  claim @shows(result, allowed) and names_exactly(result, sharing.boats)

  if sharing.boats.is_empty() { return @view(allowed) }
  QuoteView {
    ..@view(allowed),
    could_share: views.names(sharing.boats),
    added_waiting_if_shared: @schedule.cost(sharing.quote),
  }
}

fn low_boats(plan: Plan, boats: [Boat]) -> List<BoatName> {
  views.names(boats.filter(boat => not boat.needs_opening(plan)))
}

pub data ChoiceList is Json { choices: List<ChoiceView>, pass_underneath: List<BoatName> }

pub fn choice_list(search: Search) -> ChoiceList {
  claim result.choices.size == search.choices().size
    and every i, choice in search.choices() { result.choices[i].shows(choice) }

  ChoiceList {
    choices: search.choices().map(choice => views.choice_view(choice)),
    pass_underneath: low_boats(search.schedule.plan, search.boats),
  }
}
