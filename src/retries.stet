// Decides which keys are worth a second call, and which of them go first when retries are scarce.
import ./cards
import ./fallbacks { Contender, Plan }
import ./layout { Card }
import ./lookups { Answers, Link, Query }
import ./screen { Screen }
import ./templates { Template, refers_within }

// Returns each key that an active card needs, once, with the most urgent first.
pub fn needed(screen: Screen, plan: Plan, answers: Answers, now: Duration) -> List<Query> {
  proved require plan.is_true_to(screen, answers)
  claim every query in result { has_use_for(screen, query, answers) }

  layout = screen.layout
  used_up = used_up_merchants(plan)
  var required = Set<Query>(), optional = List<Query>()
  for contender in plan.active {
    invariant every query in required { has_use_for(screen, query, answers) }
    invariant every query in optional { has_use_for(screen, query, answers) }

    if contender.unanswered.is_empty() or is_doomed(contender, used_up) { continue }

    card = layout.slots[contender.id.slot].cards[contender.id.rank]
    links = lookups.follow(card.lookups, answers)

    var essentials = card.required.map(field => field.value)
    if card.merchant is some(template) { essentials.push(template) }
    required.extend(awaited_by(essentials, card, links, answers))

    if now < layout.optional_by {
      optional.append(awaited_by(card.optional.map(field => field.value), card, links, answers))
    }
  }

  required.extend(optional)
  required.keys()
}

// For each merchant that some slot is sure to use up, the highest such slot.
type UsedUp = Map<Text, Size>

// A slot is sure to use up a merchant if its best contender has that merchant, and is ready.
fn used_up_merchants(plan: Plan) -> UsedUp {
  claim every contender in plan.active {
    if contender.is_best and contender.is_ready and contender.merchant is some(merchant) {
      result.get(merchant) is some(slot) and slot <= contender.id.slot
    }
  }

  var used_up = UsedUp()
  for contender in plan.active {
    if contender.is_best and contender.is_ready and contender.merchant is some(merchant) {
      edit highest = used_up.get_or_insert(merchant, contender.id.slot)
      highest = min(highest, contender.id.slot)
    }
  }

  used_up
}

// A card is doomed if a slot above it is sure to use up its merchant. It gets no retries.
fn is_doomed(contender: Contender, used_up: UsedUp) -> Bool {
  contender.merchant is some(merchant)
    and used_up.get(merchant) is some(slot)
    and slot < contender.id.slot
}

// Returns the queries that these values are waiting on, directly or through later lookups, in the
// order of the card's lookups.
fn awaited_by(values: [Template], card: Card, links: [Link], answers: Answers) -> List<Query> {
  proved require every value in values { refers_within(value, links.size) }
  claim every query in result { links.has(:asks(query)) }

  var is_used = List.filled(links.size, false)
  for value in values {
    // A value that has lost one of its parts isn't waiting for the others.
    if lookups.fill(value, links, answers) is :missing(:awaiting(_)) {
      mark_used(edit is_used, value)
    }
  }

  // A key refers only to earlier lookups, so one pass from the end finds them all.
  var awaited = List<Query>()
  for position, link in reverse links {
    if not is_used[position] { continue }
    match link {
      :asks(query) => if not answers.has(query) { awaited.push(query) }
      :blocked(_) => mark_used(edit is_used, card.lookups[position].key)
    }
  }

  awaited.reverse()
  awaited
}

fn mark_used(edit is_used: [Bool], template: Template) {
  for part in template {
    if part is :reference(reference) { is_used[reference.lookup] = true }
  }
}

// A card of an unsent slot looks this query up, and is neither out nor doomed.
pub spec fn has_use_for(screen: Screen, query: Query, answers: Answers) -> Bool {
  any position in screen.sent.size..screen.layout.slots.size {
    any card in screen.layout.slots[position].cards {
      lookups.follow(card.lookups, answers).has(:asks(query))
        and not screen.is_out(card, answers)
        and not is_doomed_at(screen, position, card, answers)
    }
  }
}

// An unsent slot above this position is sure to use up the card's merchant.
spec fn is_doomed_at(screen: Screen, position: Int, card: Card, answers: Answers) -> Bool {
  cards.assess(card, answers).merchant is some(merchant)
    and any above in screen.sent.size..position { is_sure_to_use(screen, above, merchant, answers) }
}

// The best remaining card of the slot at this position is ready, and has this merchant.
spec fn is_sure_to_use(screen: Screen, position: Int, merchant: Str, answers: Answers) -> Bool {
  screen.layout.slots.get(position) is some(slot) and any rank, card in slot.cards {
    progress = cards.assess(card, answers)
    screen.is_best_left(slot, rank, answers)
      and progress.state is :ready(_)
      and progress.merchant == merchant
  }
}
