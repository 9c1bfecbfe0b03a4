// Decides which keys are worth a second call, and which of them go first when retries are scarce.
import ./fallbacks { Plan }
import ./layout { Card }
import ./lookups { Answers, Link, Query }
import ./screen { Screen }
import ./templates { Template, refers_within }

// Returns each key that a card needs, once, with the most urgent first. The plan has just the cards
// that have had their turn and haven't been dropped, by slot and then by rank.
pub fn needed(screen: Screen, plan: Plan, answers: Answers, now: Duration) -> List<Query> {
  proved require plan.marks_the_doomed(screen, answers)
  claim every query in result { screen.has_use_for(query, answers) }

  layout = screen.layout
  var required = Set<Query>(), optional = List<Query>()
  for (id, _) in plan.wanted {
    invariant every query in required { screen.has_use_for(query, answers) }
    invariant every query in optional { screen.has_use_for(query, answers) }

    if plan.doomed.has(id) { continue }

    card = layout.slots[id.slot].cards[id.rank]
    links = lookups.follow(card.lookups, answers)

    var essentials = card.required.map(field => field.value)
    if card.merchant is some(template) { essentials.push(template) }
    required.extend(awaited_by(essentials, card, links, answers))

    if now < layout.optional_by {
      optional.append(awaited_by(card.optional.map(field => field.value), card, links, answers))
    }
  }

  required.extend(optional)
  required.keys()
}

// Returns the queries that these values are waiting on, directly or through later lookups, in the
// order of the card's lookups.
fn awaited_by(values: [Template], card: Card, links: [Link], answers: Answers) -> List<Query> {
  proved require every value in values { refers_within(value, links.size) }
  claim every query in result { links.has(:asks(query)) }

  var is_used = List.filled(links.size, false)
  for value in values {
    // A value that has lost one of its parts isn't waiting for the others.
    if lookups.fill(value, links, answers) is :missing(:awaiting(_)) {
      mark_used(edit is_used, value)
    }
  }

  // A key refers only to earlier lookups, so one pass from the end finds them all.
  var awaited = List<Query>()
  for position, link in reverse links {
    if not is_used[position] { continue }
    match link {
      :asks(query) => if not answers.has(query) { awaited.push(query) }
      :blocked(_) => mark_used(edit is_used, card.lookups[position].key)
    }
  }

  awaited.reverse()
  awaited
}

fn mark_used(edit is_used: [Bool], template: Template) {
  for part in template {
    if part is :reference(reference) { is_used[reference.lookup] = true }
  }
}
