// Says whether a card could be shown, given the answers so far.
import ./layout { Card }
import ./lookups { Answers, Gap, Link, Query, Value }

// A card that names a merchant can't be shown until it's known, since it might be a repeat.
pub type Need = merchant | field(Text)
pub data Lack { need: Need, gap: Gap }

pub data Content {
  merchant: Text?,
  fields: Map<Text, Text>,
  left_out: List<Lack>,  // The optional fields that it doesn't have.
}

pub type State = ready(Content) | waiting(Lack) | failed(Lack)

pub data Progress {
  state: State,
  merchant: Text?,  // This may be known while the card is still waiting for its fields.
  unanswered: List<Query>,
}

pub fn Content.may_gain_fields(self) -> Bool { @left_out.any(lack => not lack.gap.is_final()) }

pub fn assess(card: Card, answers: Answers) -> Progress {
  links = lookups.follow(card.lookups, answers)
  var merchant: Text? = none, fields = Map<Text, Text>(), lacks = List<Lack>()
  if card.merchant is some(template) {
    match lookups.fill(template, links, answers) {
      :known(id) => merchant = id
      :missing(gap) => lacks.push(Lack { need: :merchant, gap })
    }
  }

  lacks.append(fill_in(edit fields, card.required, links, answers))
  state: State = if lacks.first_where(lack => lack.gap.is_final()) is some(lack) {
    :failed(lack)
  } else if lacks.first() is some(lack) {
    :waiting(lack)
  } else {
    left_out = fill_in(edit fields, card.optional, links, answers)
    :ready(Content { merchant, fields, left_out })
  }

  Progress { state, merchant, unanswered: lookups.unanswered(links, answers) }
}

// Adds the wanted fields that are known, and returns the others.
fn fill_in(
  edit fields: Map<Text, Text>,
  wanted: [layout.Field],
  links: [Link],
  answers: Answers,
) -> List<Lack> {
  var lacks = List<Lack>()
  for field in wanted {
    match lookups.fill(field.value, links, answers) {
      :known(text) => fields[field.name] = text
      :missing(gap) => lacks.push(Lack { need: :field(field.name), gap })
    }
  }

  lacks
}
