// Says whether a card could be shown, given the answers so far.
import ./layout { Card }
import ./lookups { Answers, Gap, Link, Query, Value }

// A card that names a merchant can't be shown until it's known, since it might be a repeat.
pub type Need = merchant | field(Text)
pub data Lack { need: Need, gap: Gap }

pub data Content {
  merchant: Text?,
  fields: Map<Text, Text>,
  left_out: List<Lack>,  // The optional fields that it doesn't have.
}

pub type State = ready(Content) | waiting(Lack) | failed(Lack)

pub data Progress {
  state: State,
  merchant: Text?,  // This may be known while the card is still waiting for its fields.
  unanswered: List<Query>,
}

pub fn Content.may_gain_fields(self) -> Bool { @left_out.any(lack => not lack.gap.is_final()) }

// The content has every field that the card requires, and a merchant if the card names one.
pub spec fn is_complete(card: Card, content: Content) -> Bool {
  (content.merchant is none) == (card.merchant is none)
    and every field in card.required { content.fields.has(field.name) }
}

spec fn is_lost(value: Value) -> Bool { value is :missing(gap) and gap is not :awaiting(_) }

pub fn assess(card: Card, answers: Answers) -> Progress {
  claim never panics

  // A card is ready exactly when all that it needs is known, and fails exactly when some of it
  // never will be.
  spec chain = lookups.follow(card.lookups, answers)
  claim (result.state is :ready(_))
    == ((if card.merchant is some(template) { lookups.fill(template, chain, answers) is :known(_) })
      and every field in card.required { lookups.fill(field.value, chain, answers) is :known(_) })
  claim (result.state is :failed(_))
    == ((card.merchant is some(template) and is_lost(lookups.fill(template, chain, answers)))
      or any field in card.required { is_lost(lookups.fill(field.value, chain, answers)) })
  claim if result.state is :ready(content) {
    is_complete(card, content) and content.merchant == result.merchant
  }

  // A card is never blamed for a failure that didn't happen, or kept waiting for an answer it has.
  claim if result.state is :failed(lack) {
    lack.gap.is_final() and lookups.is_real(lack.gap, chain, answers)
  }

  claim if result.state is :waiting(lack) {
    lack.gap is :awaiting(query) and not answers.has(query)
  }

  links = lookups.follow(card.lookups, answers)
  var merchant: Text? = none, fields = Map<Text, Text>(), lacks = List<Lack>()
  if card.merchant is some(template) {
    match lookups.fill(template, links, answers) {
      :known(id) => merchant = id
      :missing(gap) => lacks.push(Lack { need: :merchant, gap })
    }
  }

  lacks.append(fill_in(edit fields, card.required, links, answers))
  state: State = if lacks.first_where(lack => lack.gap.is_final()) is some(lack) {
    :failed(lack)
  } else if lacks.first() is some(lack) {
    :waiting(lack)
  } else {
    left_out = fill_in(edit fields, card.optional, links, answers)
    :ready(Content { merchant, fields, left_out })
  }

  Progress { state, merchant, unanswered: lookups.unanswered(links, answers) }
}

// Adds the wanted fields that are known, and returns the others.
fn fill_in(
  edit fields: Map<Text, Text>,
  wanted: [layout.Field],
  links: [Link],
  answers: Answers,
) -> List<Lack> {
  proved require layout.all_refer_within(wanted, links.size)
  claim result.is_empty()
    == every field in wanted { lookups.fill(field.value, links, answers) is :known(_) }
  claim (any lack in result { lack.gap.is_final() })
    == any field in wanted { is_lost(lookups.fill(field.value, links, answers)) }
  claim if result.is_empty() {
    every field in wanted { fields.has(field.name) }
  }

  claim if lookups.has_real_gaps(links, answers) {
    every lack in result { lookups.is_real(lack.gap, links, answers) }
  }

  claim every name, _ in old fields { fields.has(name) }

  var lacks = List<Lack>()
  for field in wanted {
    match lookups.fill(field.value, links, answers) {
      :known(text) => fields[field.name] = text
      :missing(gap) => lacks.push(Lack { need: :field(field.name), gap })
    }
  }

  lacks
}
