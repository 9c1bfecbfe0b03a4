// Says whether a card could be shown, given the answers so far.
import ./layout { Card, Field }
import ./lookups { Answers, Gap, Link, Query, Value }

// A card that names a merchant can't be shown until it's known, since it might be a repeat.
pub type Need = merchant | field(Text)
pub data Lack { need: Need, gap: Gap }

pub data Content {
  merchant: Text?,
  fields: Map<Text, Text>,
  left_out: List<Lack>,  // The optional fields that it doesn't have.
}

pub type State = ready(Content) | waiting(Lack) | failed(Lack)

pub data Progress {
  state: State,
  merchant: Text?,  // This may be known while the card is still waiting for its fields.
  unanswered: List<Query>,
}

pub fn Content.may_gain_fields(self) -> Bool {
  claim result == any lack in @left_out { lack.gap is :awaiting(_) }

  @left_out.any(lack => not lack.gap.is_final())
}

// The content has every field that the card requires, and a merchant if the card names one.
pub spec fn is_complete(card: Card, content: Content) -> Bool {
  (content.merchant is none) == (card.merchant is none)
    and every field in card.required { content.fields.has(field.name) }
}

// The card can't be shown without this, and the answers to its own lookups don't provide it.
pub spec fn truly_lacks(card: Card, lack: Lack, answers: Answers) -> Bool {
  links = lookups.follow(card.lookups, answers)
  lookups.is_real(lack.gap, links, answers) and match lack.need {
    :merchant =>
      card.merchant is some(template) and lookups.holds_up(lack.gap, template, links, answers)
    :field(_) => any field in card.required { is_lack_of(field, lack, links, answers) }
  }
}

pub spec fn is_merchant_of(card: Card, merchant: Str, answers: Answers) -> Bool {
  card.merchant is some(template)
    and lookups.spells(merchant, template, lookups.follow(card.lookups, answers), answers)
}

// Each field has the text that its template spells, and each optional one is either there or left
// out for a true reason.
pub spec fn is_content_of(card: Card, content: Content, answers: Answers) -> Bool {
  links = lookups.follow(card.lookups, answers)
  (if content.merchant is some(merchant) { is_merchant_of(card, merchant, answers) })
    and (every name, text in content.fields {
      is_among(card.required, name, text, links, answers)
        or is_among(card.optional, name, text, links, answers)
    })
    and accounts_for(card.optional, content.fields, content.left_out, links, answers)
}

spec fn is_among(wanted: [Field], name: Str, text: Str, links: [Link], answers: Answers) -> Bool {
  any field in wanted {
    field.name == name and lookups.spells(text, field.value, links, answers)
  }
}

spec fn accounts_for(
  wanted: [Field],
  fields: Map<Text, Text>,
  lacks: [Lack],
  links: [Link],
  answers: Answers,
) -> Bool {
  (every field in wanted {
    fields.has(field.name) or any lack in lacks { is_lack_of(field, lack, links, answers) }
  })
    and every lack in lacks {
      lookups.is_real(lack.gap, links, answers)
        and any field in wanted { is_lack_of(field, lack, links, answers) }
    }
}

spec fn is_lack_of(field: Field, lack: Lack, links: [Link], answers: Answers) -> Bool {
  lack.need == :field(field.name) and lookups.holds_up(lack.gap, field.value, links, answers)
}

spec fn has_final_gap(value: Value) -> Bool { value is :missing(gap) and gap is not :awaiting(_) }

pub fn assess(card: Card, answers: Answers) -> Progress {
  claim never panics

  // A card is ready exactly when all that it needs is known, and fails exactly when some of it
  // never will be.
  spec chain = lookups.follow(card.lookups, answers)
  claim (result.state is :ready(_))
    == ((if card.merchant is some(template) { lookups.fill(template, chain, answers) is :known(_) })
      and every field in card.required { lookups.fill(field.value, chain, answers) is :known(_) })
  claim (result.state is :failed(_))
    == ((card.merchant is some(template) and has_final_gap(lookups.fill(template, chain, answers)))
      or any field in card.required { has_final_gap(lookups.fill(field.value, chain, answers)) })
  claim if result.state is :ready(content) {
    is_complete(card, content) and content.merchant == result.merchant
  }

  // A card is never blamed for a failure that didn't happen, or kept waiting for an answer it has.
  claim if result.state is :failed(lack) {
    lack.gap is not :awaiting(_) and truly_lacks(card, lack, answers)
  }

  claim if result.state is :waiting(lack) {
    lack.gap is :awaiting(query)
      and result.unanswered.has(query)
      and truly_lacks(card, lack, answers)
  }

  // It wants every lookup that it could make and has no answer to, also for an optional field.
  claim every query: Query {
    result.unanswered.has(query) == (chain.has(:asks(query)) and not answers.has(query))
  }

  // What it shows comes from its own lookups.
  claim if result.state is :ready(content) { is_content_of(card, content, answers) }
  claim if result.merchant is some(merchant) { is_merchant_of(card, merchant, answers) }
  claim if card.merchant is some(template) and lookups.fill(template, chain, answers) is :known(_) {
    result.merchant is not none
  }

  links = lookups.follow(card.lookups, answers)
  var merchant: Text? = none, fields = Map<Text, Text>(), lacks = List<Lack>()
  if card.merchant is some(template) {
    match lookups.fill(template, links, answers) {
      :known(id) => merchant = id
      :missing(gap) => lacks.push(Lack { need: :merchant, gap })
    }
  }

  lacks.append(fill_in(edit fields, card.required, links, answers))
  state: State = if lacks.first_where(lack => lack.gap.is_final()) is some(lack) {
    :failed(lack)
  } else if lacks.first() is some(lack) {
    :waiting(lack)
  } else {
    left_out = fill_in(edit fields, card.optional, links, answers)
    :ready(Content { merchant, fields, left_out })
  }

  Progress { state, merchant, unanswered: lookups.unanswered(links, answers) }
}

// Adds the wanted fields that are known, and returns the others.
fn fill_in(
  edit fields: Map<Text, Text>,
  wanted: [Field],
  links: [Link],
  answers: Answers,
) -> List<Lack> {
  proved require layout.all_refer_within(wanted, links.size)
  claim result.is_empty()
    == every field in wanted { lookups.fill(field.value, links, answers) is :known(_) }
  claim (any lack in result { lack.gap.is_final() })
    == any field in wanted { has_final_gap(lookups.fill(field.value, links, answers)) }
  claim if result.is_empty() {
    every field in wanted { fields.has(field.name) }
  }

  claim if lookups.has_real_gaps(links, answers) {
    accounts_for(wanted, fields, result, links, answers)
  }

  claim every name, text in fields {
    (old fields).get(name) == text or is_among(wanted, name, text, links, answers)
  }

  claim every name, _ in old fields { fields.has(name) }

  var lacks = List<Lack>()
  for field in wanted {
    match lookups.fill(field.value, links, answers) {
      :known(text) => fields[field.name] = text
      :missing(gap) => lacks.push(Lack { need: :field(field.name), gap })
    }
  }

  lacks
}
