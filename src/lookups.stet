// Follows a card's chain of lookups through the answers that have arrived so far.
import ./layout { Lookup }
import ./templates { Part, Reference, Template }

pub data Query { service: Text, key: Text }

pub type Record = Map<Text, Text>
pub type Answer = found(Record) | no_record | call_failed

// Answers are only ever added, so a value that's known or has failed stays that way.
pub type Answers = Map<Query, Answer>

// Why a value isn't known. The query is the first link of the chain that's missing.
pub type Gap = awaiting(Query) | call_failed(Query) | no_record(Query) | no_field(Query, Text)

pub type Value = known(Text) | missing(Gap)

// A lookup can be asked once its key is known.
pub type Link = asks(Query) | blocked(Gap)

// Whether no later answer can fill this gap.
pub fn Gap.is_final(self) -> Bool { self is not :awaiting(_) }

// Returns a link for each lookup.
pub fn follow(lookups: [Lookup], answers: Answers) -> List<Link> {
  proved require layout.has_no_cycle(lookups)
  claim never panics
  claim has_real_gaps(result, answers)

  // Each lookup asks its own service for its own key, or says why that key isn't known.
  claim result.size == lookups.size
  claim every position, lookup in lookups {
    is_link_for(result[position], lookup, result[..position], answers)
  }

  var links = List<Link>()
  for lookup in lookups {
    links.push(match fill(lookup.key, links, answers) {
      :known(key) => :asks(Query { service: lookup.service, key })
      :missing(gap) => :blocked(gap)
    })
  }

  links
}

// Returns the queries that could be asked now, and have no answer yet.
pub fn unanswered(links: [Link], answers: Answers) -> List<Query> {
  claim every query: Query {
    result.has(query) == (links.has(:asks(query)) and not answers.has(query))
  }

  links.filter_map(link => if link is :asks(query) and not answers.has(query) {
    query
  } else {
    none
  })
}

// A final gap is reported before one that's awaited, so that nobody waits for a lost cause.
pub fn fill(template: Template, links: [Link], answers: Answers) -> Value {
  proved require templates.refers_within(template, links.size)
  claim never panics

  // A value is known exactly when all the data in it has arrived.
  claim (result is :known(_)) == every part in template {
    if part is :reference(reference) { has_arrived(reference, links, answers) }
  }

  claim if has_real_gaps(links, answers) and result is :missing(gap) {
    is_real(gap, links, answers)
  }

  claim is_value_of(result, template, links, answers)

  var text = "", awaited: Gap? = none
  for part in template {
    match part {
      :text(piece) => text.add(piece)
      :reference(reference) => match read_field(reference, links, answers) {
        :known(piece) => text.add(piece)
        :missing(gap) if gap.is_final() => return :missing(gap)
        :missing(gap) => awaited = awaited else gap
      }
    }
  }

  if awaited is some(gap) { :missing(gap) } else { :known(text) }
}

fn read_field(reference: Reference, links: [Link], answers: Answers) -> Value {
  query = match links[reference.lookup] {
    :asks(query) => query
    :blocked(gap) => return :missing(gap)
  }

  answer = answers.get(query) else return :missing(:awaiting(query))
  match answer {
    :found(record) if record.get(reference.field) is some(text) and not text.is_blank() =>
      :known(text)
    :found(_) => :missing(:no_field(query, reference.field))
    :no_record => :missing(:no_record(query))
    :call_failed => :missing(:call_failed(query))
  }
}

spec fn is_link_for(link: Link, lookup: Lookup, earlier: [Link], answers: Answers) -> Bool {
  match link {
    :asks(query) =>
      query.service == lookup.service and spells(query.key, lookup.key, earlier, answers)
    :blocked(gap) => holds_up(gap, lookup.key, earlier, answers)
  }
}

pub spec fn is_value_of(value: Value, template: Template, links: [Link], answers: Answers) -> Bool {
  match value {
    :known(text) => spells(text, template, links, answers)
    :missing(gap) => holds_up(gap, template, links, answers)
  }
}

// The text is the template, with each reference replaced by the data that arrived for it.
pub spec fn spells(text: Str, template: Template, links: [Link], answers: Answers) -> Bool {
  (every part in template {
    if part is :reference(reference) { has_arrived(reference, links, answers) }
  }) and text == template.flat_map(part => text_of(part, links, answers))
}

spec fn text_of(part: Part, links: [Link], answers: Answers) -> [u8] {
  match part {
    :text(piece) => piece
    :reference(reference) => {
      some(:asks(query)) = links.get(reference.lookup) else return []
      some(:found(record)) = answers.get(query) else return []
      record.get(reference.field) else ""
    }
  }
}

// The gap is in data that the template refers to, and it's awaited only if none of that is lost.
pub spec fn holds_up(gap: Gap, template: Template, links: [Link], answers: Answers) -> Bool {
  (any part in template { gap_in(part, links, answers) == gap })
    and if gap is :awaiting(_) {
      every part in template { gap_in(part, links, answers) is none | some(:awaiting(_)) }
    }
}

spec fn gap_in(part: Part, links: [Link], answers: Answers) -> Gap? {
  :reference(reference) = part else return none
  if has_arrived(reference, links, answers) { return none }
  match try links.get(reference.lookup) {
    :blocked(gap) => gap
    :asks(query) => match answers.get(query) {
      none => :awaiting(query)
      some(:call_failed) => :call_failed(query)
      some(:no_record) => :no_record(query)
      some(:found(_)) => :no_field(query, reference.field)
    }
  }
}

spec fn has_arrived(reference: Reference, links: [Link], answers: Answers) -> Bool {
  links.get(reference.lookup) is some(:asks(query))
    and answers.get(query) is some(:found(record))
    and record.get(reference.field) is some(text)
    and not text.is_blank()
}

// The query is one of the card's own, and the answers bear out what the gap says went wrong.
pub spec fn is_real(gap: Gap, links: [Link], answers: Answers) -> Bool {
  links.has(:asks(query_of(gap))) and match gap {
    :awaiting(query) => not answers.has(query)
    :call_failed(query) => answers.get(query) is some(:call_failed)
    :no_record(query) => answers.get(query) is some(:no_record)
    :no_field(query, field) => answers.get(query) is some(:found(record))
      and (if record.get(field) is some(text) { text.is_blank() })
  }
}

spec fn query_of(gap: Gap) -> Query {
  match gap {
    :awaiting(query) | :call_failed(query) | :no_record(query) | :no_field(query, _) => query
  }
}

pub spec fn has_real_gaps(links: [Link], answers: Answers) -> Bool {
  every link in links {
    if link is :blocked(gap) { is_real(gap, links, answers) }
  }
}
