// Follows a card's chain of lookups through the answers that have arrived so far.
import ./layout { Lookup }
import ./templates { Reference, Template }

pub data Query { service: Text, key: Text }

pub type Record = Map<Text, Text>
pub type Answer = found(Record) | no_record | call_failed

// Answers are only ever added, so a value that's known or has failed stays that way.
pub type Answers = Map<Query, Answer>

// Why a value isn't known. The query is the first link of the chain that's missing.
pub type Gap = awaiting(Query) | call_failed(Query) | no_record(Query) | no_field(Query, Text)

pub type Value = known(Text) | missing(Gap)

// A lookup can be asked once its key is known.
pub type Link = asks(Query) | blocked(Gap)

// Whether no later answer can fill this gap.
pub fn Gap.is_final(self) -> Bool { self is not :awaiting(_) }

// Returns a link for each lookup.
pub fn follow(lookups: [Lookup], answers: Answers) -> List<Link> {
  proved require layout.has_no_cycle(lookups)
  claim never panics
  claim has_real_gaps(result, answers)

  var links = List<Link>()
  for lookup in lookups {
    links.push(match fill(lookup.key, links, answers) {
      :known(key) => :asks(Query { service: lookup.service, key })
      :missing(gap) => :blocked(gap)
    })
  }

  links
}

// Returns the queries that could be asked now, and have no answer yet.
pub fn unanswered(links: [Link], answers: Answers) -> List<Query> {
  links.filter_map(link => if link is :asks(query) and not answers.has(query) {
    query
  } else {
    none
  })
}

// A final gap is reported before one that's awaited, so that nobody waits for a lost cause.
pub fn fill(template: Template, links: [Link], answers: Answers) -> Value {
  proved require templates.refers_within(template, links.size)
  claim never panics

  // A value is known exactly when all the data in it has arrived.
  claim (result is :known(_)) == every part in template {
    if part is :reference(reference) { has_arrived(reference, links, answers) }
  }

  claim if has_real_gaps(links, answers) and result is :missing(gap) { is_real(gap, answers) }

  var text = "", awaited: Gap? = none
  for part in template {
    match part {
      :text(piece) => text.add(piece)
      :reference(reference) => match read_field(reference, links, answers) {
        :known(piece) => text.add(piece)
        :missing(gap) if gap.is_final() => return :missing(gap)
        :missing(gap) => awaited = awaited else gap
      }
    }
  }

  if awaited is some(gap) { :missing(gap) } else { :known(text) }
}

fn read_field(reference: Reference, links: [Link], answers: Answers) -> Value {
  query = match links[reference.lookup] {
    :asks(query) => query
    :blocked(gap) => return :missing(gap)
  }

  answer = answers.get(query) else return :missing(:awaiting(query))
  match answer {
    :found(record) if record.get(reference.field) is some(text) and not text.is_blank() =>
      :known(text)
    :found(_) => :missing(:no_field(query, reference.field))
    :no_record => :missing(:no_record(query))
    :call_failed => :missing(:call_failed(query))
  }
}

spec fn has_arrived(reference: Reference, links: [Link], answers: Answers) -> Bool {
  links.get(reference.lookup) is some(:asks(query))
    and answers.get(query) is some(:found(record))
    and record.get(reference.field) is some(text)
    and not text.is_blank()
}

// The answers bear out what the gap says went wrong.
pub spec fn is_real(gap: Gap, answers: Answers) -> Bool {
  match gap {
    :awaiting(query) => not answers.has(query)
    :call_failed(query) => answers.get(query) is some(:call_failed)
    :no_record(query) => answers.get(query) is some(:no_record)
    :no_field(query, field) => answers.get(query) is some(:found(record))
      and (if record.get(field) is some(text) { text.is_blank() })
  }
}

pub spec fn has_real_gaps(links: [Link], answers: Answers) -> Bool {
  every link in links {
    if link is :blocked(gap) { is_real(gap, answers) }
  }
}
