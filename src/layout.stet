// A layout is what a screen could show: its slots from the top down, each with its candidate cards
// from best to worst. Every time in it counts from the start of the assembly.
import json { Json }
import ./templates { Template, refers_within }

pub data Layout {
  deadline: Duration,
  optional_by: Duration,          // From then on, no card waits for an optional field.
  batch_window: Duration,         // How long a lookup may wait for others to join it.
  retry: Map<Text, RetryPolicy>,  // A service that isn't here gets no retries.
  slots: List<Slot>,
} where optional_by <= deadline and slots.all(slot => slot.deadline <= deadline)

pub data RetryPolicy {
  after: Duration,  // How long a first call may stay open before its keys are retryable.
  max_calls: CallCount,
}

pub type CallCount = Int where it >= 0

pub data Slot { name: Text, deadline: Duration, cards: List<Card> }

pub type Card {
  pub readonly name: Text,
  pub readonly start_by: Duration,  // When its lookups start, even if a higher card is waiting.
  pub readonly lookups: List<Lookup>,
  pub readonly merchant: Template?,
  pub readonly required: List<Field>,
  pub readonly optional: List<Field>,
}
  // A card refers only to lookups that it has.
  claim has_no_cycle(@lookups)
  claim if @merchant is some(template) { refers_within(template, @lookups.size) }
  claim all_refer_within(@required, @lookups.size) and all_refer_within(@optional, @lookups.size)

pub data Lookup { service: Text, key: Template }

pub data Field { name: Text, value: Template }

// Each key refers only to earlier lookups.
pub spec fn has_no_cycle(lookups: [Lookup]) -> Bool {
  every position, lookup in lookups { refers_within(lookup.key, position) }
}

pub spec fn all_refer_within(fields: [Field], count: Int) -> Bool {
  every field in fields { refers_within(field.value, count) }
}

// A layout that's well-formed JSON of the right shape, but makes no sense.
pub data Invalid { message: Text }

pub type Milliseconds = Int where it >= 0
type Name = Text where not it.is_blank(), "can't be blank"
type LookupName = Text where is_lookup_name(it), "can't be blank, or have a dot or a brace"

fn is_lookup_name(name: Str) -> Bool {
  not (name.is_blank() or name.has('.') or name.has('{') or name.has('}'))
}

data LayoutJson is Json {
  deadline_ms: Milliseconds,
  optional_by_ms: Milliseconds? = none,
  batch_window_ms: Milliseconds = 5,
  retry: Map<Text, RetryJson> = Map(),
  slots: List<SlotJson>,
}

data RetryJson { after_ms: Int, max_calls: CallCount }

data SlotJson { name: Name, deadline_ms: Int? = none, cards: List<CardJson> }

data CardJson {
  name: Name,
  start_by_ms: Milliseconds? = none,
  lookups: List<LookupJson> = [],
  merchant: Text? = none,
  required: Map<Text, Text>,
  optional: Map<Text, Text> = Map(),
}

data LookupJson { name: LookupName, service: Text, key: Text }

// The times that are checked against a deadline. Those that are `free_if_endless` aren't limited
// by one that's beyond a Duration's range of about 36,000 years.
table TimeSetting | earliest_ms: Int | free_if_endless: Bool | refusal: Str {
  optional_by     | 0                | true                  | "optional_by_ms is after the deadline"
  retry_after     | 1                | false                 | "after_ms must be from 1 to the deadline"
  slot_deadline   | 0                | false                 | "deadline_ms must be from 0 to the layout's deadline"
  start_by        | 0                | true                  | "start_by_ms is after its slot's deadline"
}

// Reads a layout whose cards may use the services with these names.
pub fn read(source: [u8], services: Set<Text>) -> Layout {
  given = json.decode_strict<LayoutJson>(source)
  refuse_repeats(given.slots.map(slot => slot.name), "slots")

  deadline = Duration.from_ms(given.deadline_ms)
  Layout {
    deadline,
    optional_by: given.optional_by_ms.map(ms => read_time(:optional_by, ms, given.deadline_ms))
      else deadline - deadline / 4,
    batch_window: Duration.from_ms(given.batch_window_ms),
    retry: read_retry(given.retry, given.deadline_ms, services),
    slots: given.slots.map(slot => {
      read_slot(slot, given.deadline_ms, services) catch e { fail e.inside("slot", slot.name) }
    }),
  }
}

fn read_retry(
  given: Map<Text, RetryJson>,
  deadline_ms: Milliseconds,
  services: Set<Text>,
) -> Map<Text, RetryPolicy> {
  var policies = Map<Text, RetryPolicy>()
  for service, policy in given {
    refuse_unknown(service, services) catch e { fail e.inside("retry", service) }
    after = read_time(:retry_after, policy.after_ms, deadline_ms) catch e {
      fail e.inside("retry", service)
    }

    policies[service] = RetryPolicy { after, max_calls: policy.max_calls }
  }

  policies
}

fn read_slot(given: SlotJson, layout_deadline_ms: Milliseconds, services: Set<Text>) -> Slot {
  refuse_repeats(given.cards.map(card => card.name), "cards")

  deadline_ms = given.deadline_ms else layout_deadline_ms
  deadline = read_time(:slot_deadline, deadline_ms, layout_deadline_ms)

  var cards = List<Card>()
  for rank, given_card in given.cards {
    default_start = usual_start(rank, given.cards.size, deadline_ms)
    card = read_card(given_card, default_start, deadline_ms, services) catch e {
      fail e.inside("card", given_card.name)
    }

    cards.push(card)
  }

  Slot { name: given.name, deadline, cards }
}

// Spreads a slot's cards over the first half of its time, so that even the last has half of it.
fn usual_start(rank: Size, card_count: Size, deadline_ms: Milliseconds) -> Duration {
  require rank < card_count

  if rank == 0 { 0s } else { Duration.from_ms(deadline_ms) / 2 / (card_count - 1) * rank }
}

fn read_card(
  given: CardJson,
  default_start: Duration,
  deadline_ms: Milliseconds,
  services: Set<Text>,
) -> Card {
  start_by = given.start_by_ms.map(ms => read_time(:start_by, ms, deadline_ms)) else default_start
  names: List<Text> = given.lookups.map(lookup => lookup.name)
  refuse_repeats(names, "lookups")
  refuse_repeats(given.required.keys() + given.optional.keys(), "fields")

  var lookups = List<Lookup>()
  for position, lookup in given.lookups {
    refuse_unknown(lookup.service, services)
    key = read_template(lookup.key, names[..position], "the key of \"{lookup.name}\"")
    lookups.push(Lookup { service: lookup.service, key })
  }

  Card {
    name: given.name,
    start_by,
    lookups,
    merchant: given.merchant.map(source => read_template(source, names, "the merchant")),
    required: read_fields(given.required, names),
    optional: read_fields(given.optional, names),
  }
}

fn read_fields(given: Map<Text, Text>, lookup_names: [Text]) -> List<Field> {
  claim if succeeds { all_refer_within(result, lookup_names.size) }

  given.map((name, source) => Field {
    name,
    value: read_template(source, lookup_names, "the field \"{name}\""),
  })
}

fn read_template(source: Str, lookup_names: [Text], subject: Str) -> Template {
  templates.parse(source, lookup_names) catch mistake {
    fail Invalid { message: "{subject} {mistake.message()}" }
  }
}

fn read_time(setting: TimeSetting, ms: Int, deadline_ms: Milliseconds) -> Duration {
  is_endless = Duration.from_ms(deadline_ms).ms() < deadline_ms
  is_late = ms > deadline_ms and not (is_endless and setting.free_if_endless)
  if ms < setting.earliest_ms or is_late { fail Invalid { message: setting.refusal } }
  Duration.from_ms(ms)
}

fn refuse_unknown(service: Str, services: Set<Text>) {
  if not services.has(service) {
    fail Invalid { message: "there's no service named \"{service}\"" }
  }
}

fn refuse_repeats(names: [Text], plural: Str) {
  var seen = Set<Text>()
  for name in names {
    if not seen.add(name) {
      fail Invalid { message: "two {plural} are named \"{name}\"" }
    }
  }
}

fn Invalid.inside(self, kind: Str, name: Str) -> Invalid {
  Invalid { message: "{kind} \"{name}\": {@message}" }
}
