// What the program prints: a line of JSON for each slot, and then the lines of the trace.
import json { Json }
import ./assembly { Assembly }
import ./cards { Content, Lack }
import ./fallbacks { CardId }
import ./layout { Layout, Slot }
import ./ledger { CallRecord }
import ./lookups { Query }
import ./screen { Choice, Drop, Screen }

// Whether the lines have their times. Without them, two runs can be compared.
pub type Times = shown | hidden

// A time in a line, in whole milliseconds. Make each one with `stamp`, so that it can be hidden.
pub type Timestamp = Int?

fn Times.stamp(self, time: Duration?) -> Timestamp {
  if self is :hidden { none } else { (try time).ms() }
}

pub type Line = slot(SlotLine) | card(CardLine) | call(CallLine) | done(DoneLine)

pub Line is Json { tag = :member("type") }

pub data SlotLine {
  slot: Text,
  at_ms: Timestamp,
  card: Text? = none,
  merchant: Text? = none,
  fields: Map<Text, Text>,
}

pub type Verdict = chosen | failed | ruled_out | out_of_time | outranked
pub data CardLine { slot: Text, card: Text, verdict: Verdict, why: Text, started_ms: Timestamp }

pub type CallOutcome = answered | failed | abandoned

pub data CallLine {
  service: Text,
  keys: List<Text>,
  sent_ms: Timestamp,
  outcome: CallOutcome,
  ended_ms: Timestamp,
  retry_of: Int?,  // The place of the key's first call among these lines, from 1.
}

pub data DoneLine { slots: Int, empty_slots: Int, calls: Int, keys: Int, retries: Int? }

pub fn Line.printed(self) -> Text { json.encode(self) + "\n" }

pub fn slot_line(slot: Slot, choice: Choice, times: Times) -> Line {
  // The line shows the winner, with all of its content and nothing else.
  claim result is :slot(line)
    and line.slot == slot.name
    and tells(line.at_ms, choice.at, times)
    and if choice.shown is some(shown) {
      slot.cards.get(choice.dropped.size) is some(winner)
        and line.card == winner.name
        and line.merchant == shown.merchant
        and identical(line.fields, shown.fields)
    } else {
      line.card is none and line.merchant is none and line.fields.is_empty()
    }

  at_ms = times.stamp(choice.at)
  content = choice.shown else return :slot(SlotLine { slot: slot.name, at_ms, fields: Map() })
  :slot(SlotLine {
    slot: slot.name,
    at_ms,
    card: slot.cards[choice.dropped.size].name,
    merchant: content.merchant,
    fields: content.fields,
  })
}

// A line for every card and every call, and then the totals.
pub fn closing_trace(assembly: Assembly, times: Times) -> List<Line> {
  require assembly.screen.is_finished()

  // Each card and each call has one line, in order, which tells the truth about it.
  spec slots = assembly.screen.layout.slots
  claim result.size == card_count(slots) + assembly.ledger.calls.size + 1
  claim every position, slot in slots {
    every rank in 0..slot.cards.size {
      result.get(card_count(slots[..position]) + rank) is some(:card(line))
        and explains(line, assembly.screen, position, rank, first_send_times(assembly.ledger.calls))
    }
  }

  claim every number, record in assembly.ledger.calls {
    result.get(card_count(slots) + number) is some(:call(line)) and describes(line, record, times)
  }

  claim result.last() is some(:done(_))

  layout = assembly.screen.layout
  send_times = first_send_times(assembly.ledger.calls)
  var lines = List<Line>()
  for position, slot in layout.slots {
    sent = SentSlot { layout, slot, choice: assembly.screen.sent[position], send_times }
    for rank, card in slot.cards {
      (verdict, why) = sent.explain(rank)
      started_ms = times.stamp(assembly.started.get(CardId { slot: position, rank }))
      lines.push(:card(CardLine { slot: slot.name, card: card.name, verdict, why, started_ms }))
    }
  }

  for record in assembly.ledger.calls { lines.push(call_line(record, times)) }
  retries = assembly.ledger.calls.count(record => record.retry_of is not none)
  lines.push(:done(DoneLine {
    slots: layout.slots.size,
    empty_slots: assembly.screen.sent.count(choice => choice.shown is none),
    calls: assembly.ledger.calls.size,
    keys: assembly.ledger.calls.sum(record => record.call.keys.size),
    retries: if retries > 0 { retries } else { none },
  }))

  lines
}

// When each key was first asked for.
type SendTimes = Map<Query, Duration>

fn first_send_times(calls: [CallRecord]) -> SendTimes {
  var send_times = SendTimes()
  for record in calls {
    if record.retry_of is not none { continue }
    service = record.call.service
    for key in record.call.keys { send_times[Query { service, key }] = record.sent_at }
  }

  send_times
}

// A slot that's been sent, with all that it takes to explain its cards.
data SentSlot {
  layout: read Layout,
  slot: read Slot,
  choice: read Choice,
  send_times: read SendTimes,
}

fn SentSlot.explain(self, rank: Size) -> (Verdict, Text) {
  if @choice.dropped.get(rank) is some(drop) { return @explain_drop(drop) }

  content = @choice.shown else panic("an empty slot has dropped all of its cards")
  winner = @choice.dropped.size
  if rank == winner { return (:chosen, @explain_winner(content)) }
  (:outranked, "{@slot.cards[winner].name} ranks higher, and was shown")
}

fn SentSlot.explain_drop(self, drop: Drop) -> (Verdict, Text) {
  match drop {
    :failed(lack) => (:failed, @describe_lack(lack))
    :out_of_time(lack) => (:out_of_time, @describe_lack(lack))
    :ruled_out(clash) =>
      (:ruled_out, "merchant {clash.merchant} is already in {@layout.slots[clash.slot].name}")
  }
}

fn SentSlot.explain_winner(self, content: Content) -> Text {
  var why: Text = if @choice.dropped.is_empty() {
    "first choice"
  } else {
    "every higher card was dropped"
  }

  for lack in content.left_out { why.add("; {@describe_lack(lack)}") }
  why
}

fn SentSlot.describe_lack(self, lack: Lack) -> Text {
  need: Str = match lack.need {
    :merchant => "merchant"
    :field(name) => name
  }

  match lack.gap {
    :awaiting(query) if @was_asked_in_time(query) =>
      "no {need}: {describe_query(query)} didn't arrive in time"
    :awaiting(query) => "no {need}: {describe_query(query)} wasn't asked for in time"
    :call_failed(query) => "no {need}: the call for {describe_query(query)} failed"
    :no_record(query) => "no {need}: {describe_query(query)} doesn't exist"
    :no_field(query, field) => "no {need}: {describe_query(query)} has no {field}"
  }
}

// Whole milliseconds are compared, so that the reason agrees with the times that are printed.
fn SentSlot.was_asked_in_time(self, query: Query) -> Bool {
  @send_times.get(query) is some(sent_at) and sent_at.ms() < @choice.at.ms()
}

fn describe_query(query: Query) -> Text { "{query.service}/{query.key}" }

fn call_line(record: CallRecord, times: Times) -> Line {
  (outcome, ended_at): (CallOutcome, Duration?) = match record.outcome {
    :answered(time) => (:answered, time)
    :failed(time) => (:failed, time)
    :unanswered => (:abandoned, none)
  }

  :call(CallLine {
    service: record.call.service,
    keys: record.call.keys,
    sent_ms: times.stamp(record.sent_at),
    outcome,
    ended_ms: times.stamp(ended_at),
    retry_of: record.retry_of.map(number => number + 1),
  })
}

spec fn card_count(slots: [Slot]) -> Int { slots.sum(slot => slot.cards.size) }

// The line names the card, and gives the verdict and the reason that the screen has for it. How a
// lack or a choice is put into words is only tested.
spec fn explains(
  line: CardLine,
  screen: Screen,
  position: Int,
  rank: Int,
  send_times: SendTimes,
) -> Bool {
  slot = screen.layout.slots.get(position) else return false
  choice = screen.sent.get(position) else return false
  card = slot.cards.get(rank) else return false
  drop = choice.dropped.get(rank)
  sent = SentSlot { layout: screen.layout, slot, choice, send_times }
  line.slot == slot.name and line.card == card.name and match line.verdict {
    :chosen => rank == choice.dropped.size
      and choice.shown is some(content)
      and line.why == sent.explain_winner(content)
    :outranked => rank > choice.dropped.size
      and choice.shown is not none
      and line.why == "{slot.cards[choice.dropped.size].name} ranks higher, and was shown"
    :failed => drop is some(:failed(lack)) and line.why == sent.describe_lack(lack)
    :out_of_time => drop is some(:out_of_time(lack)) and line.why == sent.describe_lack(lack)
    :ruled_out => drop is some(:ruled_out(clash))
      and clash.slot < position
      and screen.sent[clash.slot].shown?.merchant == clash.merchant
      and line.why
        == "merchant {clash.merchant} is already in {screen.layout.slots[clash.slot].name}"
  }
}

spec fn describes(line: CallLine, record: CallRecord, times: Times) -> Bool {
  line.service == record.call.service
    and line.keys == record.call.keys
    and tells(line.sent_ms, record.sent_at, times)
    and (if record.retry_of is some(first) {
      line.retry_of == first + 1
    } else {
      line.retry_of is none
    })
    and match line.outcome {
      :answered => record.outcome is :answered(time) and tells(line.ended_ms, time, times)
      :failed => record.outcome is :failed(time) and tells(line.ended_ms, time, times)
      :abandoned => record.outcome is :unanswered and line.ended_ms is none
    }
}

spec fn tells(stamp: Timestamp, time: Duration, times: Times) -> Bool {
  if times is :shown { stamp == time.ms() } else { stamp is none }
}
