import json

fn read_text(source: Str) -> Layout { read(source, Set.of(["shops"])) }

fn with_cards(cards: Str) -> Text {
  `{"deadline_ms": 400, "slots": [{"name": "top", "cards": [` + cards + `]}]}`
}

// What the reader says about a card named "a" with these other members.
fn complaint(members: Str) -> Text {
  _ = read_text(with_cards(`{"name": "a", ` + members + `}`)) catch Invalid(e) {
    return e.message.trim_prefix(`slot "top": card "a": `)
  }

  "accepted"
}

test "times that aren't given follow from the deadline" {
  layout = read_text(with_cards(`
    {"name": "a", "required": {}}, {"name": "b", "required": {}},
    {"name": "c", "required": {}}
    `))
  expect layout.deadline == 400ms and layout.optional_by == 300ms and layout.batch_window == 5ms
  expect layout.slots[0].cards.map(card => card.start_by) == [0ms, 100ms, 200ms]
}

test "a card may set its own start, up to the deadline" {
  layout = read_text(with_cards(`{"name": "a", "start_by_ms": 400, "required": {}}`))
  expect layout.slots[0].cards[0].start_by == 400ms
  expect complaint(`"start_by_ms": 401, "required": {}`)
    == "start_by_ms is after its slot's deadline"
}

test "a layout may set its own window, and its wait for optional fields up to the deadline" {
  layout = read_text(`{"deadline_ms": 9, "optional_by_ms": 9, "batch_window_ms": 2, "slots": []}`)
  expect layout.optional_by == 9ms and layout.batch_window == 2ms

  too_late = `{"deadline_ms": 9, "optional_by_ms": 10, "slots": []}`
  expect read_text(too_late) fails Invalid { message: "optional_by_ms is after the deadline" }
}

// The second slot has this deadline, and the last of its three cards has this start.
fn read_hurried(deadline_ms: Int, start_by_ms: Int? = none) -> Layout {
  source = `
    {"deadline_ms": 400, "slots": [
      {"name": "top", "cards": []},
      {"name": "low", "deadline_ms": DEADLINE, "cards": [
        {"name": "a", "required": {}}, {"name": "b", "required": {}},
        {"name": "c", "required": {}, "start_by_ms": START}]}]}
    `
  read_text(source.replace("DEADLINE", "{deadline_ms}").replace("START", json.encode(start_by_ms)))
}

test "a slot's deadline is the layout's, or its own from 0 to that" {
  ms = each(0, 1, 400)
  expect read_hurried(ms).slots.map(slot => slot.deadline) == [400ms, Duration.from_ms(ms)]
}

test "any other deadline is refused, and its slot is named" {
  expect read_hurried(each(Int.min_value(), -1, 401, Int.max_value())) fails Invalid {
    message: `slot "low": deadline_ms must be from 0 to the layout's deadline`,
  }
}

test "a slot's deadline sets when its cards start, but not the wait for optional fields" {
  layout = read_hurried(200)
  expect layout.slots[1].cards.map(card => card.start_by) == [0ms, 50ms, 100ms]
  expect layout.optional_by == 300ms
}

test "a card can't start after its slot's deadline" {
  expect read_hurried(200, start_by_ms: 200).slots[1].cards[2].start_by == 200ms
  expect read_hurried(200, start_by_ms: 201) fails Invalid {
    message: `slot "low": card "c": start_by_ms is after its slot's deadline`,
  }
}

test "a time is refused just if it's after a deadline, and the message says whose" {
  (own_ms, time_ms) = (each(none, 0, 200, 400), each(0, 1, 200, 201, 400, 401))
  (member, deadline_ms, whose) = each(
    ("optional_by_ms", 400, "the"),
    ("deadline_ms", 400, "the layout's"),
    ("start_by_ms", own_ms else 400, "its slot's"),
  )

  var times: Map<Text, Int?> =
    Map.of_pairs([("optional_by_ms", none), ("deadline_ms", own_ms), ("start_by_ms", none)])
  times[member] = time_ms
  source = """
    \{"deadline_ms": 400, "optional_by_ms": {json.encode(times["optional_by_ms"])}, "slots": [
      \{"name": "top", "deadline_ms": {json.encode(times["deadline_ms"])}, "cards": [
        \{"name": "a", "required": \{}, "start_by_ms": {json.encode(times["start_by_ms"])}}]}]}
    """
  _ = read_text(source) catch Invalid(e) {
    expect time_ms > deadline_ms
    expect e.message.contains(member) and e.message.ends_with(" {whose} deadline")
    return
  }

  expect time_ms <= deadline_ms
}

// Whether a layout with this deadline is refused if the member is 1 ms after it.
fn is_refused_after(deadline_ms: Int, member: Str) -> Bool {
  var source = `
    {"deadline_ms": DEADLINE, "optional_by_ms": OPTIONAL,
     "retry": {"shops": {"after_ms": RETRY, "max_calls": 1}},
     "slots": [{"name": "top", "deadline_ms": SLOT,
                "cards": [{"name": "a", "required": {}, "start_by_ms": START}]}]}
    `.replace(member, "{deadline_ms + 1}")
  for name in ["DEADLINE", "OPTIONAL", "RETRY", "SLOT", "START"] {
    source = source.replace(name, "{deadline_ms}")
  }

  _ = read_text(source) catch Invalid(_) { return true }
  false
}

test "a deadline that's too far off for the clock limits only other deadlines and retries" {
  longest_ms = Duration.from_ms(Int.max_value()).ms()
  member = each("OPTIONAL", "RETRY", "SLOT", "START")
  expect is_refused_after(longest_ms, member)
  expect is_refused_after(longest_ms + 1, member) == (member is "RETRY" | "SLOT")
}

fn read_retry_text(retry: Str) -> Map<Text, RetryPolicy> {
  read_text(`{"deadline_ms": 9, "slots": [], "retry": ` + retry + `}`).retry
}

test "a retry may come from 1 ms to the deadline, and its budget may be 0" {
  (after_ms, max_calls) = (each(1, 9), each(0, Int.max_value()))
  expect read_retry_text("\{\"shops\": \{\"after_ms\": {after_ms}, \"max_calls\": {max_calls}}}")
    == Map.of_pairs([("shops", RetryPolicy { after: Duration.from_ms(after_ms), max_calls })])
}

test "any other retry is refused" {
  expect read_retry_text(
    "\{\"shops\": \{\"after_ms\": {each(-1, 0, 10)}, \"max_calls\": 1}}"
  ) fails Invalid { message: `retry "shops": after_ms must be from 1 to the deadline` }
  expect read_retry_text(`{"maps": {"after_ms": 1, "max_calls": 1}}`) fails Invalid {
    message: `retry "maps": there's no service named "maps"`,
  }

  misshapen = each(
    `{"shops": {"after_ms": 1}}`,
    `{"shops": {"max_calls": 1}}`,
    `{"shops": {"after_ms": 1.5, "max_calls": 1}}`,
    `{"shops": {"after_ms": 1, "max_calls": -1}}`,
    `{"shops": {"after_ms": 1, "max_calls": 1, "jitter": 1}}`,
    `{"shops": {"after_ms": 1, "max_calls": 1}, "shops": {"after_ms": 2, "max_calls": 1}}`,
    `{"shops": null}`,
    `null`,
    `[]`,
  )
  expect read_retry_text(misshapen) fails json.Error { .. }
}

test "a key may refer only to earlier lookups" {
  expect complaint(`
    "required": {"t": "{y.name}"}, "lookups": [
    {"name": "x", "service": "shops", "key": "1"},
    {"name": "y", "service": "shops", "key": "{x.next}"}]
    `)
    == "accepted"
  expect complaint(`"required": {}, "lookups": [{"name": "x", "service": "shops", "key": "{x.a}"}]`)
    == `the key of "x" refers to "x", which isn't an earlier lookup of this card`
}

test "a mistake in a card is named" {
  expect complaint(`"required": {}, "lookups": [{"name": "x", "service": "maps", "key": "1"}]`)
    == `there's no service named "maps"`
  expect complaint(`"required": {"t": " "}`) == `the field "t" can't be blank`
  expect complaint(`"required": {}, "merchant": ""`) == `the merchant can't be blank`
  expect complaint(`"required": {"t": "a"}, "optional": {"t": "b"}`) == `two fields are named "t"`
  expect complaint(`
    "required": {}, "lookups": [{"name": "x", "service": "shops", "key": "1"},
    {"name": "x", "service": "shops", "key": "2"}]
    `)
    == `two lookups are named "x"`
}

test "slots, and the cards of one slot, have different names" {
  expect read_text(
    with_cards(`{"name": "a", "required": {}}, {"name": "a", "required": {}}`)
  ) fails Invalid { message: `slot "top": two cards are named "a"` }
  expect read_text(`
    {"deadline_ms": 1, "slots": [{"name": "s", "cards": []},
    {"name": "s", "cards": []}]}
    `) fails Invalid { message: `two slots are named "s"` }
}

test "a negative time or a misspelled member is refused" {
  expect read_text(`{"deadline_ms": -1, "slots": []}`) fails json.Error { path: "deadline_ms", .. }
  expect read_text(with_cards(`{"name": "a", "required": {}, "merchnat": "m"}`)) fails json.Error {
    ..,
  }
}

// Changes one byte of a valid layout, or cuts it off there.
test "a damaged layout is read or refused, without a panic" (position: u16, new_byte: u8?) {
  var source = with_cards(`
    {"name": "a", "merchant": "{x.id}", "required": {"t": "At {x.name}"},
    "lookups": [{"name": "x", "service": "shops", "key": "1"}]}
    `)
    .into_bytes()
  index = Int(position) % source.size
  if new_byte is some(byte) { source[index] = byte } else { source.truncate(index) }
  _ = read(source, Set.of(["shops"])) catch _ { return }
}
