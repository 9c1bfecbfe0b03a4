import ./layout { RetryPolicy }
import ./samples { advance_at, assemble_without_replies, layout_of, plain_card, shop_card }

// The shops a and b are the same merchant, c has no name, d doesn't exist, and orders never
// answers.
fn assemble(slots: List<List<Text>>) -> Assembly {
  var assembly = Assembly(layout_of(slots), Map())
  m1: Map<Text, Text> = Map.of_pairs([("id", "m1"), ("name", "Pho \"9\"")])
  records: Map<Text, Map<Text, Text>> =
    Map.of_pairs([("a", m1), ("b", m1), ("c", Map.of_pairs([("id", "m2")]))])

  var now = 0ms
  while advance_at(edit assembly, now) is some(wake_at) {
    open = assembly.ledger.calls.find_where(record => {
      record.call.service == "shops" and record.outcome is :unanswered
    })

    now = if open is none { wake_at } else { now + 10ms }
    if open is some(number) { assembly.receive(number, :answered(records), now) }
  }

  assembly
}

fn finished_assembly() -> Assembly {
  assemble([
    [shop_card("a"), plain_card],
    [shop_card("b"), shop_card("c"), shop_card("d")],
    [samples.reorder_card, plain_card],
  ])
}

test "a slot's line has its card, and has `fields` even if it's empty" {
  screen = finished_assembly().screen
  expect slot_line(screen.layout.slots[0], screen.sent[0], :shown).printed()
    == `
      {"type":"slot","slot":"s0","at_ms":15,"card":"a","merchant":"m1","fields":{"title":"Pho \"9\""}}
      `
      + "\n"
  expect slot_line(screen.layout.slots[1], screen.sent[1], :shown).printed()
    == `{"type":"slot","slot":"s1","at_ms":45,"fields":{}}` + "\n"
}

test "a card that has no fields is still shown with that member" {
  screen = assemble([[`{"name": "bare", "required": {}}`]]).screen
  expect slot_line(screen.layout.slots[0], screen.sent[0], :shown).printed()
    == `{"type":"slot","slot":"s0","at_ms":0,"card":"bare","fields":{}}` + "\n"
}

fn explanations(assembly: Assembly) -> List<Text> {
  closing_trace(assembly, :shown).filter_map(line => {
    :card(card) = line else return none
    "{card.slot} {card.card} {card.verdict.name}: {card.why}"
  })
}

test "the trace explains every card" {
  expect explanations(finished_assembly()) == [
    "s0 a chosen: first choice",
    "s0 plain outranked: a ranks higher, and was shown",
    "s1 b ruled_out: merchant m1 is already in s0",
    "s1 c failed: no title: shops/c has no name",
    "s1 d failed: no merchant: shops/d doesn't exist",
    "s2 reorder out_of_time: no merchant: orders/ann didn't arrive in time",
    "s2 plain chosen: every higher card was dropped",
  ]
}

test "a reason names the slot that has the merchant, or the card that won" {
  assembly = assemble([
    [plain_card],
    [shop_card("a")],
    [],
    [shop_card("b"), plain_card, shop_card("c"), shop_card("d")],
  ])
  expect explanations(assembly)[2..] == [
    "s3 b ruled_out: merchant m1 is already in s1",
    "s3 plain chosen: every higher card was dropped",
    "s3 c outranked: plain ranks higher, and was shown",
    "s3 d outranked: plain ranks higher, and was shown",
  ]
}

test "a service isn't blamed for a lookup that was never sent" {
  layout = layout_of([[shop_card("a"), plain_card]], deadlines_ms: [0])
  var assembly = Assembly(Layout { ..layout, deadline: 0ms, optional_by: 0ms }, Map())
  _ = advance_at(edit assembly, 0ms)
  expect explanations(assembly)[0]
    == "s0 a out_of_time: no merchant: shops/a wasn't asked for in time"
}

const rated_card = `
  {"name": "rated", "required": {}, "optional": {"stars": "{shop.stars}"},
   "lookups": [{"name": "shop", "service": "shops", "key": "a"}]}
  `

test "a service isn't blamed for a lookup that was sent after its slot" {
  layout = layout_of([[rated_card], [shop_card("a")]])
  assembly = assemble_without_replies(Layout { ..layout, optional_by: each(2ms, 5ms) })
  expect explanations(assembly) == [
    "s0 rated chosen: first choice; no stars: shops/a wasn't asked for in time",
    "s1 a out_of_time: no merchant: shops/a didn't arrive in time",
  ]
}

test "the trace ends with every call and the totals" {
  expect closing_trace(finished_assembly(), :shown)[7..].map(line => json.encode(line)) == [
    `{"type":"call","service":"shops","keys":["a","b"],"sent_ms":5,"outcome":"answered","ended_ms":15}`,
    `{"type":"call","service":"orders","keys":["ann"],"sent_ms":5,"outcome":"abandoned"}`,
    `{"type":"call","service":"shops","keys":["c"],"sent_ms":20,"outcome":"answered","ended_ms":30}`,
    `{"type":"call","service":"shops","keys":["d"],"sent_ms":35,"outcome":"answered","ended_ms":45}`,
    `{"type":"done","slots":3,"empty_slots":1,"calls":4,"keys":5}`,
  ]
}

test "without times, a card keeps a field that's named like one" {
  fields: Map<Text, Text> = Map.of_pairs([("at_ms", "\"é\"\n"), ("sent_ms", "5")])
  choice = Choice { at: 7ms, dropped: [], shown: Content { merchant: none, fields, left_out: [] } }
  slot = Slot { ..layout_of([[plain_card]]).slots[0], name: "at_ms" }
  with_times = slot_line(slot, choice, :shown).printed()
  expect with_times.contains(`"at_ms":7,`)
  expect slot_line(slot, choice, :hidden).printed() == with_times.replace(`"at_ms":7,`, "")
}

test "a retry has its own line, and doesn't hide that the first call was sent in time" {
  var layout = layout_of([[rated_card], [shop_card("a")]])
  layout.retry["shops"] = RetryPolicy { after: 345ms, max_calls: 1 }
  assembly = assemble_without_replies(layout)
  expect explanations(assembly)[0]
    == "s0 rated chosen: first choice; no stars: shops/a didn't arrive in time"
  expect closing_trace(assembly, :shown)[3..].map(line => json.encode(line)) == [
    `{"type":"call","service":"shops","keys":["a"],"sent_ms":350,"outcome":"abandoned","retry_of":1}`,
    `{"type":"done","slots":2,"empty_slots":1,"calls":2,"keys":2,"retries":1}`,
  ]
}
