import ./samples { found, layout_of, plain_card, shop, shop_answers, shop_card }

// The name of the card in each sent slot, or "-" for an empty one.
fn Screen.names(self) -> List<Text> {
  var names = List<Text>()
  for position, choice in @sent {
    slot = @layout.slots[position]
    names.push(if choice.shown is none { "-" } else { slot.cards[choice.dropped.size].name })
  }

  names
}

test "a lower card waits for a higher one until the deadline" {
  var screen = Screen(layout_of([[shop_card("a"), plain_card]]))
  screen.send_settled(Map(), 400ms - 1us)
  expect screen.sent.is_empty()

  screen.send_settled(Map(), 400ms)
  expect screen.names() == ["plain"] and screen.sent[0].dropped is [:out_of_time(_)]
}

test "a lower card wins as soon as the higher one fails" {
  var screen = Screen(layout_of([[shop_card("a"), plain_card]]))
  screen.send_settled(Map.of_pairs([(shop("a"), :call_failed)]), 10ms)
  expect screen.names() == ["plain"] and screen.sent[0].dropped is [:failed(_)]
}

test "a finished slot waits for those above it" {
  var screen = Screen(layout_of([[plain_card], [shop_card("a")], [plain_card]]))
  screen.send_settled(Map(), 0ms)
  expect screen.names() == ["plain"]

  screen.send_settled(shop_answers([("a", "m1")]), 50ms)
  expect screen.names() == ["plain", "a", "plain"] and screen.is_finished()
}

test "the higher slot keeps a merchant, even if the lower one found it first" {
  var screen = Screen(layout_of([[shop_card("a")], [shop_card("b"), shop_card("c")]]))
  screen.send_settled(shop_answers([("b", "m1"), ("c", "m2")]), 10ms)
  screen.send_settled(shop_answers([("b", "m1"), ("c", "m2"), ("a", "m1")]), 20ms)
  expect screen.names() == ["a", "c"]
  expect screen.sent[1].dropped == [:ruled_out(Clash { merchant: "m1", slot: 0 })]
}

test "a repeated merchant is ruled out before the rest of its card arrives" {
  var screen = Screen(layout_of([[shop_card("a")], [samples.reorder_card, plain_card]]))
  var answers = shop_answers([("a", "m1")])
  answers[samples.order] = found([("shop", "m1"), ("dish", "Soup")])
  screen.send_settled(answers, 10ms)
  expect screen.names() == ["a", "plain"]
}

test "an answer that comes after its slot was sent changes nothing" {
  var screen = Screen(layout_of([[shop_card("a"), plain_card]]))
  screen.send_settled(Map(), 400ms)
  screen.send_settled(shop_answers([("a", "m1")]), 401ms)
  expect screen.names() == ["plain"]
}

test "a card waits only so long for an optional field, and then still wins" {
  var screen = Screen(layout_of([[samples.reorder_card, plain_card]]))
  var answers = shop_answers([("m1", "m1")])
  answers[samples.order] = found([("shop", "m1"), ("dish", "Soup")])
  screen.send_settled(answers, 299ms)
  expect screen.sent.is_empty()

  screen.send_settled(answers, 300ms)
  expect screen.names() == ["reorder"]
}

test "a card that has lost one optional field still waits for another" {
  card = `
    {"name": "pair", "required": {}, "optional": {"a": "{a.name}", "b": "{b.name}"},
     "lookups": [{"name": "a", "service": "shops", "key": "a"},
                 {"name": "b", "service": "shops", "key": "b"}]}
    `
  (lost, late) = each(("a", "b"), ("b", "a"))
  var screen = Screen(layout_of([[card]]))
  screen.send_settled(Map.of_pairs([(shop(lost), :no_record)]), 10ms)
  expect screen.sent.is_empty()

  var answers = shop_answers([(late, "m1")])
  answers[shop(lost)] = :no_record
  screen.send_settled(answers, 20ms)
  expect screen.sent[0].shown is some(content) and content.fields.keys() == [late]
}

test "a slot with no card to show is sent empty" {
  var screen = Screen(layout_of([[], [shop_card("a")]]))
  screen.send_settled(Map(), 400ms)
  expect screen.names() == ["-", "-"]
}

test "a slot waits until its own deadline, and leaves the others their time" {
  slots: List<List<Text>> = [[shop_card("a"), plain_card], [shop_card("a")], [shop_card("a")]]
  var screen = Screen(layout_of(slots, deadlines_ms: [200, 250]))
  screen.send_settled(Map(), 200ms - 1us)
  expect screen.sent.is_empty()

  screen.send_settled(Map(), 200ms)
  expect screen.names() == ["plain"] and screen.sent[0].dropped is [:out_of_time(_)]

  screen.send_settled(Map(), 250ms)
  expect screen.names() == ["plain", "-"]
}

test "an optional field is waited for until its cutoff or the slot's deadline, if that's first" {
  (deadline_ms, cutoff) = each((200, 200ms), (300, 300ms), (350, 300ms))
  var screen = Screen(layout_of([[samples.reorder_card, plain_card]], deadlines_ms: [deadline_ms]))
  var answers = shop_answers([("m1", "m1")])
  answers[samples.order] = found([("shop", "m1"), ("dish", "Soup")])
  screen.send_settled(answers, cutoff - 1us)
  expect screen.sent.is_empty()

  screen.send_settled(answers, cutoff)
  expect screen.names() == ["reorder"]
}

test "a slot whose deadline has passed goes right after those above it, with what has come" {
  slots: List<List<Text>> = [
    [shop_card("a")],
    [shop_card("b"), plain_card],
    [shop_card("c"), plain_card],
  ]
  var screen = Screen(layout_of(slots, deadlines_ms: [400, 100, 100]))
  screen.send_settled(Map(), 100ms)
  screen.send_settled(shop_answers([("b", "m2")]), 150ms)
  expect screen.sent.is_empty()

  screen.send_settled(shop_answers([("b", "m2"), ("a", "m1")]), 200ms)
  expect screen.names() == ["a", "b", "plain"]
}
