import ./samples { found, layout_of, plain_card, shop, shop_answers, shop_card }
import ./screen { Screen }

fn needed_keys(
  slots: List<List<Text>>,
  answers: Answers = Map(),
  now: Duration = 0ms,
) -> List<Text> {
  var screen = Screen(layout_of(slots))
  screen.send_settled(answers, now)
  needed(screen, fallbacks.plan(screen, answers, now), answers, now).map(query => query.key)
}

// A card that looks up a, b and c, and then a pair whose key is made from a and b.
fn card_with(members: Str) -> Text {
  `
    {"name": "card", MEMBERS,
     "lookups": [{"name": "a", "service": "shops", "key": "a"},
                 {"name": "b", "service": "shops", "key": "b"},
                 {"name": "c", "service": "shops", "key": "c"},
                 {"name": "pair", "service": "shops", "key": "{b.id}:{a.id}"}]}
    `.replace("MEMBERS", members)
}

test "a card needs what its fields refer to, in the order of its lookups, and nothing unused" {
  expect needed_keys([[card_with(`"required": {"t": "{c.name} {a.name}"}`)]]) == ["a", "c"]
  expect needed_keys([[card_with(`"merchant": "{c.id}", "required": {"t": "{b.name}"}`)]])
    == ["b", "c"]
}

test "a card needs every key that a later lookup is waiting on" {
  slots: List<List<Text>> = [[card_with(`"required": {"t": "{pair.name}"}`)]]
  expect needed_keys(slots) == ["a", "b"]
  expect needed_keys(slots, shop_answers([("b", "2")])) == ["a"]
  expect needed_keys(slots, shop_answers([("a", "1"), ("b", "2")])) == ["2:1"]
}

test "optional keys come after every slot's required ones, and only before their cutoff" {
  top = card_with(`"required": {"t": "{c.name}"}, "optional": {"x": "{a.name}", "y": "{b.name}"}`)
  slots: List<List<Text>> = [[top], [shop_card("d")], [shop_card("b")]]
  expect needed_keys(slots, now: 300ms - 1us) == ["c", "d", "b", "a"]
  expect needed_keys(slots, now: 300ms) == ["c", "d", "b"]
}

test "an optional field that can't be completed needs nothing" {
  source = each("\{a.name} \{b.name}", "\{pair.name}")
  card = card_with(`"required": {"t": "{c.name}"}, "optional": {"x": "` + source + `"}`)
  expect needed_keys([[card]]) == ["c", "a", "b"]
  expect needed_keys([[card]], Map.of_pairs([(shop("b"), :no_record)])) == ["c"]
}

test "a card needs nothing before its turn, or below a card that's safe" {
  slots: List<List<Text>> = [[shop_card("a"), shop_card("b"), shop_card("c")]]
  expect needed_keys(slots, now: 100ms) == ["a", "b"]
  expect needed_keys(slots, shop_answers([("b", "m1")]), 200ms) == ["a"]
}

test "a card that has failed or been ruled out needs nothing" {
  card = card_with(`"merchant": "{b.id}", "required": {"t": "{c.name}"}`)
  var answers = shop_answers([("top", "m1")])
  answers[shop("b")] = each(found([("id", "m1")]), :no_record)
  expect needed_keys([[shop_card("top")], [shop_card("d")], [card, plain_card]], answers) == ["d"]
}

test "a card needs nothing while a slot above is sure to use up its merchant, but others may" {
  card = card_with(`"merchant": "m1", "required": {"t": "{c.name} {a.name}"}`)
  slots: List<List<Text>> = [[shop_card("top")], [shop_card("d")], [card], [shop_card("c")]]
  expect needed_keys(slots, shop_answers([("d", "m1")])) == ["top", "c"]
  expect needed_keys(slots, shop_answers([("d", "m2")])) == ["top", "a", "c"]
}

test "only a slot's best remaining card is sure of its merchant, and only for the slots below" {
  card = card_with(`"merchant": "m1", "required": {"t": "{c.name}"}`)
  var answers = shop_answers([("d", "m1")])
  expect needed_keys([[shop_card("top")], [shop_card("d"), card]], answers, 200ms) == ["top", "c"]

  slots: List<List<Text>> = [[shop_card("top")], [shop_card("e"), shop_card("d")], [card]]
  expect needed_keys(slots, answers, 200ms) == ["top", "e", "c"]
  answers[shop("e")] = :no_record
  expect needed_keys(slots, answers, 200ms) == ["top"]
}
