import ./lookups { Answer }
import ./samples { found, order, rating, shop }

fn reorder_with(answers: List<(Query, Answer)>) -> Progress {
  assess(samples.layout_of([[samples.reorder_card]]).slots[0].cards[0], Map.of_pairs(answers))
}

fn ordered() -> (Query, Answer) { (order, found([("shop", "m1"), ("dish", "Soup")])) }

fn named(name: Str) -> (Query, Answer) { (shop("m1"), found([("name", name)])) }

test "one answer leads to further lookups" {
  expect reorder_with([]).unanswered == [order]
  expect reorder_with([]).state == :waiting(Lack { need: :merchant, gap: :awaiting(order) })

  progress = reorder_with([ordered()])
  expect progress.unanswered == [shop("m1"), rating] and progress.merchant == "m1"
  expect progress.state == :waiting(Lack { need: :field("title"), gap: :awaiting(shop("m1")) })
}

test "a card is ready once it has its required fields" {
  :ready(content) = reorder_with([ordered(), named("Pho 9")]).state else panic("it's ready")
  expect content.fields.entry_list().map(entry => entry.value) == ["Soup from Pho 9"]
  expect content.merchant == "m1" and content.may_gain_fields()
}

test "an optional field is shown if it arrives, and left out if it fails" {
  rated = reorder_with([ordered(), named("Pho 9"), (rating, found([("stars", "4")]))])
  expect rated.state is :ready(content) and content.fields.get("stars") == "4"

  unrated = reorder_with([ordered(), named("Pho 9"), (rating, :call_failed)])
  :ready(bare) = unrated.state else panic("it's ready")
  expect bare.left_out == [Lack { need: :field("stars"), gap: :call_failed(rating) }]
  expect not bare.may_gain_fields()
}

test "a failure anywhere in the chain fails the card, and is named" {
  expect reorder_with([(order, :call_failed)]).state
    == :failed(Lack { need: :merchant, gap: :call_failed(order) })
  expect reorder_with([ordered(), (shop("m1"), :no_record)]).state
    == :failed(Lack { need: :field("title"), gap: :no_record(shop("m1")) })
}

test "a blank field counts as missing" {
  expect reorder_with([ordered(), named(each("", " \t"))]).state
    == :failed(Lack { need: :field("title"), gap: :no_field(shop("m1"), "name") })
}

test "a card that can't be completed fails without waiting for its other lookups" {
  expect reorder_with([(order, found([("shop", "m1")]))]).state
    == :failed(Lack { need: :field("title"), gap: :no_field(order, "dish") })
}

test "a card that needs no data is ready at once" {
  card = samples.layout_of([[samples.plain_card]]).slots[0].cards[0]
  expect assess(card, Map()).state is :ready(Content { merchant: none, .. })
}
