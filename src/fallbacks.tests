import ./samples { found, layout_of, plain_card, shop, shop_answers, shop_card }

fn plan_for(slots: List<List<Text>>, answers: Answers, now: Duration) -> Plan {
  var screen = Screen(layout_of(slots))
  screen.send_settled(answers, now)
  plan(screen, answers, now)
}

fn Plan.keys(self) -> List<Text> {
  @active.flat_map(contender => contender.unanswered.map(query => query.key))
}

fn three_shops() -> List<List<Text>> { [[shop_card("a"), shop_card("b"), shop_card("c")]] }

test "more fallbacks start as time shrinks" {
  expect plan_for(three_shops(), Map(), 99ms).keys() == ["a"]
  expect plan_for(three_shops(), Map(), 99ms).next_turn == 100ms
  expect plan_for(three_shops(), Map(), 100ms).keys() == ["a", "b"]
  expect plan_for(three_shops(), Map(), 200ms).keys() == ["a", "b", "c"]
  expect plan_for(three_shops(), Map(), 200ms).next_turn is none
}

test "a card that fails passes its turn to the next" {
  expect plan_for(three_shops(), Map.of_pairs([(shop("a"), :no_record)]), 10ms).keys() == ["b"]

  second_failed: Answers = Map.of_pairs([(shop("b"), :no_record)])
  expect plan_for(three_shops(), second_failed, 10ms).keys() == ["a"]
  expect plan_for(three_shops(), second_failed, 10ms).next_turn == 100ms
  expect plan_for(three_shops(), second_failed, 100ms).keys() == ["a", "c"]
}

test "nothing starts below a card that's ready, and whose merchant is safe" {
  expect plan_for(three_shops(), shop_answers([("b", "m1")]), 300ms).keys() == ["a"]
  expect plan_for([[shop_card("a")], [plain_card, shop_card("b")]], Map(), 300ms).keys() == ["a"]
}

test "a ready card still gets a fallback while a slot above may take its merchant" {
  slots: List<List<Text>> = [[samples.reorder_card], [shop_card("a"), shop_card("b")]]
  var answers = shop_answers([("a", "m2")])
  expect plan_for(slots, answers, 200ms).keys() == ["ann", "b"]

  answers[samples.order] = found([("shop", "m2"), ("dish", "Soup")])
  expect plan_for(slots, answers, 200ms).keys() == ["m2", "m2", "b"]

  answers[samples.order] = found([("shop", "m1"), ("dish", "Soup")])
  expect plan_for(slots, answers, 200ms).keys() == ["m1", "m1"]
}
