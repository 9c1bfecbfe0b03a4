// When a key is asked for again, and what comes of it.
import server/scenarios
import ./rehearsal { card, expect_rehearsal, layout_with, plain, prints, service, slot }

test "a hanging key doesn't cost the cards that share its call" with scenarios {
  layout = layout_with(
    `"deadline_ms": 1000, "retry": {"shops": {"after_ms": 200, "max_calls": 10}}`,
    [
      slot("top", [card("pho", "s=shops/a"), plain("Browse")]),
      slot("mid", [card("deli", "s=shops/b"), plain("Browse")]),
      slot("low", [card("market", "s=shops/c")]),
    ],
  )
  services = [service("shops", 50, `"slow_keys": {"b": 5000}`)]
  expect_rehearsal(layout, services, prints(`
    {"type":"slot","slot":"top","card":"pho","fields":{"title":"Pho"}}
    {"type":"slot","slot":"mid","card":"plain","fields":{"title":"Browse"}}
    {"type":"slot","slot":"low","card":"market","fields":{"title":"Market"}}
    {"type":"card","slot":"top","card":"pho","verdict":"chosen","why":"first choice"}
    {"type":"card","slot":"top","card":"plain","verdict":"outranked","why":"pho ranks higher, and was shown"}
    {"type":"card","slot":"mid","card":"deli","verdict":"out_of_time","why":"no title: shops/b didn't arrive in time"}
    {"type":"card","slot":"mid","card":"plain","verdict":"chosen","why":"every higher card was dropped"}
    {"type":"card","slot":"low","card":"market","verdict":"chosen","why":"first choice"}
    {"type":"call","service":"shops","keys":["a","b","c"],"outcome":"abandoned"}
    {"type":"call","service":"shops","keys":["a"],"outcome":"answered","retry_of":1}
    {"type":"call","service":"shops","keys":["b"],"outcome":"abandoned","retry_of":1}
    {"type":"call","service":"shops","keys":["c"],"outcome":"answered","retry_of":1}
    {"type":"done","slots":3,"empty_slots":0,"calls":4,"keys":6,"retries":3}
    `))
}

test "a failed call's keys are retried, and a missing record is an answer" with scenarios {
  layout = layout_with(
    `"deadline_ms": 1000, "retry": {"shops": {"after_ms": 200, "max_calls": 10}}`,
    [
      slot("top", [card("pho", "s=shops/a"), plain("Browse")]),
      slot("mid", [card("deli", "s=shops/b"), plain("Browse")]),
      slot("low", [card("gone", "s=shops/x"), plain("Browse")]),
    ],
  )
  services = [service("shops", 50, `"tries": {"a": [{"fails": true}], "b": [{}, {"fails": true}]}`)]
  expect_rehearsal(layout, services, prints(`
    {"type":"slot","slot":"top","card":"pho","fields":{"title":"Pho"}}
    {"type":"slot","slot":"mid","card":"plain","fields":{"title":"Browse"}}
    {"type":"slot","slot":"low","card":"plain","fields":{"title":"Browse"}}
    {"type":"card","slot":"top","card":"pho","verdict":"chosen","why":"first choice"}
    {"type":"card","slot":"top","card":"plain","verdict":"outranked","why":"pho ranks higher, and was shown"}
    {"type":"card","slot":"mid","card":"deli","verdict":"failed","why":"no title: the call for shops/b failed"}
    {"type":"card","slot":"mid","card":"plain","verdict":"chosen","why":"every higher card was dropped"}
    {"type":"card","slot":"low","card":"gone","verdict":"failed","why":"no title: shops/x doesn't exist"}
    {"type":"card","slot":"low","card":"plain","verdict":"chosen","why":"every higher card was dropped"}
    {"type":"call","service":"shops","keys":["a","b","x"],"outcome":"failed"}
    {"type":"call","service":"shops","keys":["a"],"outcome":"answered","retry_of":1}
    {"type":"call","service":"shops","keys":["b"],"outcome":"failed","retry_of":1}
    {"type":"call","service":"shops","keys":["x"],"outcome":"answered","retry_of":1}
    {"type":"done","slots":3,"empty_slots":0,"calls":4,"keys":6,"retries":3}
    `))
}

test "a card waits for its first call after the retry has failed" with scenarios {
  layout = layout_with(
    `"deadline_ms": 1000, "retry": {"shops": {"after_ms": 200, "max_calls": 10}}`,
    [slot("top", [card("pho", "s=shops/a"), plain("Browse")])],
  )
  services = [service("shops", 50, `"tries": {"a": [{"slow_ms": 600}, {"fails": true}]}`)]
  expect_rehearsal(layout, services, prints(`
    {"type":"slot","slot":"top","card":"pho","fields":{"title":"Pho"}}
    {"type":"card","slot":"top","card":"pho","verdict":"chosen","why":"first choice"}
    {"type":"card","slot":"top","card":"plain","verdict":"outranked","why":"pho ranks higher, and was shown"}
    {"type":"call","service":"shops","keys":["a"],"outcome":"answered"}
    {"type":"call","service":"shops","keys":["a"],"outcome":"failed","retry_of":1}
    {"type":"done","slots":1,"empty_slots":0,"calls":2,"keys":2,"retries":1}
    `))
}

test "a key that qualifies is retried when its card gets its turn" with scenarios {
  layout = layout_with(
    `"deadline_ms": 1000, "retry": {"shops": {"after_ms": 200, "max_calls": 10}}`,
    [
      slot("top", [
        card("pho", "s=shops/a unused=shops/b"),
        card("deli", "s=shops/b", start_by_ms: 500),
      ]),
      slot("low", [card("market", "s=shops/c")]),
    ],
  )
  services = [service("shops", 50, `"slow_keys": {"a": 5000}`)]
  expect_rehearsal(layout, services, prints(`
    {"type":"slot","slot":"top","card":"deli","fields":{"title":"Deli"}}
    {"type":"slot","slot":"low","card":"market","fields":{"title":"Market"}}
    {"type":"card","slot":"top","card":"pho","verdict":"out_of_time","why":"no title: shops/a didn't arrive in time"}
    {"type":"card","slot":"top","card":"deli","verdict":"chosen","why":"every higher card was dropped"}
    {"type":"card","slot":"low","card":"market","verdict":"chosen","why":"first choice"}
    {"type":"call","service":"shops","keys":["a","b","c"],"outcome":"abandoned"}
    {"type":"call","service":"shops","keys":["a"],"outcome":"abandoned","retry_of":1}
    {"type":"call","service":"shops","keys":["c"],"outcome":"answered","retry_of":1}
    {"type":"call","service":"shops","keys":["b"],"outcome":"answered","retry_of":1}
    {"type":"done","slots":2,"empty_slots":0,"calls":4,"keys":6,"retries":3}
    `))
}

test "a service that the layout doesn't name gets no retry" with scenarios {
  layout = layout_with(
    `"deadline_ms": 1000, "retry": {"shops": {"after_ms": 200, "max_calls": 10}}`,
    [slot("top", [card("again", "s=orders/ann"), card("pho", "s=shops/a")])],
  )
  services = [
    service(
      "orders",
      20,
      `"tries": {"ann": [{"fails": true}]}`,
      records: `{"ann": {"name": "Deli again"}}`,
    ),
    service("shops", 50),
  ]
  expect_rehearsal(layout, services, prints(`
    {"type":"slot","slot":"top","card":"pho","fields":{"title":"Pho"}}
    {"type":"card","slot":"top","card":"again","verdict":"failed","why":"no title: the call for orders/ann failed"}
    {"type":"card","slot":"top","card":"pho","verdict":"chosen","why":"every higher card was dropped"}
    {"type":"call","service":"orders","keys":["ann"],"outcome":"failed"}
    {"type":"call","service":"shops","keys":["a"],"outcome":"answered"}
    {"type":"done","slots":1,"empty_slots":0,"calls":2,"keys":2}
    `))
}

test "a failed key that no card needs isn't retried, and stays waiting" with scenarios {
  layout = layout_with(
    `"deadline_ms": 2000, "optional_by_ms": 200, "retry": {"shops": {"after_ms": 1500, "max_calls": 5}}`,
    [
      slot("top", [card("again", "s=orders/ann")]),
      slot("low", [
        card(
          "rated",
          "r=shops/r",
          required: `{"title": "Top rated"}`,
          optional: `{"stars": "{r.stars}"}`,
        ),
      ]),
    ],
  )
  services = [
    service("orders", 1000, records: `{"ann": {"name": "Order again", "shop": "pho"}}`),
    service("shops", 600, `"tries": {"r": [{"fails": true}]}`),
  ]
  expect_rehearsal(layout, services, prints(`
    {"type":"slot","slot":"top","card":"again","fields":{"title":"Order again"}}
    {"type":"slot","slot":"low","card":"rated","fields":{"title":"Top rated"}}
    {"type":"card","slot":"top","card":"again","verdict":"chosen","why":"first choice"}
    {"type":"card","slot":"low","card":"rated","verdict":"chosen","why":"first choice; no stars: shops/r didn't arrive in time"}
    {"type":"call","service":"orders","keys":["ann"],"outcome":"answered"}
    {"type":"call","service":"shops","keys":["r"],"outcome":"failed"}
    {"type":"done","slots":2,"empty_slots":0,"calls":2,"keys":2}
    `))
}
