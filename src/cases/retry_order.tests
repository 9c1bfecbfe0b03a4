// Which keys are worth a retry, and which of them go first.
import server/scenarios
import ./rehearsal { card, expect_rehearsal, layout_with, plain, prints, service, slot }

test "a small budget goes to required keys, from the top down" with scenarios {
  layout = layout_with(
    `"deadline_ms": 1000, "retry": {"shops": {"after_ms": 200, "max_calls": 2}}`,
    [
      slot("top", [
        card("pho", "s=shops/a rating=shops/r", optional: `{"stars": "{rating.stars}"}`),
      ]),
      slot("mid", [card("deli", "s=shops/b")]),
      slot("low", [card("market", "s=shops/c"), plain("Browse")]),
    ],
  )
  services = [service("shops", 50, `"slow_keys": {"r": 5000}`)]
  expect_rehearsal(layout, services, prints(`
    {"type":"slot","slot":"top","card":"pho","fields":{"title":"Pho"}}
    {"type":"slot","slot":"mid","card":"deli","fields":{"title":"Deli"}}
    {"type":"slot","slot":"low","card":"plain","fields":{"title":"Browse"}}
    {"type":"card","slot":"top","card":"pho","verdict":"chosen","why":"first choice; no stars: shops/r didn't arrive in time"}
    {"type":"card","slot":"mid","card":"deli","verdict":"chosen","why":"first choice"}
    {"type":"card","slot":"low","card":"market","verdict":"out_of_time","why":"no title: shops/c didn't arrive in time"}
    {"type":"card","slot":"low","card":"plain","verdict":"chosen","why":"every higher card was dropped"}
    {"type":"call","service":"shops","keys":["a","r","b","c"],"outcome":"abandoned"}
    {"type":"call","service":"shops","keys":["a"],"outcome":"answered","retry_of":1}
    {"type":"call","service":"shops","keys":["b"],"outcome":"answered","retry_of":1}
    {"type":"done","slots":3,"empty_slots":0,"calls":3,"keys":6,"retries":2}
    `))
}

test "neither a ruled-out card nor an unused lookup gets a retry" with scenarios {
  layout = layout_with(
    `"deadline_ms": 1000, "retry": {"shops": {"after_ms": 200, "max_calls": 10}}`,
    [
      slot("top", [card("again", "s=orders/ann", merchant: "deli")]),
      slot("low", [
        card("deli", "s=shops/b", merchant: "deli"),
        card("market", "s=shops/c unused=shops/r", start_by_ms: 0),
      ]),
    ],
  )
  services = [
    service("orders", 20, records: `{"ann": {"name": "Deli again"}}`),
    service("shops", 50, `"slow_keys": {"b": 5000}`),
  ]
  expect_rehearsal(layout, services, prints(`
    {"type":"slot","slot":"top","card":"again","merchant":"deli","fields":{"title":"Deli again"}}
    {"type":"slot","slot":"low","card":"market","fields":{"title":"Market"}}
    {"type":"card","slot":"top","card":"again","verdict":"chosen","why":"first choice"}
    {"type":"card","slot":"low","card":"deli","verdict":"ruled_out","why":"merchant deli is already in top"}
    {"type":"card","slot":"low","card":"market","verdict":"chosen","why":"every higher card was dropped"}
    {"type":"call","service":"orders","keys":["ann"],"outcome":"answered"}
    {"type":"call","service":"shops","keys":["b","c","r"],"outcome":"abandoned"}
    {"type":"call","service":"shops","keys":["c"],"outcome":"answered","retry_of":2}
    {"type":"done","slots":2,"empty_slots":0,"calls":3,"keys":5,"retries":1}
    `))
}

test "a card whose merchant a slot above is sure to use up gets no retry" with scenarios {
  layout = layout_with(
    `"deadline_ms": 1500, "retry": {"shops": {"after_ms": 300, "max_calls": 1}}`,
    [
      slot("top", [card("again", "s=orders/ann")]),
      slot("two", [card("promo", required: `{"title": "Deli week"}`, merchant: "deli")]),
      slot("three", [card("deli", "s=shops/b", merchant: "deli")]),
      slot("four", [card("market", "s=shops/c")]),
    ],
  )
  services = [service("orders", 700), service("shops", 50, `"tries": {"b": [{"fails": true}]}`)]
  expect_rehearsal(layout, services, prints(`
    {"type":"slot","slot":"top","card":"again","fields":{"title":"Order again"}}
    {"type":"slot","slot":"two","card":"promo","merchant":"deli","fields":{"title":"Deli week"}}
    {"type":"slot","slot":"three","fields":{}}
    {"type":"slot","slot":"four","card":"market","fields":{"title":"Market"}}
    {"type":"card","slot":"top","card":"again","verdict":"chosen","why":"first choice"}
    {"type":"card","slot":"two","card":"promo","verdict":"chosen","why":"first choice"}
    {"type":"card","slot":"three","card":"deli","verdict":"failed","why":"no title: the call for shops/b failed"}
    {"type":"card","slot":"four","card":"market","verdict":"chosen","why":"first choice"}
    {"type":"call","service":"orders","keys":["ann"],"outcome":"answered"}
    {"type":"call","service":"shops","keys":["b","c"],"outcome":"failed"}
    {"type":"call","service":"shops","keys":["c"],"outcome":"answered","retry_of":2}
    {"type":"done","slots":4,"empty_slots":1,"calls":3,"keys":4,"retries":1}
    `))
}

test "a fallback isn't sure to use up its merchant while a better card is waiting" with scenarios {
  layout = layout_with(
    `"deadline_ms": 1500, "retry": {"shops": {"after_ms": 300, "max_calls": 1}}`,
    [
      slot("top", [
        card("again", "s=orders/ann"),
        card("promo", required: `{"title": "Deli week"}`, merchant: "deli"),
      ]),
      slot("mid", [card("deli", "s=shops/b", merchant: "deli")]),
      slot("low", [card("market", "s=shops/c")]),
    ],
  )
  services = [service("orders", 700), service("shops", 50, `"tries": {"b": [{"fails": true}]}`)]
  expect_rehearsal(layout, services, prints(`
    {"type":"slot","slot":"top","card":"again","fields":{"title":"Order again"}}
    {"type":"slot","slot":"mid","card":"deli","merchant":"deli","fields":{"title":"Deli"}}
    {"type":"slot","slot":"low","fields":{}}
    {"type":"card","slot":"top","card":"again","verdict":"chosen","why":"first choice"}
    {"type":"card","slot":"top","card":"promo","verdict":"outranked","why":"again ranks higher, and was shown"}
    {"type":"card","slot":"mid","card":"deli","verdict":"chosen","why":"first choice"}
    {"type":"card","slot":"low","card":"market","verdict":"failed","why":"no title: the call for shops/c failed"}
    {"type":"call","service":"orders","keys":["ann"],"outcome":"answered"}
    {"type":"call","service":"shops","keys":["b","c"],"outcome":"failed"}
    {"type":"call","service":"shops","keys":["b"],"outcome":"answered","retry_of":2}
    {"type":"done","slots":3,"empty_slots":1,"calls":3,"keys":4,"retries":1}
    `))
}

test "a card that's waiting only for an optional field is sure to use up its merchant"
    with scenarios {
  layout = layout_with(
    `"deadline_ms": 1500, "retry": {"shops": {"after_ms": 300, "max_calls": 10}}`,
    [
      slot("top", [
        card(
          "promo",
          "s=orders/ann",
          required: `{"title": "Deli week"}`,
          optional: `{"note": "{s.name}"}`,
          merchant: "deli",
        ),
      ]),
      slot("mid", [card("deli", "s=shops/b", merchant: "deli")]),
      slot("low", [card("market", "s=shops/c")]),
      slot("spare", []),
    ],
  )
  services = [service("orders", 700), service("shops", 50, `"slow_keys": {"b": 5000}`)]
  expect_rehearsal(layout, services, prints(`
    {"type":"slot","slot":"top","card":"promo","merchant":"deli","fields":{"title":"Deli week","note":"Order again"}}
    {"type":"slot","slot":"mid","fields":{}}
    {"type":"slot","slot":"low","card":"market","fields":{"title":"Market"}}
    {"type":"slot","slot":"spare","fields":{}}
    {"type":"card","slot":"top","card":"promo","verdict":"chosen","why":"first choice"}
    {"type":"card","slot":"mid","card":"deli","verdict":"ruled_out","why":"merchant deli is already in top"}
    {"type":"card","slot":"low","card":"market","verdict":"chosen","why":"first choice"}
    {"type":"call","service":"orders","keys":["ann"],"outcome":"answered"}
    {"type":"call","service":"shops","keys":["b","c"],"outcome":"abandoned"}
    {"type":"call","service":"shops","keys":["c"],"outcome":"answered","retry_of":2}
    {"type":"done","slots":4,"empty_slots":2,"calls":3,"keys":4,"retries":1}
    `))
}

test "a required key is retried before a higher slot's optional one" with scenarios {
  layout = layout_with(
    `"deadline_ms": 2000, "retry": {"shops": {"after_ms": 600, "max_calls": 5}}`,
    [
      slot("top", [
        card(
          "rated",
          "r=shops/r",
          required: `{"title": "Top rated"}`,
          optional: `{"stars": "{r.stars}"}`,
        ),
      ]),
      slot("low", [card("pho", "s=shops/a"), plain("Browse")]),
    ],
  )
  services = [service("shops", 50, `"down": true`)]
  expect_rehearsal(layout, services, prints(`
    {"type":"slot","slot":"top","card":"rated","fields":{"title":"Top rated"}}
    {"type":"slot","slot":"low","card":"plain","fields":{"title":"Browse"}}
    {"type":"card","slot":"top","card":"rated","verdict":"chosen","why":"first choice; no stars: the call for shops/r failed"}
    {"type":"card","slot":"low","card":"pho","verdict":"failed","why":"no title: the call for shops/a failed"}
    {"type":"card","slot":"low","card":"plain","verdict":"chosen","why":"every higher card was dropped"}
    {"type":"call","service":"shops","keys":["r","a"],"outcome":"failed"}
    {"type":"call","service":"shops","keys":["a"],"outcome":"failed","retry_of":1}
    {"type":"call","service":"shops","keys":["r"],"outcome":"failed","retry_of":1}
    {"type":"done","slots":2,"empty_slots":0,"calls":3,"keys":4,"retries":2}
    `))
}

test "a budget may run out partway through a card" with scenarios {
  layout = layout_with(
    `"deadline_ms": 2000, "retry": {"shops": {"after_ms": 600, "max_calls": 1}}`,
    [
      slot("top", [
        card("pair", "x=shops/a y=shops/b", required: `{"title": "{x.name}", "note": "{y.name}"}`),
        plain("Browse"),
      ]),
      slot("low", [card("market", "s=shops/c")]),
    ],
  )
  services = [service("shops", 50, `"tries": {"a": [{"fails": true}, {"slow_ms": 1000}]}`)]
  expect_rehearsal(layout, services, prints(`
    {"type":"slot","slot":"top","card":"plain","fields":{"title":"Browse"}}
    {"type":"slot","slot":"low","fields":{}}
    {"type":"card","slot":"top","card":"pair","verdict":"failed","why":"no note: the call for shops/b failed"}
    {"type":"card","slot":"top","card":"plain","verdict":"chosen","why":"every higher card was dropped"}
    {"type":"card","slot":"low","card":"market","verdict":"failed","why":"no title: the call for shops/c failed"}
    {"type":"call","service":"shops","keys":["a","b","c"],"outcome":"failed"}
    {"type":"call","service":"shops","keys":["a"],"outcome":"abandoned","retry_of":1}
    {"type":"done","slots":2,"empty_slots":1,"calls":2,"keys":4,"retries":1}
    `))
}
