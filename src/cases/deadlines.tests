// What a slot's own deadline changes, and what it leaves to the layout's.
import server/scenarios
import ./rehearsal { card, expect_rehearsal, layout_with, plain, prints, service, slot }

test "a call outlives a slot's deadline, and a later slot uses its answer" with scenarios {
  layout = layout_with(`"deadline_ms": 1000`, [
    slot("top", [card("again", "s=orders/a"), plain("Where to?")], deadline_ms: 300),
    slot("low", [card("again", "s=orders/a"), plain("Where to?")]),
  ])
  services = [service("orders", 600)]
  expect_rehearsal(layout, services, prints(`
    {"type":"slot","slot":"top","card":"plain","fields":{"title":"Where to?"}}
    {"type":"slot","slot":"low","card":"again","fields":{"title":"Pho"}}
    {"type":"card","slot":"top","card":"again","verdict":"out_of_time","why":"no title: orders/a didn't arrive in time"}
    {"type":"card","slot":"top","card":"plain","verdict":"chosen","why":"every higher card was dropped"}
    {"type":"card","slot":"low","card":"again","verdict":"chosen","why":"first choice"}
    {"type":"card","slot":"low","card":"plain","verdict":"outranked","why":"again ranks higher, and was shown"}
    {"type":"call","service":"orders","keys":["a"],"outcome":"answered"}
    {"type":"done","slots":2,"empty_slots":0,"calls":1,"keys":1}
    `))
}

test "a fallback starts in time for its slot's deadline" with scenarios {
  layout = layout_with(`"deadline_ms": 2000`, [
    slot("top", [card("again", "s=orders/a"), card("popular", "s=shops/b")], deadline_ms: 600),
  ])
  services = [service("orders", 1000), service("shops", 100)]
  expect_rehearsal(layout, services, prints(`
    {"type":"slot","slot":"top","card":"popular","fields":{"title":"Deli"}}
    {"type":"card","slot":"top","card":"again","verdict":"out_of_time","why":"no title: orders/a didn't arrive in time"}
    {"type":"card","slot":"top","card":"popular","verdict":"chosen","why":"every higher card was dropped"}
    {"type":"call","service":"orders","keys":["a"],"outcome":"abandoned"}
    {"type":"call","service":"shops","keys":["b"],"outcome":"answered"}
    {"type":"done","slots":1,"empty_slots":0,"calls":2,"keys":2}
    `))
}

test "a slot's deadline ends its wait for optional fields, and no other slot's" with scenarios {
  layout = layout_with(`"deadline_ms": 1200`, [
    slot(
      "top",
      [card("pho", "s=shops/a r=ratings/a", optional: `{"stars": "{r.stars}"}`)],
      deadline_ms: 300,
    ),
    slot("low", [card("pho", "s=shops/a r=ratings/a", optional: `{"stars": "{r.stars}"}`)]),
  ])
  services = [service("shops", 50), service("ratings", 600, records: `{"a": {"stars": "4.5"}}`)]
  expect_rehearsal(layout, services, prints(`
    {"type":"slot","slot":"top","card":"pho","fields":{"title":"Pho"}}
    {"type":"slot","slot":"low","card":"pho","fields":{"title":"Pho","stars":"4.5"}}
    {"type":"card","slot":"top","card":"pho","verdict":"chosen","why":"first choice; no stars: ratings/a didn't arrive in time"}
    {"type":"card","slot":"low","card":"pho","verdict":"chosen","why":"first choice"}
    {"type":"call","service":"shops","keys":["a"],"outcome":"answered"}
    {"type":"call","service":"ratings","keys":["a"],"outcome":"answered"}
    {"type":"done","slots":2,"empty_slots":0,"calls":2,"keys":2}
    `))
}

test "a slot's deadline doesn't move optional_by_ms" with scenarios {
  layout = layout_with(`"deadline_ms": 2000, "optional_by_ms": 1400`, [
    slot(
      "top",
      [card("pho", "s=shops/a r=ratings/a", optional: `{"stars": "{r.stars}"}`)],
      deadline_ms: 1200,
    ),
    slot(
      "low",
      [card("deli", "s=shops/b e=times/b", optional: `{"minutes": "{e.minutes}"}`)],
      deadline_ms: 2000,
    ),
  ])
  services = [
    service("shops", 50),
    service("ratings", 1000, records: `{"a": {"stars": "4.5"}}`),
    service("times", 1700, records: `{"b": {"minutes": "20"}}`),
  ]
  expect_rehearsal(layout, services, prints(`
    {"type":"slot","slot":"top","card":"pho","fields":{"title":"Pho","stars":"4.5"}}
    {"type":"slot","slot":"low","card":"deli","fields":{"title":"Deli"}}
    {"type":"card","slot":"top","card":"pho","verdict":"chosen","why":"first choice"}
    {"type":"card","slot":"low","card":"deli","verdict":"chosen","why":"first choice; no minutes: times/b didn't arrive in time"}
    {"type":"call","service":"shops","keys":["a","b"],"outcome":"answered"}
    {"type":"call","service":"ratings","keys":["a"],"outcome":"answered"}
    {"type":"call","service":"times","keys":["b"],"outcome":"abandoned"}
    {"type":"done","slots":2,"empty_slots":0,"calls":3,"keys":4}
    `))
}

test "a slot may have no time, or run out of it and leave its merchant to a lower one"
    with scenarios {
  layout = layout_with(`"deadline_ms": 1500`, [
    slot("top", [card("popular", "s=shops/b"), plain("Where to?")], deadline_ms: 0),
    slot("mid", [card("again", "s=orders/a", merchant: "pho")], deadline_ms: 200),
    slot("low", [card("again", "s=orders/a", merchant: "pho")], deadline_ms: 900),
  ])
  services = [service("orders", 500), service("shops", 50)]
  expect_rehearsal(layout, services, prints(`
    {"type":"slot","slot":"top","card":"plain","fields":{"title":"Where to?"}}
    {"type":"slot","slot":"mid","fields":{}}
    {"type":"slot","slot":"low","card":"again","merchant":"pho","fields":{"title":"Pho"}}
    {"type":"card","slot":"top","card":"popular","verdict":"out_of_time","why":"no title: shops/b wasn't asked for in time"}
    {"type":"card","slot":"top","card":"plain","verdict":"chosen","why":"every higher card was dropped"}
    {"type":"card","slot":"mid","card":"again","verdict":"out_of_time","why":"no title: orders/a didn't arrive in time"}
    {"type":"card","slot":"low","card":"again","verdict":"chosen","why":"first choice"}
    {"type":"call","service":"orders","keys":["a"],"outcome":"answered"}
    {"type":"done","slots":3,"empty_slots":1,"calls":1,"keys":1}
    `))
}

test "a slot that was sent at its deadline leaves the retries to the others" with scenarios {
  layout = layout_with(
    `"deadline_ms": 1000, "retry": {"shops": {"after_ms": 400, "max_calls": 1}}`,
    [
      slot("top", [card("pho", "s=shops/a"), plain("Where to?")], deadline_ms: 200),
      slot("low", [card("deli", "s=shops/b")]),
    ],
  )
  services = [service("shops", 50, `"slow_keys": {"a": 5000}`)]
  expect_rehearsal(layout, services, prints(`
    {"type":"slot","slot":"top","card":"plain","fields":{"title":"Where to?"}}
    {"type":"slot","slot":"low","card":"deli","fields":{"title":"Deli"}}
    {"type":"card","slot":"top","card":"pho","verdict":"out_of_time","why":"no title: shops/a didn't arrive in time"}
    {"type":"card","slot":"top","card":"plain","verdict":"chosen","why":"every higher card was dropped"}
    {"type":"card","slot":"low","card":"deli","verdict":"chosen","why":"first choice"}
    {"type":"call","service":"shops","keys":["a","b"],"outcome":"abandoned"}
    {"type":"call","service":"shops","keys":["b"],"outcome":"answered","retry_of":1}
    {"type":"done","slots":2,"empty_slots":0,"calls":2,"keys":3,"retries":1}
    `))
}
