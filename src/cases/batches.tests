// Which keys share a call, and when it leaves.
import server/scenarios
import ./rehearsal { card, expect_rehearsal, layout_with, plain, prints, service, slot }

test "a key that's known late leaves its batch in time for its slot" with scenarios {
  layout = layout_with(`"deadline_ms": 3000, "batch_window_ms": 600`, [
    slot(
      "top",
      [card("again", `o=orders/ann s=shops/{o.shop}`), plain("Browse")],
      deadline_ms: 1600,
    ),
  ])
  services = [service("orders", 500), service("shops", 20)]
  expect_rehearsal(layout, services, prints(`
    {"type":"slot","slot":"top","card":"again","fields":{"title":"Pho"}}
    {"type":"card","slot":"top","card":"again","verdict":"chosen","why":"first choice"}
    {"type":"card","slot":"top","card":"plain","verdict":"outranked","why":"again ranks higher, and was shown"}
    {"type":"call","service":"orders","keys":["ann"],"outcome":"answered"}
    {"type":"call","service":"shops","keys":["a"],"outcome":"answered"}
    {"type":"done","slots":1,"empty_slots":0,"calls":2,"keys":2}
    `))
}

test "a fallback hurries a batch that already has its key" with scenarios {
  layout = layout_with(`"deadline_ms": 3000, "batch_window_ms": 1400`, [
    slot("top", [card("again", "s=orders/bob"), card("deli", "s=shops/b")], deadline_ms: 1200),
    slot("low", [card("deli", "s=shops/b")]),
    slot("last", [card("market", "s=shops/c")]),
  ])
  services = [service("orders", 200, `"max_batch": 1`), service("shops", 50)]
  expect_rehearsal(layout, services, prints(`
    {"type":"slot","slot":"top","card":"deli","fields":{"title":"Deli"}}
    {"type":"slot","slot":"low","card":"deli","fields":{"title":"Deli"}}
    {"type":"slot","slot":"last","card":"market","fields":{"title":"Market"}}
    {"type":"card","slot":"top","card":"again","verdict":"failed","why":"no title: orders/bob doesn't exist"}
    {"type":"card","slot":"top","card":"deli","verdict":"chosen","why":"every higher card was dropped"}
    {"type":"card","slot":"low","card":"deli","verdict":"chosen","why":"first choice"}
    {"type":"card","slot":"last","card":"market","verdict":"chosen","why":"first choice"}
    {"type":"call","service":"orders","keys":["bob"],"outcome":"answered"}
    {"type":"call","service":"shops","keys":["b","c"],"outcome":"answered"}
    {"type":"done","slots":3,"empty_slots":0,"calls":2,"keys":3}
    `))
}

test "a hurried batch takes the keys that join it until it goes, and no later ones" with scenarios {
  layout = layout_with(`"deadline_ms": 3000, "batch_window_ms": 900`, [
    slot("top", [card("pho", "s=shops/a")], deadline_ms: 1000),
    slot("mid", [card("near", `o=maps/home s=shops/{o.shop}`)]),
    slot("low", [card("deal", `o=deals/today s=shops/{o.shop}`)]),
  ])
  services = [
    service("shops", 50),
    service("maps", 300, `"max_batch": 1`, records: `{"home": {"shop": "b"}}`),
    service("deals", 700, `"max_batch": 1`, records: `{"today": {"shop": "c"}}`),
  ]
  expect_rehearsal(layout, services, prints(`
    {"type":"slot","slot":"top","card":"pho","fields":{"title":"Pho"}}
    {"type":"slot","slot":"mid","card":"near","fields":{"title":"Deli"}}
    {"type":"slot","slot":"low","card":"deal","fields":{"title":"Market"}}
    {"type":"card","slot":"top","card":"pho","verdict":"chosen","why":"first choice"}
    {"type":"card","slot":"mid","card":"near","verdict":"chosen","why":"first choice"}
    {"type":"card","slot":"low","card":"deal","verdict":"chosen","why":"first choice"}
    {"type":"call","service":"maps","keys":["home"],"outcome":"answered"}
    {"type":"call","service":"deals","keys":["today"],"outcome":"answered"}
    {"type":"call","service":"shops","keys":["a","b"],"outcome":"answered"}
    {"type":"call","service":"shops","keys":["c"],"outcome":"answered"}
    {"type":"done","slots":3,"empty_slots":0,"calls":4,"keys":5}
    `))
}

test "a slot whose deadline has come doesn't hurry a batch" with scenarios {
  layout = layout_with(`"deadline_ms": 3000, "batch_window_ms": 400`, [
    slot("top", [card("again", "s=orders/ann")]),
    slot("mid", [card("near", `o=maps/home s=shops/{o.shop}`), plain("Browse")], deadline_ms: 100),
    slot("low", [card("deal", `o=deals/today s=shops/{o.shop}`)]),
  ])
  services = [
    service("orders", 1200, `"max_batch": 1`),
    service("shops", 50),
    service("maps", 300, `"max_batch": 1`, records: `{"home": {"shop": "b"}}`),
    service("deals", 500, `"max_batch": 1`, records: `{"today": {"shop": "c"}}`),
  ]
  expect_rehearsal(layout, services, prints(`
    {"type":"slot","slot":"top","card":"again","fields":{"title":"Order again"}}
    {"type":"slot","slot":"mid","card":"near","fields":{"title":"Deli"}}
    {"type":"slot","slot":"low","card":"deal","fields":{"title":"Market"}}
    {"type":"card","slot":"top","card":"again","verdict":"chosen","why":"first choice"}
    {"type":"card","slot":"mid","card":"near","verdict":"chosen","why":"first choice"}
    {"type":"card","slot":"mid","card":"plain","verdict":"outranked","why":"near ranks higher, and was shown"}
    {"type":"card","slot":"low","card":"deal","verdict":"chosen","why":"first choice"}
    {"type":"call","service":"orders","keys":["ann"],"outcome":"answered"}
    {"type":"call","service":"maps","keys":["home"],"outcome":"answered"}
    {"type":"call","service":"deals","keys":["today"],"outcome":"answered"}
    {"type":"call","service":"shops","keys":["b","c"],"outcome":"answered"}
    {"type":"done","slots":3,"empty_slots":0,"calls":4,"keys":5}
    `))
}

test "a full batch leaves at once, and a key that two slots want takes one place" with scenarios {
  layout = layout_with(`"deadline_ms": 3000, "batch_window_ms": 800`, [
    slot("one", [card("pho", "s=shops/a")]),
    slot("two", [card("pho", "s=shops/a")]),
    slot("three", [card("deli", "s=shops/b")]),
    slot("four", [card("market", "s=shops/c")]),
  ])
  services = [service("shops", 50, `"max_batch": 2`)]
  expect_rehearsal(layout, services, prints(`
    {"type":"slot","slot":"one","card":"pho","fields":{"title":"Pho"}}
    {"type":"slot","slot":"two","card":"pho","fields":{"title":"Pho"}}
    {"type":"slot","slot":"three","card":"deli","fields":{"title":"Deli"}}
    {"type":"slot","slot":"four","card":"market","fields":{"title":"Market"}}
    {"type":"card","slot":"one","card":"pho","verdict":"chosen","why":"first choice"}
    {"type":"card","slot":"two","card":"pho","verdict":"chosen","why":"first choice"}
    {"type":"card","slot":"three","card":"deli","verdict":"chosen","why":"first choice"}
    {"type":"card","slot":"four","card":"market","verdict":"chosen","why":"first choice"}
    {"type":"call","service":"shops","keys":["a","b"],"outcome":"answered"}
    {"type":"call","service":"shops","keys":["c"],"outcome":"answered"}
    {"type":"done","slots":4,"empty_slots":0,"calls":2,"keys":3}
    `))
}

test "an optional key that's still in its batch at optional_by_ms wasn't asked for in time"
    with scenarios {
  layout = layout_with(`"deadline_ms": 3000, "optional_by_ms": 200, "batch_window_ms": 800`, [
    slot("top", [
      card(
        "rated",
        "r=shops/r",
        required: `{"title": "Top rated"}`,
        optional: `{"stars": "{r.stars}"}`,
      ),
    ]),
    slot("low", [card("deli", "s=shops/b")]),
  ])
  services = [service("shops", 50)]
  expect_rehearsal(layout, services, prints(`
    {"type":"slot","slot":"top","card":"rated","fields":{"title":"Top rated"}}
    {"type":"slot","slot":"low","card":"deli","fields":{"title":"Deli"}}
    {"type":"card","slot":"top","card":"rated","verdict":"chosen","why":"first choice; no stars: shops/r wasn't asked for in time"}
    {"type":"card","slot":"low","card":"deli","verdict":"chosen","why":"first choice"}
    {"type":"call","service":"shops","keys":["r","b"],"outcome":"answered"}
    {"type":"done","slots":2,"empty_slots":0,"calls":1,"keys":2}
    `))
}
