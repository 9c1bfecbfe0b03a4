// What a card shows, and when a fallback is fetched.
import server/scenarios
import ./rehearsal { card, expect_rehearsal, layout_with, plain, prints, service, slot }

test "templates join fields and double braces, and a blank or absent optional field is left out"
    with scenarios {
  layout = layout_with(`"deadline_ms": 2000`, [
    slot("ride", [
      card(
        "trip",
        `user=profiles/ann trip=rides/{user.home}:{user.work}`,
        required: `{"title": "{{Ride}} for {trip.price}", "at_ms": "{trip.minutes}"}`,
        optional: `{"note": "{user.note}", "tip": "{trip.tip}"}`,
      ),
    ]),
  ])
  services = [
    service("profiles", 50, records: `{"ann": {"home": "elm", "work": "pier", "note": " "}}`),
    service("rides", 50, records: `{"elm:pier": {"price": "$9", "minutes": "4"}}`),
  ]
  expect_rehearsal(layout, services, prints(`
    {"type":"slot","slot":"ride","card":"trip","fields":{"title":"{Ride} for $9","at_ms":"4"}}
    {"type":"card","slot":"ride","card":"trip","verdict":"chosen","why":"first choice; no note: profiles/ann has no note; no tip: rides/elm:pier has no tip"}
    {"type":"call","service":"profiles","keys":["ann"],"outcome":"answered"}
    {"type":"call","service":"rides","keys":["elm:pier"],"outcome":"answered"}
    {"type":"done","slots":1,"empty_slots":0,"calls":2,"keys":2}
    `))
}

test "a ready card has its fallback fetched only if a slot above may take its merchant"
    with scenarios {
  layout = layout_with(`"deadline_ms": 1500`, [
    slot("top", [card("again", "s=orders/ann", merchant: `{s.shop}`)]),
    slot("mid", [
      card("promo", required: `{"title": "Pho week"}`, merchant: "pho"),
      card("other", "s=shops/a", merchant: "Pho", start_by_ms: 200),
    ]),
    slot("low", [plain("Browse"), card("market", "s=shops/c", start_by_ms: 0)]),
  ])
  services = [
    service("orders", 1100, records: `{"ann": {"name": "Order again", "shop": "pho"}}`),
    service("shops", 600),
  ]
  expect_rehearsal(layout, services, prints(`
    {"type":"slot","slot":"top","card":"again","merchant":"pho","fields":{"title":"Order again"}}
    {"type":"slot","slot":"mid","card":"other","merchant":"Pho","fields":{"title":"Pho"}}
    {"type":"slot","slot":"low","card":"plain","fields":{"title":"Browse"}}
    {"type":"card","slot":"top","card":"again","verdict":"chosen","why":"first choice"}
    {"type":"card","slot":"mid","card":"promo","verdict":"ruled_out","why":"merchant pho is already in top"}
    {"type":"card","slot":"mid","card":"other","verdict":"chosen","why":"every higher card was dropped"}
    {"type":"card","slot":"low","card":"plain","verdict":"chosen","why":"first choice"}
    {"type":"card","slot":"low","card":"market","verdict":"outranked","why":"plain ranks higher, and was shown"}
    {"type":"call","service":"orders","keys":["ann"],"outcome":"answered"}
    {"type":"call","service":"shops","keys":["a"],"outcome":"answered"}
    {"type":"done","slots":3,"empty_slots":0,"calls":2,"keys":2}
    `))
}
