// These tests run the real main on a simulated machine.
import json
import sim
import server/scenarios { CommandResult, run_command, start_command, wait, write_file }
import ./report { Line }

const example_layout: [u8] = embed "../examples/layout.json"
const good_day: [u8] = embed "../examples/good-day.json"
const bad_day: [u8] = embed "../examples/bad-day.json"

// Runs the scene on a machine that has the tool and these files, and on which no task is ever late.
pub fn with_files(files: [(Str, [u8])], scene: fn()) {
  sim.set_max_delay(0ms)
  scenarios.run(main, autostart: false, files: files, scene)
}

fn with_examples(scene: fn()) {
  with_files(
    [
      ("layout", example_layout),
      ("good", good_day),
      ("bad", bad_day),
      ("none", `{}`.bytes),
      ("empty", `{"deadline_ms": 0, "slots": []}`.bytes),
    ],
    scene,
  )
}

// The slots and the verdicts in some output, in a few words each.
fn summary(output: Str) -> List<Text> {
  output.lines().filter_map(text => match json.decode<Line>(text) {
    :slot(line) => "{line.at_ms} ms: {line.fields.values().join(", ")}"
    :card(line) => "{line.card} {line.verdict.name}"
    :call(_) => none
    :done(line) => "{line.keys} keys in {line.calls} calls"
  })
}

test "on a good day, every first choice is shown and no fallback is fetched" with scenarios {
  with_examples(() => {
    expect summary(run_command("layout good").stdout) == [
      "65 ms: Ride to work, $11.20, 4 min away",
      "75 ms: Beef pho from Pho 9, 4.7",
      "75 ms: 20% off at Green Deli",
      "ride-to-work chosen",
      "where-to outranked",
      "order-again chosen",
      "popular outranked",
      "deal chosen",
      "groceries outranked",
      "7 keys in 6 calls",
    ]
  })
}

test "on a bad day, every slot still gets a card by the deadline" with scenarios {
  with_examples(() => {
    expect summary(run_command("layout bad").stdout) == [
      "65 ms: Where to?",
      "400 ms: Popular now: Green Deli",
      "400 ms: Groceries from Corner Market",
      "ride-to-work failed",
      "where-to chosen",
      "order-again out_of_time",
      "popular chosen",
      "deal ruled_out",
      "groceries chosen",
      "7 keys in 7 calls",
    ]
  })
}

test "the top slot can be read while the others are still waiting" with scenarios {
  with_examples(() => {
    process = start_command("layout bad")
    wait(100ms)
    expect summary(process.stdout()) == ["65 ms: Where to?"]
    expect process.wait_for_exit(310ms) == 0
  })
}

test "a pause over the deadline loses no answer that came in time" with scenarios {
  with_examples(() => {
    process = start_command("layout good")
    wait(50ms)  // Every call has been sent, and the last of them ends at 75 ms.
    simulate(only: [], () => {
      scenarios.main_host().pause(1s)
      expect process.wait_for_exit(2s) == 0
    })

    expect summary(process.stdout())[..3].map(slot => Text(slot.cut_text(": ").1 else ""))
      == ["Ride to work, $11.20, 4 min away", "Beef pho from Pho 9, 4.7", "20% off at Green Deli"]
  })
}

fn without_number(line: Str, name: Str) -> Text {
  (before, some(after)) = line.cut_text(",\"{name}\":") else return line
  before + after[after.skip(0, ascii_set("0123456789"))..]
}

test "--no-times leaves out the times, and changes nothing else" with scenarios {
  with_examples(() => {
    var expected = run_command("layout bad").stdout.lines().map(line => Text(line))
    for edit line in expected {
      for name in ["at_ms", "started_ms", "sent_ms", "ended_ms"] {
        line = without_number(line, name)
      }
    }

    expect run_command("--no-times layout bad")
      == CommandResult { stdout: expected.join("\n") + "\n" }
  })
}

test "a layout with no slots has only totals" with scenarios {
  with_examples(() => {
    totals = `{"type":"done","slots":0,"empty_slots":0,"calls":0,"keys":0}`
    expect run_command("empty none") == CommandResult { stdout: "{totals}\n" }
  })
}

pub fn refused(message: Str) -> CommandResult {
  CommandResult { exit_code: 2, stderr: "assemble: {message}\n" }
}

test "input that can't be used ends the tool with 2, before any slot is sent" with scenarios {
  with_examples(() => {
    expect run_command("x good") == refused(`"x": no such file or folder`)
    expect run_command("layout none") == refused(
      `can't use the layout: slot "ride": card "ride-to-work": there's no service named "profiles"`
    )
    expect run_command("layout empty")
      == refused(`can't use the services: deadline_ms: must be an object`)
    expect run_command("layout").exit_code == 2
  })
}

test "a reader that goes away ends the tool with 3" with scenarios {
  with_examples(() => {
    process = start_command("layout bad")
    process.close_output()
    expect process.wait_for_exit(100ms) == 3
  })
}

// Runs a layout without times, and expects this result. SHOPS stands for a usual service's members.
fn expect_rehearsal(layout_json: Str, services_json: Str, expected: CommandResult) {
  shops = `
    "latency_ms": 50,
    "records": {"a": {"name": "Pho"}, "b": {"name": "Deli"}, "c": {"name": "Market"},
                "r": {"stars": "4.5"}}
    `
  with_examples(() => {
    write_file("retrying", layout_json)
    write_file("troubled", services_json.replace("SHOPS", shops))
    expect run_command("--no-times retrying troubled") == expected
  })
}

fn prints(lines: Str) -> CommandResult { CommandResult { stdout: "{lines}\n" } }

test "a retry for an unknown service is refused" with scenarios {
  layout_json = `
    {"deadline_ms": 1000, "retry": {"maps": {"after_ms": 200, "max_calls": 10}}, "slots": [
      {"name": "top", "cards": [
        {"name": "pho", "required": {"title": "{s.name}"},
         "lookups": [{"name": "s", "service": "shops", "key": "a"}]}]}]}
    `
  services_json = `{"shops": {SHOPS}}`
  expected = refused(`can't use the layout: retry "maps": there's no service named "maps"`)
  expect_rehearsal(layout_json, services_json, expected)
}

test "a slot's deadline after the layout's is refused" with scenarios {
  layout_json = `
    {"deadline_ms": 400, "slots": [
      {"name": "errand", "deadline_ms": 401, "cards": [
        {"name": "plain", "required": {"title": "Where to?"}}]}]}
    `
  services_json = `
    {"shops": {"latency_ms": 50, "records": {"a": {"name": "Pho"}, "b": {"name": "Deli"}}}}
    `
  expected = refused(
    `can't use the layout: slot "errand": deadline_ms must be from 0 to the layout's deadline`
  )
  expect_rehearsal(layout_json, services_json, expected)
}

test "a start after its slot's deadline is refused" with scenarios {
  layout_json = `
    {"deadline_ms": 400, "slots": [
      {"name": "errand", "deadline_ms": 200, "cards": [
        {"name": "pho", "required": {"title": "{s.name}"},
         "lookups": [{"name": "s", "service": "shops", "key": "a"}]},
        {"name": "deli", "start_by_ms": 201, "required": {"title": "{s.name}"},
         "lookups": [{"name": "s", "service": "shops", "key": "b"}]}]}]}
    `
  services_json = `
    {"shops": {"latency_ms": 50, "records": {"a": {"name": "Pho"}, "b": {"name": "Deli"}}}}
    `
  expected = refused(
    `can't use the layout: slot "errand": card "deli": start_by_ms is after its slot's deadline`
  )
  expect_rehearsal(layout_json, services_json, expected)
}

test "a key that's known late leaves its batch in time for its slot" with scenarios {
  layout_json = `
    {"deadline_ms": 3000, "batch_window_ms": 600, "slots": [
      {"name": "top", "deadline_ms": 1600, "cards": [
        {"name": "again", "required": {"title": "{s.name}"},
         "lookups": [{"name": "o", "service": "orders", "key": "ann"},
                     {"name": "s", "service": "shops", "key": "{o.shop}"}]},
        {"name": "plain", "required": {"title": "Browse"}}]}]}
    `
  services_json = `
    {"orders": {"latency_ms": 500, "records": {"ann": {"name": "Order again", "shop": "a"}}},
     "shops": {"latency_ms": 20,
               "records": {"a": {"name": "Pho"}, "b": {"name": "Deli"}, "c": {"name": "Market"}}}}
    `
  expected = prints(`
    {"type":"slot","slot":"top","card":"again","fields":{"title":"Pho"}}
    {"type":"card","slot":"top","card":"again","verdict":"chosen","why":"first choice"}
    {"type":"card","slot":"top","card":"plain","verdict":"outranked","why":"again ranks higher, and was shown"}
    {"type":"call","service":"orders","keys":["ann"],"outcome":"answered"}
    {"type":"call","service":"shops","keys":["a"],"outcome":"answered"}
    {"type":"done","slots":1,"empty_slots":0,"calls":2,"keys":2}
    `)
  expect_rehearsal(layout_json, services_json, expected)
}

test "a fallback hurries a batch that already has its key" with scenarios {
  layout_json = `
    {"deadline_ms": 3000, "batch_window_ms": 1400, "slots": [
      {"name": "top", "deadline_ms": 1200, "cards": [
        {"name": "again", "required": {"title": "{s.name}"},
         "lookups": [{"name": "s", "service": "orders", "key": "bob"}]},
        {"name": "deli", "required": {"title": "{s.name}"},
         "lookups": [{"name": "s", "service": "shops", "key": "b"}]}]},
      {"name": "low", "cards": [
        {"name": "deli", "required": {"title": "{s.name}"},
         "lookups": [{"name": "s", "service": "shops", "key": "b"}]}]},
      {"name": "last", "cards": [
        {"name": "market", "required": {"title": "{s.name}"},
         "lookups": [{"name": "s", "service": "shops", "key": "c"}]}]}]}
    `
  services_json = `
    {"orders": {"latency_ms": 200, "max_batch": 1,
                "records": {"ann": {"name": "Order again", "shop": "a"}}},
     "shops": {"latency_ms": 50,
               "records": {"a": {"name": "Pho"}, "b": {"name": "Deli"}, "c": {"name": "Market"}}}}
    `
  expected = prints(`
    {"type":"slot","slot":"top","card":"deli","fields":{"title":"Deli"}}
    {"type":"slot","slot":"low","card":"deli","fields":{"title":"Deli"}}
    {"type":"slot","slot":"last","card":"market","fields":{"title":"Market"}}
    {"type":"card","slot":"top","card":"again","verdict":"failed","why":"no title: orders/bob doesn't exist"}
    {"type":"card","slot":"top","card":"deli","verdict":"chosen","why":"every higher card was dropped"}
    {"type":"card","slot":"low","card":"deli","verdict":"chosen","why":"first choice"}
    {"type":"card","slot":"last","card":"market","verdict":"chosen","why":"first choice"}
    {"type":"call","service":"orders","keys":["bob"],"outcome":"answered"}
    {"type":"call","service":"shops","keys":["b","c"],"outcome":"answered"}
    {"type":"done","slots":3,"empty_slots":0,"calls":2,"keys":3}
    `)
  expect_rehearsal(layout_json, services_json, expected)
}

test "a hurried batch takes the keys that join it until it goes, and no later ones" with scenarios {
  layout_json = `
    {"deadline_ms": 3000, "batch_window_ms": 900, "slots": [
      {"name": "top", "deadline_ms": 1000, "cards": [
        {"name": "pho", "required": {"title": "{s.name}"},
         "lookups": [{"name": "s", "service": "shops", "key": "a"}]}]},
      {"name": "mid", "cards": [
        {"name": "near", "required": {"title": "{s.name}"},
         "lookups": [{"name": "o", "service": "maps", "key": "home"},
                     {"name": "s", "service": "shops", "key": "{o.shop}"}]}]},
      {"name": "low", "cards": [
        {"name": "deal", "required": {"title": "{s.name}"},
         "lookups": [{"name": "o", "service": "deals", "key": "today"},
                     {"name": "s", "service": "shops", "key": "{o.shop}"}]}]}]}
    `
  services_json = `
    {"shops": {"latency_ms": 50,
               "records": {"a": {"name": "Pho"}, "b": {"name": "Deli"}, "c": {"name": "Market"}}},
     "maps": {"latency_ms": 300, "max_batch": 1, "records": {"home": {"shop": "b"}}},
     "deals": {"latency_ms": 700, "max_batch": 1, "records": {"today": {"shop": "c"}}}}
    `
  expected = prints(`
    {"type":"slot","slot":"top","card":"pho","fields":{"title":"Pho"}}
    {"type":"slot","slot":"mid","card":"near","fields":{"title":"Deli"}}
    {"type":"slot","slot":"low","card":"deal","fields":{"title":"Market"}}
    {"type":"card","slot":"top","card":"pho","verdict":"chosen","why":"first choice"}
    {"type":"card","slot":"mid","card":"near","verdict":"chosen","why":"first choice"}
    {"type":"card","slot":"low","card":"deal","verdict":"chosen","why":"first choice"}
    {"type":"call","service":"maps","keys":["home"],"outcome":"answered"}
    {"type":"call","service":"deals","keys":["today"],"outcome":"answered"}
    {"type":"call","service":"shops","keys":["a","b"],"outcome":"answered"}
    {"type":"call","service":"shops","keys":["c"],"outcome":"answered"}
    {"type":"done","slots":3,"empty_slots":0,"calls":4,"keys":5}
    `)
  expect_rehearsal(layout_json, services_json, expected)
}

test "a slot whose deadline has come doesn't hurry a batch" with scenarios {
  layout_json = `
    {"deadline_ms": 3000, "batch_window_ms": 400, "slots": [
      {"name": "top", "cards": [
        {"name": "again", "required": {"title": "{s.name}"},
         "lookups": [{"name": "s", "service": "orders", "key": "ann"}]}]},
      {"name": "mid", "deadline_ms": 100, "cards": [
        {"name": "near", "required": {"title": "{s.name}"},
         "lookups": [{"name": "o", "service": "maps", "key": "home"},
                     {"name": "s", "service": "shops", "key": "{o.shop}"}]},
        {"name": "plain", "required": {"title": "Browse"}}]},
      {"name": "low", "cards": [
        {"name": "deal", "required": {"title": "{s.name}"},
         "lookups": [{"name": "o", "service": "deals", "key": "today"},
                     {"name": "s", "service": "shops", "key": "{o.shop}"}]}]}]}
    `
  services_json = `
    {"orders": {"latency_ms": 1200, "max_batch": 1,
                "records": {"ann": {"name": "Order again", "shop": "a"}}},
     "shops": {"latency_ms": 50,
               "records": {"a": {"name": "Pho"}, "b": {"name": "Deli"}, "c": {"name": "Market"}}},
     "maps": {"latency_ms": 300, "max_batch": 1, "records": {"home": {"shop": "b"}}},
     "deals": {"latency_ms": 500, "max_batch": 1, "records": {"today": {"shop": "c"}}}}
    `
  expected = prints(`
    {"type":"slot","slot":"top","card":"again","fields":{"title":"Order again"}}
    {"type":"slot","slot":"mid","card":"near","fields":{"title":"Deli"}}
    {"type":"slot","slot":"low","card":"deal","fields":{"title":"Market"}}
    {"type":"card","slot":"top","card":"again","verdict":"chosen","why":"first choice"}
    {"type":"card","slot":"mid","card":"near","verdict":"chosen","why":"first choice"}
    {"type":"card","slot":"mid","card":"plain","verdict":"outranked","why":"near ranks higher, and was shown"}
    {"type":"card","slot":"low","card":"deal","verdict":"chosen","why":"first choice"}
    {"type":"call","service":"orders","keys":["ann"],"outcome":"answered"}
    {"type":"call","service":"maps","keys":["home"],"outcome":"answered"}
    {"type":"call","service":"deals","keys":["today"],"outcome":"answered"}
    {"type":"call","service":"shops","keys":["b","c"],"outcome":"answered"}
    {"type":"done","slots":3,"empty_slots":0,"calls":4,"keys":5}
    `)
  expect_rehearsal(layout_json, services_json, expected)
}
