// These tests run the real main on a simulated machine, to try the examples and the command line.
// The tests in cases/ try the rules in the same way, with a file for each topic.
import json
import sim
import server/scenarios { CommandResult, run_command, start_command, wait }
import ./timed_lines { Line }

const example_layout: [u8] = embed "../examples/layout.json"
const good_day: [u8] = embed "../examples/good-day.json"
const bad_day: [u8] = embed "../examples/bad-day.json"
const readme: [u8] = embed "../README.md"
const lunch: [u8] = embed "../examples/lunch.json"
const lunch_services: [u8] = embed "../examples/lunch-services.json"

// Runs the scene on a machine that has the tool and these files, and on which no task is ever late.
pub fn with_files(files: [(Str, [u8])], scene: fn()) {
  sim.set_max_delay(0ms)
  scenarios.run(main, autostart: false, files: files, scene)
}

fn with_examples(scene: fn()) {
  with_files(
    [
      ("layout", example_layout),
      ("good", good_day),
      ("bad", bad_day),
      ("none", `{}`.bytes),
      ("empty", `{"deadline_ms": 0, "slots": []}`.bytes),
    ],
    scene,
  )
}

// The slots and the verdicts in some output, in a few words each.
fn summary(output: Str) -> List<Text> {
  output.lines().filter_map(text => match json.decode<Line>(text) {
    :slot(line) => "{line.at_ms} ms: {line.fields.values().join(", ")}"
    :card(line) => "{line.card} {line.verdict.name}"
    :call(_) => none
    :done(line) => "{line.keys} keys in {line.calls} calls"
  })
}

// Whether README.md has just these lines as an indented block.
fn readme_shows(block: [u8]) -> Bool {
  indented = block.utf8_lossy().lines().map(line => "    {line}\n").join("")
  readme.contains("\n\n{indented}\n")
}

test "README.md's first run goes as it's shown" with scenarios {
  with_files([("layout", lunch), ("services", lunch_services)], () => {
    output = run_command("--no-times layout services").stdout
    expect readme_shows(lunch) and readme_shows(lunch_services) and readme_shows(output)
  })
}

test "on a good day, every first choice is shown and no fallback is fetched" with scenarios {
  with_examples(() => {
    expect summary(run_command("layout good").stdout) == [
      "65 ms: Ride to work, $11.20, 4 min away",
      "75 ms: Beef pho from Pho 9, 4.7",
      "75 ms: 20% off at Green Deli",
      "ride-to-work chosen",
      "where-to outranked",
      "order-again chosen",
      "popular outranked",
      "deal chosen",
      "groceries outranked",
      "7 keys in 6 calls",
    ]
  })
}

test "on a bad day, every slot still gets a card by the deadline" with scenarios {
  with_examples(() => {
    expect summary(run_command("layout bad").stdout) == [
      "65 ms: Where to?",
      "400 ms: Popular now: Green Deli",
      "400 ms: Groceries from Corner Market",
      "ride-to-work failed",
      "where-to chosen",
      "order-again out_of_time",
      "popular chosen",
      "deal ruled_out",
      "groceries chosen",
      "7 keys in 7 calls",
    ]
  })
}

test "the top slot can be read while the others are still waiting" with scenarios {
  with_examples(() => {
    process = start_command("layout bad")
    wait(100ms)
    expect summary(process.stdout()) == ["65 ms: Where to?"]
    expect process.wait_for_exit(310ms) == 0
  })
}

test "a pause over the deadline loses no answer that came in time" with scenarios {
  with_examples(() => {
    process = start_command("layout good")
    wait(50ms)  // Every call has been sent, and the last of them ends at 75 ms.
    simulate(only: [], () => {
      scenarios.main_host().pause(1s)
      expect process.wait_for_exit(2s) == 0
    })

    expect summary(process.stdout())[..3].map(slot => Text(slot.cut_text(": ").1 else ""))
      == ["Ride to work, $11.20, 4 min away", "Beef pho from Pho 9, 4.7", "20% off at Green Deli"]
  })
}

fn without_number(line: Str, name: Str) -> Text {
  (before, some(after)) = line.cut_text(",\"{name}\":") else return line
  before + after[after.skip(0, ascii_set("0123456789"))..]
}

test "--no-times leaves out the times, and changes nothing else" with scenarios {
  with_examples(() => {
    var expected = run_command("layout bad").stdout.lines().map(line => Text(line))
    for edit line in expected {
      for name in ["at_ms", "started_ms", "sent_ms", "ended_ms"] {
        line = without_number(line, name)
      }
    }

    expect run_command("--no-times layout bad")
      == CommandResult { stdout: expected.join("\n") + "\n" }
  })
}

test "a layout with no slots has only totals" with scenarios {
  with_examples(() => {
    totals = `{"type":"done","slots":0,"empty_slots":0,"calls":0,"keys":0}`
    expect run_command("empty none") == CommandResult { stdout: "{totals}\n" }
  })
}

pub fn refused(message: Str) -> CommandResult {
  CommandResult { exit_code: 2, stderr: "assemble: {message}\n" }
}

test "input that can't be used ends the tool with 2, before any slot is sent" with scenarios {
  with_examples(() => {
    expect run_command("x good") == refused(`"x": no such file or folder`)
    expect run_command("layout none") == refused(
      `can't use the layout: slot "ride": card "ride-to-work": there's no service named "profiles"`
    )
    expect run_command("layout empty")
      == refused(`can't use the services: deadline_ms: must be an object`)
    expect run_command("layout").exit_code == 2
  })
}

test "a reader that goes away ends the tool with 3" with scenarios {
  with_examples(() => {
    process = start_command("layout bad")
    process.close_output()
    expect process.wait_for_exit(100ms) == 3
  })
}
