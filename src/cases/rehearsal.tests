// Each case in this folder gives the real main a layout and its services, and expects every line
// that it prints without times. These helpers write the two files.
import json
import server/scenarios { CommandResult, run_command }
import ../main { with_files }

pub fn expect_rehearsal(layout: Str, services: [Text], expected: CommandResult) {
  services_json = "\{{services.join(", ")}}"
  with_files([("layout", layout.bytes), ("services", services_json.bytes)], () => {
    expect run_command("--no-times layout services") == expected
  })
}

pub fn prints(lines: Str) -> CommandResult { CommandResult { stdout: "{lines}\n" } }

// `settings` is the layout's other members.
pub fn layout_with(settings: Str, slots: [Text]) -> Text {
  "\{{settings}, \"slots\": [{slots.join(", ")}]}"
}

pub fn slot(name: Str, cards: [Text], deadline_ms: Int? = none) -> Text {
  deadline = deadline_ms.map(ms => "\"deadline_ms\": {ms}, ") else ""
  "\{\"name\": \"{name}\", {deadline}\"cards\": [{cards.join(", ")}]}"
}

// Each lookup is written as NAME=SERVICE/KEY. By default, the card shows the name that `s` finds.
pub fn card(
  name: Str,
  lookups: Str = "",
  required: Str = `{"title": "{s.name}"}`,
  optional: Str? = none,
  merchant: Str? = none,
  start_by_ms: Int? = none,
) -> Text {
  var members = "\"name\": \"{name}\", \"required\": {required}"
  if not lookups.is_empty() {
    members.add(", \"lookups\": [{lookups.words().map(lookup_json).join(", ")}]")
  }

  if optional is some(fields) { members.add(", \"optional\": {fields}") }
  if merchant is some(template) { members.add(", \"merchant\": \"{template}\"") }
  if start_by_ms is some(ms) { members.add(", \"start_by_ms\": {ms}") }
  "\{{members}}"
}

fn lookup_json(lookup: Str) -> Text {
  (name, some(query)) = lookup.cut('=') else panic("a lookup has a name")
  (service, some(key)) = query.cut('/') else panic("a lookup has a service and a key")
  json.object().put("name", name).put("service", service).put("key", key).finish()
}

// A card named "plain" that needs no data.
pub fn plain(title: Str) -> Text { card("plain", required: "\{\"title\": \"{title}\"}") }

const usual_records = `
  {"a": {"name": "Pho"}, "b": {"name": "Deli"}, "c": {"name": "Market"}, "r": {"stars": "4.5"},
   "ann": {"name": "Order again", "shop": "a"}}
  `

// `settings` is the service's other members.
pub fn service(
  name: Str,
  latency_ms: Int,
  settings: Str = "",
  records: Str = usual_records,
) -> Text {
  others = if settings.is_empty() { "" } else { ", {settings}" }
  "\"{name}\": \{\"latency_ms\": {latency_ms}, \"records\": {records}{others}}"
}
