// Layouts that are refused before any slot is sent.
import server/scenarios
import ../main { refused }
import ./rehearsal { card, expect_rehearsal, layout_with, plain, service, slot }

test "a retry for an unknown service is refused" with scenarios {
  layout = layout_with(
    `"deadline_ms": 1000, "retry": {"maps": {"after_ms": 200, "max_calls": 10}}`,
    [slot("top", [card("pho", "s=shops/a")])],
  )
  services = [service("shops", 50)]
  expect_rehearsal(
    layout,
    services,
    refused(`can't use the layout: retry "maps": there's no service named "maps"`),
  )
}

test "a slot's deadline after the layout's is refused" with scenarios {
  layout =
    layout_with(`"deadline_ms": 400`, [slot("errand", [plain("Where to?")], deadline_ms: 401)])
  services = [service("shops", 50)]
  expect_rehearsal(
    layout,
    services,
    refused(
      `can't use the layout: slot "errand": deadline_ms must be from 0 to the layout's deadline`
    ),
  )
}

test "a start after its slot's deadline is refused" with scenarios {
  layout = layout_with(`"deadline_ms": 400`, [
    slot(
      "errand",
      [card("pho", "s=shops/a"), card("deli", "s=shops/b", start_by_ms: 201)],
      deadline_ms: 200,
    ),
  ])
  services = [service("shops", 50)]
  expect_rehearsal(
    layout,
    services,
    refused(
      `can't use the layout: slot "errand": card "deli": start_by_ms is after its slot's deadline`
    ),
  )
}

test "a retry after the deadline is refused" with scenarios {
  layout = layout_with(
    `"deadline_ms": 400, "retry": {"shops": {"after_ms": 401, "max_calls": 1}}`,
    [slot("top", [plain("Browse")])],
  )
  services = [service("shops", 50)]
  expect_rehearsal(
    layout,
    services,
    refused(`can't use the layout: retry "shops": after_ms must be from 1 to the deadline`),
  )
}
