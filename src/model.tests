// Assembles generated screens, and compares them with a plain model. The model fills one slot at a
// time, follows each chain of lookups by hand, and calls none of the program's code.
import sim
import ./worlds { Candidate, Output, Source, World, crowded_world, deadline_ms }

data Pick { rank: Int, merchant: Text?, title: Text }

// The model. `arrived` has each service and key that was answered in time.
fn World.expected_picks(self, arrived: Set<(Text, Text)>) -> List<Pick?> {
  var picks = List<Pick?>()
  for cards in @slots {
    var best: Pick? = none
    for rank, card in cards {
      pick = @complete(card, rank, arrived) else continue
      if card.has_merchant and picks.any(above => above?.merchant == pick.merchant) { continue }
      best = pick
      break
    }

    picks.push(best)
  }

  picks
}

fn World.complete(self, card: Candidate, rank: Int, arrived: Set<(Text, Text)>) -> Pick? {
  var key: Int = card.key, title: Text? = "plain", merchant: Int = card.key
  for hop, source in card.chain {
    service = @services[Int(source)]
    if not arrived.has((source.name, "{key}")) or service.absent == key { return none }
    title = if service.nameless == key { none } else { "name {key}" }
    key = service.next(key)
    if hop == 0 { merchant = key }
  }

  Pick { rank, merchant: if card.has_merchant { "{merchant}" } else { none }, title: try title }
}

fn Output.picks(self) -> List<Pick?> {
  @slots.map(line => Pick {
    rank: (try line.card).to_int() else panic("a card is named by its rank"),
    merchant: line.merchant,
    title: line.fields.get("title") else panic("a card was shown without its title"),
  })
}

// The rules that hold however slow or unreliable the services are.
fn World.check(self, output: Output) {
  expect output.slots.map(line => line.slot) == List.filled_by(@slots.size, slot => "{slot}")

  var asked = Set<(Text, Text)>(), arrived = Set<(Text, Text)>()
  for call in output.calls {
    source = Source.from_name(call.service) else panic("there's no such service")
    expect 1 <= call.keys.size <= @services[Int(source)].max_batch + 1
    for key in call.keys {
      expect asked.add((call.service, key))
      if call.outcome is :answered { arrived.add((call.service, key)) }
    }
  }

  picks = output.picks()
  expect picks == @expected_picks(arrived)

  for position, pick in picks {
    lines = output.cards.filter(line => line.slot == "{position}")
    expect lines.map(line => line.card) == List.filled_by(@slots[position].size, rank => "{rank}")
    winner = pick?.rank else lines.size
    for rank, line in lines {
      expect (line.verdict is :chosen) == (rank == winner)
      expect (line.verdict is :outranked) == (rank > winner)
      if line.verdict is :out_of_time { expect output.slots[position].at_ms >= deadline_ms }
    }
  }
}

// At any speed, the screen is the best that the answers allow.
fn check_at_any_speed(world: World) {
  sim.set_max_delay(0ms)
  output = world.assemble()
  world.check(output)
  expect output.slots.all(line => line.at_ms <= deadline_ms)

  // A card that ran out of time had at least half of it.
  for line in output.cards {
    if line.verdict is :out_of_time { expect line.started_ms is some(ms) and ms <= deadline_ms / 2 }
  }
}

// If each service is quick or useless, the screen is the best possible. This doesn't go by the
// trace's calls, so it notices a fallback that was never started.
fn check_best_possible(given: World) {
  sim.set_max_delay(0ms)
  var world = given, working = Set<(Text, Text)>()
  for source in Source.all {
    edit service = world.services[Int(source)]
    if service.health is :slow(_) { service.health = :steady }
    if service.health is :down | :stuck { continue }
    for key in 0..3 { working.add((source.name, "{key}")) }
  }

  output = world.assemble()
  expect output.picks() == world.expected_picks(working)

  for position, pick in output.picks() {
    card = world.slots[position][pick?.rank else continue]
    source = card.extra else continue
    service = world.services[Int(source)]
    has_extra = working.has((source.name, "{card.key}"))
      and service.absent != card.key
      and service.nameless != card.key
    expect output.slots[position].fields.has("extra") == has_extra
  }
}

test "a generated screen matches the model" (world: World) {
  check_at_any_speed(world)
  check_best_possible(world)
}

test "a crowded screen matches the model" {
  world = crowded_world(each(0..1000))
  check_at_any_speed(world)
  check_best_possible(world)
}

test "the rules hold when calls are lost or late, and tasks run in any order" (seed: u16) {
  world = crowded_world(seed)
  world.check(simulate(() => world.assemble()))
}
