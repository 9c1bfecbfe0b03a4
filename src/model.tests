// Assembles generated screens, and compares them with a plain model. The model fills one slot at a
// time, follows each chain of lookups by hand, and calls none of the program's code.
import sim
import ./worlds { Candidate, Output, Source, World, crowded_world, deadline_ms }

data Pick { rank: Int, merchant: Text?, fields: Map<Text, Text> }

// The model. `arrived` has each service and key that was answered in time.
fn World.expected_picks(self, arrived: Set<(Text, Text)>) -> List<Pick?> {
  var picks = List<Pick?>()
  for cards in @slots {
    var best: Pick? = none
    for rank, card in cards {
      pick = @complete(card, rank, arrived) else continue
      if card.has_merchant and picks.any(above => above?.merchant == pick.merchant) { continue }
      best = pick
      break
    }

    picks.push(best)
  }

  picks
}

fn World.complete(self, card: Candidate, rank: Int, arrived: Set<(Text, Text)>) -> Pick? {
  var key: Int = card.key, last_name: Text? = "plain", merchant: Int = card.key
  for hop, source in card.chain {
    service = @services[Int(source)]
    if not arrived.has((source.name, "{key}")) or service.absent == key { return none }
    last_name = @name(source, key, arrived)
    key = service.next(key)
    if hop == 0 { merchant = key }
  }

  title = try last_name
  var fields: Map<Text, Text> = Map.of_pairs([("title", title)])
  for number, extra in card.extras {
    if @name(extra.source, extra.key else merchant, arrived) is some(name) {
      fields["extra{number}"] = if extra.quotes_title { "{name} for {title}" } else { name }
    } else if extra.is_required {
      return none
    }
  }

  Pick { rank, merchant: if card.has_merchant { "{merchant}" } else { none }, fields }
}

fn World.name(self, source: Source, key: Int, arrived: Set<(Text, Text)>) -> Text? {
  service = @services[Int(source)]
  if service.absent == key or service.nameless == key { return none }
  if arrived.has((source.name, "{key}")) { "name {source.name}{key}" } else { none }
}

fn Output.picks(self) -> List<Pick?> {
  @slots.map(line => Pick {
    rank: (try line.card).to_int() else panic("a card is named by its rank"),
    merchant: line.merchant,
    fields: line.fields,
  })
}

// The rules that hold however slow or unreliable the services are.
fn World.check(self, output: Output) {
  expect output.slots.map(line => line.slot) == List.filled_by(@slots.size, slot => "{slot}")

  var asked = Set<(Text, Text)>(), arrived = Set<(Text, Text)>()
  for call in output.calls {
    source = Source.from_name(call.service) else panic("there's no such service")
    expect 1 <= call.keys.size <= @services[Int(source)].max_batch + 1
    for key in call.keys {
      expect asked.add((call.service, key))
      if call.outcome is :answered { arrived.add((call.service, key)) }
    }
  }

  picks = output.picks()
  for position, best in @expected_picks(arrived) {
    expect picks[position]?.rank == best?.rank
    (some(pick), some(expected)) = (picks[position], best) else continue
    expect pick.merchant == expected.merchant

    // An optional field may have arrived after its slot was sent.
    expect pick.fields.all((name, text) => expected.fields.get(name) == text)
    expect pick.fields.has("title")
    for number, extra in @slots[position][pick.rank].extras {
      if extra.is_required { expect pick.fields.has("extra{number}") }
    }
  }

  for position, pick in picks {
    lines = output.cards.filter(line => line.slot == "{position}")
    expect lines.map(line => line.card) == List.filled_by(@slots[position].size, rank => "{rank}")
    winner = pick?.rank else lines.size
    for rank, line in lines {
      expect (line.verdict is :chosen) == (rank == winner)
      expect (line.verdict is :outranked) == (rank > winner)
      if line.verdict is :out_of_time { expect output.slots[position].at_ms >= deadline_ms }
    }
  }
}

// At any speed, the screen is the best that the answers allow.
fn check_at_any_speed(world: World) {
  sim.set_max_delay(0ms)
  output = world.assemble()
  world.check(output)
  expect output.slots.all(line => line.at_ms <= deadline_ms)

  // A card that ran out of time had been started by its own time.
  for position, cards in world.slots {
    lines = output.cards.filter(line => line.slot == "{position}")
    for rank in 0..cards.size {
      if lines[rank].verdict is :out_of_time {
        expect (lines[rank].started_ms else deadline_ms) <= world.start_by_ms(position, rank)
      }
    }
  }
}

// If each service is quick or useless, and the layout leaves its cards enough time, the screen is
// the best possible. This doesn't go by the trace's calls, so it notices a fallback that was never
// started.
fn check_best_possible(given: World) {
  sim.set_max_delay(0ms)
  var world = World { ..given, optional_by_ms: none, batch_window_ms: none }
  for edit cards in world.slots {
    for edit card in cards { card.start_by_ms = card.start_by_ms.map(ms => ms / 2) }
  }

  var working = Set<(Text, Text)>()
  for source in Source.all {
    edit service = world.services[Int(source)]
    service.slow_key = none
    if service.health is :slow(_) { service.health = :steady }
    if service.health is :down | :stuck { continue }
    for key in 0..3 { working.add((source.name, "{key}")) }
  }

  expect world.assemble().picks() == world.expected_picks(working)
}

test "a generated screen matches the model" (world: World) {
  check_at_any_speed(world)
  check_best_possible(world)
}

test "a crowded screen matches the model" {
  world = crowded_world(each(0..1000))
  check_at_any_speed(world)
  check_best_possible(world)
}

test "the rules hold when calls are lost or late, and tasks run in any order" (seed: u16) {
  world = crowded_world(seed)
  world.check(simulate(() => world.assemble()))
}
