// Assembles generated screens, and compares them with a plain model. The model fills one slot at a
// time, follows each chain of lookups by hand, and calls none of the program's code.
import sim
import ./batches { Call }
import ./report { CallOutcome, CardLine, DoneLine, Verdict }
import ./runs { Pause, deadline_ms }
import ./timed_lines { CallLine, SlotLine }
import ./worlds {
  Candidate, Output, Service, Source, World, contested_world, crowded_world, hurried_world,
  retrying_world,
}

// How each query has ended, by a name such as "a/1". One that isn't here has had no reply.
type Replies = Map<Text, CallOutcome>

// A value, or else the query that it's waiting for, or why it will never come.
type Fact = known(Text) | awaited(Text) | lost(Text)

fn World.look_up(self, source: Source, key: Fact, field: Str, replies: Replies) -> Fact {
  :known(text) = key else return key
  number = text.to_int() else panic("every key is a number")
  service = @services[Int(source)]
  query = "{source.name}/{text}"
  outcome = replies.get(query) else return :awaited(query)
  if outcome is :failed { return :lost("the call for {query} failed") }
  if service.absent == number { return :lost("{query} doesn't exist") }
  if field == "next" { return :known("{service.next(number)}") }
  if service.nameless == number { return :lost("{query} has no name") }
  :known("name {source.name}{number}")
}

// A card's values, by name. Its merchant is among those that it requires.
data Facts {
  required: Map<Text, Fact> = Map(),
  optional: Map<Text, Fact> = Map(),
  awaited: Set<Text> = Set(),    // In the order of the card's lookups.
  essential: Set<Text> = Set(),  // Those of them that a required value is waiting on.
}

fn World.facts(self, card: Candidate, replies: Replies) -> Facts {
  var key = Fact.known("{card.key}"), title = Fact.known("plain"), merchant = key
  for hop, source in card.chain {
    title = @look_up(source, key, "name", replies)
    key = @look_up(source, key, "next", replies)
    if hop == 0 { merchant = key }
  }

  var facts = Facts {}
  if card.has_merchant { facts.required["merchant"] = merchant }
  facts.required["title"] = title
  if title is :awaited(query) {
    facts.awaited.add(query)
    facts.essential.add(query)
  }

  for number, extra in card.extras {
    extra_key = extra.key.map(own => Fact.known("{own}")) else merchant
    name = @look_up(extra.source, extra_key, "name", replies)
    if name is :awaited(query) {
      facts.awaited.add(query)
      if extra.is_required { facts.essential.add(query) }
    }

    edit values = if extra.is_required { facts.required } else { facts.optional }
    values["extra{number}"] = if extra.quotes_title { with_title(name, title) } else { name }
  }

  facts
}

fn with_title(name: Fact, title: Fact) -> Fact {
  match (name, title) {
    (:known(first), :known(second)) => :known("{first} for {second}")
    (:known(_), _) | (:awaited(_), :lost(_)) => title
    else => name
  }
}

fn excuse(name: Str, fact: Fact, asked: Set<Text>) -> Text? {
  match fact {
    :known(_) => none
    :awaited(query) if asked.has(query) => "no {name}: {query} didn't arrive in time"
    :awaited(query) => "no {name}: {query} wasn't asked for in time"
    :lost(why) => "no {name}: {why}"
  }
}

// What a slot shows, and what the trace says of each of its cards.
data Pick {
  card: Text? = none,
  merchant: Text? = none,
  fields: Map<Text, Text> = Map(),
  verdicts: List<(Verdict, Text)> = [],
}

// Why a card can't be shown below these slots, however much time is left.
fn Facts.objection(self, above: [Pick]) -> (Verdict, Text)? {
  for name, fact in @required {
    if fact is :lost(_) { return (:failed, try excuse(name, fact, Set())) }
  }

  some(:known(merchant)) = @required.get("merchant") else return none
  owner = try above.find_where(pick => pick.merchant == merchant)
  (:ruled_out, "merchant {merchant} is already in {owner}")
}

// The model. It settles the slot below `above`, or returns none if that has to wait. `asked` has
// the queries that were sent before now, and only affects the reasons.
fn World.settle(
  self,
  above: [Pick],
  replies: Replies,
  now_ms: Int,
  asked: Set<Text> = Set(),
) -> Pick? {
  has_time = now_ms < @slot_deadline_ms(above.size)
  var pick = Pick {}
  for rank, card in @slots[above.size] {
    facts = @facts(card, replies)
    if pick.card is some(winner) {
      pick.verdicts.push((:outranked, "{winner} ranks higher, and was shown"))
    } else if facts.objection(above) is some(objection) {
      pick.verdicts.push(objection)
    } else if facts.required.filter_map((name, fact) => excuse(name, fact, asked)) is [why, ..] {
      if has_time { return none }
      pick.verdicts.push((:out_of_time, why))
    } else {
      is_patient = has_time and now_ms < @optional_cutoff_ms()
      if is_patient and facts.optional.any((_, fact) => fact is :awaited(_)) { return none }
      pick.show(rank, facts, asked)
    }
  }

  pick
}

fn Pick.show(edit self, rank: Int, facts: Facts, asked: Set<Text>) {
  var fields = Map<Text, Text>()
  for values in [facts.required, facts.optional] {
    for name, fact in values {
      :known(text) = fact else continue
      if name == "merchant" { @merchant = text } else { fields[name] = text }
    }
  }

  var reasons: List<Text> = [
    if rank == 0 { "first choice" } else { "every higher card was dropped" },
  ]
  reasons.append(facts.optional.filter_map((name, fact) => excuse(name, fact, asked)))
  @verdicts.push((:chosen, reasons.join("; ")))
  @card = "{rank}"
  @fields = fields
}

// The best screen that these replies allow.
fn World.best_picks(self, replies: Replies) -> List<Pick> {
  var picks = List<Pick>()
  for _ in @slots {
    picks.push(@settle(picks, replies, deadline_ms) else panic("nothing waits at the deadline"))
  }

  picks
}

fn picks_in(output: Output) -> List<Pick> {
  output.slots.map(slot => Pick {
    card: slot.card,
    merchant: slot.merchant,
    fields: slot.fields,
    verdicts: output.cards
      .filter(line => line.slot == slot.slot)
      .map(line => (line.verdict, line.why)),
  })
}

fn World.service_of(self, call: CallLine) -> Service {
  source = Source.from_name(call.service) else panic("there's no such service")
  @services[Int(source)]
}

fn World.fate_of(self, call: CallLine) -> (Int, CallOutcome) {
  @service_of(call).fate(call.keys, is_retry: call.retry_of is not none)
}

fn queries_in(call: CallLine) -> List<Text> { call.keys.map(key => "{call.service}/{key}") }

fn has_ended(call: CallLine, outcome: CallOutcome, now_ms: Int) -> Bool {
  call.outcome == outcome and call.ended_ms is some(ms) and ms <= now_ms
}

// Whether a query whose first call was `first` could have a retry, after these calls.
fn World.may_retry(self, query: Str, first: CallLine, calls: [CallLine], now_ms: Int) -> Bool {
  retry = @service_of(first).retry else return false
  retries = calls.filter(call => call.service == first.service and call.retry_of is not none)
  now_ms < deadline_ms
    and retries.size < retry.max_calls
    and not retries.any(call => queries_in(call).has(query))
}

fn World.replies_by(self, calls: [CallLine], now_ms: Int) -> Replies {
  sent = calls.filter(call => call.sent_ms <= now_ms)
  var replies = Replies()
  for first in sent.filter(call => call.retry_of is none) {
    for key in first.keys {
      query = "{first.service}/{key}"
      own = sent.filter(call => call.service == first.service and call.keys.has(key))
      if own.any(call => has_ended(call, :answered, now_ms)) {
        replies[query] = :answered
      } else if own.all(call => has_ended(call, :failed, now_ms))
          and not @may_retry(query, first, sent, now_ms) {
        replies[query] = :failed
      }
    }
  }

  replies
}

fn asked_before(calls: [CallLine], now_ms: Int) -> Set<Text> {
  Set.of(calls.filter(call => call.sent_ms < now_ms).flat_map(queries_in))
}

// The trace doesn't say which of a millisecond's replies came before a slot was settled in it, so
// this lists what may have been known. A call's keys end together, unless they can be retried.
fn World.possible_replies(self, output: Output, now_ms: Int) -> List<Replies> {
  before = @replies_by(output.calls, now_ms - 1)
  after = @replies_by(output.calls, now_ms)
  var possible: List<Replies> = [before]
  for call in output.calls.filter(call => call.retry_of is none) {
    ended = queries_in(call).filter(query => after.has(query) and not before.has(query))
    for group in ended.chunks(if @service_of(call).retry is none { call.keys.size } else { 1 }) {
      var with_group = copy possible
      for edit replies in with_group {
        for query in group { replies[query] = after[query] }
      }

      possible.append(with_group)
    }
  }

  possible
}

// A retry is for one key of an earlier call, which was retryable, had no answer and could have
// one.
fn World.check_retry(self, retry: CallLine, place: Int, earlier: [CallLine]) {
  first = earlier[place - 1]
  [query] = queries_in(retry) else panic("a retry has one key")
  expect first.retry_of is none and queries_in(first).has(query)
  expect @is_retryable(first, retry.sent_ms) and @may_retry(query, first, earlier, retry.sent_ms)
  expect not has_ended(first, :answered, retry.sent_ms - 1)
}

fn World.is_retryable(self, first: CallLine, now_ms: Int) -> Bool {
  retry = @service_of(first).retry else return false
  has_ended(first, :failed, now_ms) or now_ms >= first.sent_ms + retry.after_ms
}

// The rules that hold however slow or unreliable the services are.
fn World.check(self, output: Output) {
  expect output.slots.map(line => line.slot) == List.filled_by(@slots.size, slot => "{slot}")

  var every_card = List<(Text, Text)>()
  for position, cards in @slots {
    for rank in 0..cards.size { every_card.push(("{position}", "{rank}")) }
  }

  expect output.cards.map(line => (line.slot, line.card)) == every_card

  var asked = Set<(Text, Text)>()
  for number, call in output.calls {
    expect 1 <= call.keys.size <= @service_of(call).max_batch + 1
    if call.retry_of is some(place) {
      @check_retry(call, place, output.calls[..number])
    } else {
      for key in call.keys { expect asked.add((call.service, key)) }
    }
  }

  // The services got the trace's calls, each once and in order.
  expect output.calls_received
    == output.calls.map(line => Call { service: line.service, keys: line.keys })

  retries = output.calls.count(call => call.retry_of is not none)
  expect output.totals == [
    DoneLine {
      slots: @slots.size,
      empty_slots: output.slots.count(line => line.card is none),
      calls: output.calls.size,
      keys: asked.size + retries,
      retries: if retries == 0 { none } else { retries },
    },
  ]

  picks = picks_in(output)
  for position, line in output.slots {
    earlier = asked_before(output.calls, line.at_ms)
    allowed = @possible_replies(output, line.at_ms)
      .filter_map(replies => @settle(picks[..position], replies, line.at_ms, earlier))
    expect allowed.has(picks[position])
  }

  // No later reply would have changed a winner, unless its slot's own deadline cut a card off.
  all_replies = @replies_by(output.calls, Int.max_value())
  for position, pick in picks {
    is_hurried = @slot_deadline_ms(position) < deadline_ms
    if is_hurried and pick.verdicts.any(((verdict, _)) => verdict is :out_of_time) { continue }
    expect @settle(picks[..position], all_replies, deadline_ms) is some(best)
      and best.card == pick.card
  }
}

// At any speed, the screen is the best that the answers allow.
fn check_at_any_speed(world: World) {
  sim.set_max_delay(0ms)
  output = world.assemble()
  world.check(output)
  expect output.slots.all(line => line.at_ms <= deadline_ms)

  // No slot is held back once it could be sent.
  picks = picks_in(output)
  var free_ms = 0
  for position, line in output.slots {
    if line.at_ms > free_ms {
      earlier = line.at_ms - 1
      expect world.settle(picks[..position], world.replies_by(output.calls, earlier), earlier)
        is none
    }

    free_ms = line.at_ms
  }

  for call in output.calls { world.check_call(output, call) }
  for position, cards in world.slots {
    for rank in 0..cards.size { world.check_start(output, position, rank) }
  }
}

fn finished_ms(output: Output) -> Int { output.slots.last()?.at_ms else 0 }

fn card_line(output: Output, position: Int, rank: Int) -> CardLine {
  output.cards.filter(line => line.slot == "{position}")[rank]
}

// A call ends as its service says, and asks only for what a card that has started is waiting for.
fn World.check_call(self, output: Output, call: CallLine) {
  (latency_ms, outcome) = @fate_of(call)
  arrival_ms = call.sent_ms + latency_ms
  if call.outcome is :abandoned {
    expect arrival_ms >= finished_ms(output)
  } else {
    expect call.ended_ms == arrival_ms and call.outcome == outcome
  }

  var wanted = Set<Text>()
  var replies = @replies_by(output.calls, call.sent_ms)
  for key in call.keys { _ = replies.swap_remove("{call.service}/{key}") }
  for position, cards in @slots {
    for rank, card in cards {
      if card_line(output, position, rank).started_ms is some(ms) and ms <= call.sent_ms {
        wanted.add_all(@facts(card, replies).awaited)
      }
    }
  }

  expect call.keys.all(key => wanted.has("{call.service}/{key}"))
}

// A fallback doesn't start early for nothing, and a card that was waited for had a fair chance.
fn World.check_start(self, output: Output, position: Int, rank: Int) {
  line = card_line(output, position, rank)
  start_by_ms = @start_by_ms(position, rank)
  if rank > 0 and line.started_ms is some(ms) and ms < start_by_ms {
    sent = output.slots.count(slot => slot.at_ms <= ms)
    higher = @facts(@slots[position][rank - 1], @replies_by(output.calls, ms))
    expect higher.objection(picks_in(output)[..min(sent, position)]) is not none
  }

  if line.verdict is not :out_of_time | :chosen { return }

  // Once it has its turn, each of its lookups is sent within a window of its key being known.
  first_ms = if rank == 0 { 0 } else { min(start_by_ms, line.started_ms else start_by_ms) }
  moments = output.calls.filter_map(call => call.ended_ms).filter(ms => ms > first_ms) + [first_ms]
  for known_ms in moments {
    due_ms = @batch_due_ms(position, known_ms)
    if due_ms >= output.slots[position].at_ms { continue }
    for query in @facts(@slots[position][rank], @replies_by(output.calls, known_ms)).awaited {
      expect output.calls.any(call => {
        call.sent_ms <= due_ms and call.keys.any(key => "{call.service}/{key}" == query)
      })
    }
  }

  if line.verdict is :out_of_time {
    expect (line.started_ms else @slot_deadline_ms(position)) <= start_by_ms
  }
}

// The cards below `sent` that have had their turn and still have a chance, each with its slot.
fn World.hopefuls(self, sent: [Pick], replies: Replies, now_ms: Int) -> List<(Int, Facts)> {
  var hopefuls = List<(Int, Facts)>(), merchants = List<(Int, Fact)>()
  for position in sent.size..@slots.size {
    var inherits_turn = true
    for rank, card in @slots[position] {
      facts = @facts(card, replies)
      has_turn = inherits_turn or now_ms >= @start_by_ms(position, rank)
      is_out = facts.objection(sent) is not none
      inherits_turn = has_turn and is_out
      if is_out { continue }

      var is_safe = facts.required.all((_, fact) => fact is :known(_))
      if facts.required.get("merchant") is some(own) {
        is_safe = is_safe
          and not merchants.any(
            ((slot, rival)) => slot < position and (rival == own or rival is :awaited(_))
          )
        merchants.push((position, own))
      }

      if has_turn { hopefuls.push((position, facts)) }
      if is_safe { break }
    }
  }

  hopefuls
}

// The merchant that this unsent slot is sure to use up.
fn World.sure_merchant(self, position: Int, sent: [Pick], replies: Replies) -> Fact? {
  all_facts = @slots[position].map(card => @facts(card, replies))
  best = try all_facts.first_where(facts => facts.objection(sent) is none)
  if best.required.all((_, fact) => fact is :known(_)) {
    best.required.get("merchant")
  } else {
    none
  }
}

// The queries that are needed by the slots below `sent`, with the most urgent first.
fn World.needed(self, sent: [Pick], replies: Replies, now_ms: Int) -> List<Text> {
  var essential = List<Text>(), others = List<Text>()
  for (position, facts) in @hopefuls(sent, replies, now_ms) {
    if facts.required.get("merchant") is some(own)
        and any above in sent.size..position { @sure_merchant(above, sent, replies) == own } {
      continue
    }

    essential.append(facts.essential.keys())
    if now_ms < @optional_cutoff_ms() { others.append(facts.awaited.keys()) }
  }

  essential + others
}

// Settles all the slots that it can after these calls, and returns the replies that it went by.
fn World.catch_up(self, edit sent: List<Pick>, calls: [CallLine], now_ms: Int) -> Replies {
  replies = @replies_by(calls, now_ms)
  while sent.size < @slots.size {
    sent.push(@settle(sent, replies, now_ms, asked_before(calls, now_ms)) else break)
  }

  replies
}

// The retry that should follow these calls now. It first settles all the slots that it can.
fn World.next_retry(self, edit sent: List<Pick>, calls: [CallLine], now_ms: Int) -> Text? {
  replies = @catch_up(edit sent, calls, now_ms)
  for query in @needed(sent, replies, now_ms) {
    first = calls.first_where(call => queries_in(call).has(query)) else continue
    if @is_retryable(first, now_ms) and @may_retry(query, first, calls, now_ms) { return query }
  }

  none
}

// Just the right keys are retried, in order, each as soon as it's retryable and needed.
fn check_every_retry(world: World) {
  output = world.assemble_in_turns()
  world.check(output)

  var sent = List<Pick>()
  for now_ms in 0..=deadline_ms {
    for number, call in output.calls {
      if call.sent_ms == now_ms and call.retry_of is not none {
        expect world.next_retry(edit sent, output.calls[..number], now_ms) == queries_in(call)[0]
      }
    }

    calls = output.calls.filter(call => call.sent_ms <= now_ms)
    expect world.next_retry(edit sent, calls, now_ms) is none
    expect sent.size == output.slots.count(line => line.at_ms <= now_ms)
    if sent.size == world.slots.size { break }
  }

  expect sent == picks_in(output)
}

// When a batch has to go, if a card of this slot wants one of its keys at this time.
fn World.batch_due_ms(self, position: Int, wanted_ms: Int) -> Int {
  own_ms = @slot_deadline_ms(position)
  limit_ms = if wanted_ms < own_ms { own_ms } else { deadline_ms }
  wanted_ms + min(@batch_window_ms else 5, (limit_ms - wanted_ms).ceil_div(2))
}

// For each query that any card wanted, the earliest time that one of them needed it to be sent by.
fn World.send_by_times(self, output: Output) -> Map<Text, Int> {
  var moments = output.calls.flat_map(call => [call.sent_ms, call.ended_ms else 0])
  for position, line in output.slots {
    moments.extend([0, line.at_ms])
    for rank in 0..@slots[position].size { moments.push(@start_by_ms(position, rank)) }
  }

  var sent = List<Pick>(), times = Map<Text, Int>()
  for now_ms in Set.of(moments).keys().sorted() {
    // A service's last retry fails other keys, so more may be wanted after any of a moment's calls.
    earlier = output.calls.count(call => call.sent_ms < now_ms)
    for count in earlier..=output.calls.count(call => call.sent_ms <= now_ms) {
      replies = @catch_up(edit sent, output.calls[..count], now_ms)
      for (position, facts) in @hopefuls(sent, replies, now_ms) {
        due_ms = @batch_due_ms(position, now_ms)
        for query in facts.awaited { times[query] = min(times.get(query) else due_ms, due_ms) }
      }
    }
  }

  times
}

// A batch goes just when the most urgent card that wants one of its keys needs it to, or sooner if
// it's full.
fn check_every_batch(world: World) {
  output = world.assemble_in_turns()
  var send_by = world.send_by_times(output)
  for call in output.calls.filter(call => call.retry_of is none) {
    times = queries_in(call).filter_map(query => send_by.swap_remove(query))
    expect times.size == call.keys.size
    if call.keys.size == world.service_of(call).max_batch + 1 {
      expect times.all(ms => call.sent_ms <= ms)
    } else {
      expect times.min() == call.sent_ms
    }
  }

  expect send_by.all((_, ms) => ms >= finished_ms(output))
}

fn check_with_pause(world: World, pause: Pause) {
  sim.set_max_delay(0ms)
  world.check_replies_in_time(simulate(only: [], () => world.assemble(pause)))
}

// However late the program runs, a reply that the trace shows arrived in time is used, and an
// answer that arrived by `after_ms` causes no retry.
fn World.check_replies_in_time(self, output: Output) {
  @check(output)

  // Each time at which some waiting ends, and the slots that it applies to.
  var cutoffs: List<(Int, [SlotLine])> = [
    (@optional_cutoff_ms(), output.slots),
    (deadline_ms, output.slots),
  ]
  for position in 0..@slots.size {
    cutoffs.push((@slot_deadline_ms(position), output.slots[position..position + 1]))
  }

  for (cutoff_ms, slots) in cutoffs {
    settled = slots.first_where(line => line.at_ms >= cutoff_ms) else continue
    for call in output.calls {
      if call.sent_ms < cutoff_ms and call.sent_ms + @fate_of(call).0 <= cutoff_ms {
        expect call.ended_ms is some(ms) and ms <= settled.at_ms
      }
    }
  }

  for call in output.calls {
    if call.ended_ms is some(ms) { expect ms >= call.sent_ms + @fate_of(call).0 }
    if call.retry_of is some(place) and @fate_of(output.calls[place - 1]) is (ms, :answered) {
      expect @service_of(call).retry is some(retry) and ms > retry.after_ms
    }
  }
}

// If each service is quick or useless, and the layout leaves its cards enough time, the screen is
// the best possible. This doesn't go by the trace's calls, so it notices a fallback that was never
// started.
fn check_best_possible(given: World) {
  sim.set_max_delay(0ms)
  var world = World { ..given, optional_by_ms: none, batch_window_ms: none }
  for edit own in world.own_deadlines_ms { own = own.map(ms => (ms + deadline_ms) / 2) }
  for edit cards in world.slots {
    for edit card in cards { card.start_by_ms = card.start_by_ms.map(ms => ms / 2) }
  }

  var working = Replies()
  for source in Source.all {
    edit service = world.services[Int(source)]
    service.slow_key = none
    service.tries = [[], [], []]
    if service.health is :slow(_) { service.health = :steady }
    if service.health is :down | :stuck { continue }
    for key in 0..3 { working["{source.name}/{key}"] = :answered }
  }

  expect without_trace(picks_in(world.assemble())) == without_trace(world.best_picks(working))
}

fn without_trace(picks: [Pick]) -> List<Pick> { picks.map(pick => Pick { ..pick, verdicts: [] }) }

test "a generated screen matches the model" (world: World) {
  check_at_any_speed(world)
  check_every_retry(world)
  check_every_batch(world)
  check_best_possible(world)
}

test "a crowded screen matches the model" {
  world = crowded_world(each(0..1000))
  check_at_any_speed(world)
  check_best_possible(world)
}

test "the rules hold when calls are lost or late, and tasks run in any order" (seed: u16) {
  world = crowded_world(seed)
  world.check(simulate(() => world.assemble()))
}

test "a pause at any time loses no reply" (seed: u16, pause: Pause) {
  check_with_pause(crowded_world(seed), pause)
}

test "a screen with retries matches the model" {
  world = retrying_world(each(0..1000))
  check_at_any_speed(world)
  check_best_possible(world)
}

test "each retry is the model's, to the millisecond" {
  check_every_retry(retrying_world(each(0..1000)))
}

test "each retry is the model's when slots want the same merchants" {
  check_every_retry(contested_world(each(0..500)))
}

test "the rules for retries hold when calls are lost or late, in any order" (seed: u16) {
  world = retrying_world(seed)
  world.check(simulate(() => world.assemble()))
}

test "a pause at any time loses no reply to a retry" (seed: u16, pause: Pause) {
  check_with_pause(retrying_world(seed), pause)
}

test "a screen whose slots have their own deadlines matches the model" {
  world = hurried_world(each(0..1000))
  check_at_any_speed(world)
  check_best_possible(world)
}

test "each retry is the model's when slots have their own deadlines" {
  check_every_retry(hurried_world(each(0..1000)))
}

test "each batch goes when the model says, to the millisecond" {
  check_every_batch(hurried_world(each(0..1000)))
}

test "slots' own deadlines hold when calls are lost or late, in any order" (seed: u16) {
  world = hurried_world(seed)
  world.check(simulate(() => world.assemble()))
}

test "a pause over a slot's deadline loses no reply" (seed: u16, pause: Pause) {
  check_with_pause(hurried_world(seed), pause)
}

test "a machine that stalls anywhere, again and again, loses no reply" {
  sim.set_max_delay(0ms)
  seed = each(0..1000)
  world = hurried_world(seed)
  world.check_replies_in_time(world.assemble_with_stalls(seed))
}
