// Runs an assembly in real time. One task owns its state and keeps all the calls going, and another
// writes the output, so that neither a slow service nor a slow reader holds up the rest.
import queue { Queue }
import tasks
import ./assembly { Assembly }
import ./ledger { CallRecord }
import ./report { Times }
import ./services { Attempt, Services }

// The layout limits how much can be in the queue, so nobody ever waits for room.
const unbounded: Size = 1 << 48

shared port Outbox = Queue<Text> { handle }

fn outbox(take request: queue.Request<Text>) -> queue.Response<Text> { Outbox.handle(request) }

// Passes each slot's line to `write` as soon as it's settled, and then the trace.
pub fn run<E>(take assembly: Assembly, times: Times, write: fn(Str) fails E) {
  with Outbox = Queue<Text>.new(unbounded) {
    _ = tasks.all(
      () => {
        // It writes all that's waiting, or it would fall behind while the other task is busy.
        while queue.pop_many(outbox, unbounded) is :ok(texts) { write(texts.join("")) }
      },
      () => {
        coordinate(assembly, times)
        queue.close(outbox)
      },
    )
  }
}

type Worker {
  assembly: Assembly,
  expected: List<ExpectedReply> = [],  // The replies that are on their way, oldest call first.
  start: MonotonicTime,
  times: Times,
}

data ExpectedReply { call_number: Size, arrives_at: Duration }

// The calls that are still open when the screen is finished are abandoned.
fn coordinate(take assembly: Assembly, times: Times) {
  require assembly.ledger.calls.is_empty()

  var worker = Worker { assembly, start: Clock.monotonic(), times }, now = 0s
  while worker.step(now) is some(wake_at) {
    worker.wait_for_reply_or(wake_at)
    if tasks.is_canceled() { return }  // The output was lost, and `run` fails with the reason.
    now = worker.next_step_time(wake_at)
  }

  enqueue(report.closing_trace(worker.assembly, times).map(line => line.printed()).join(""))
}

fn Worker.wait_for_reply_or(self, wake_at: Duration) {
  next_reply = @expected.min_by(reply => reply.arrives_at)?.arrives_at else wake_at

  // `tasks.sleep` may be 1 ms late, which could be all the time that a hurried batch has left.
  _ = Timer.sleep(max(min(wake_at, next_reply) - time_since(@start), 0s))
}

// A step goes by the clock, unless the assembly had already missed `wake_at` when its last calls
// left. Then it first catches up as of that moment, so that a wait which ended before those calls
// left isn't blamed on their services.
fn Worker.next_step_time(self, wake_at: Duration) -> Duration {
  match @assembly.ledger.calls.last() {
    some(latest) if latest.sent_at >= wake_at => latest.sent_at
    else => time_since(@start)
  }
}

fn time_since(start: MonotonicTime) -> Duration { Clock.monotonic() - start }

// Brings the screen up to this time, and returns when the assembly wants its next step.
fn Worker.step(edit self, now: Duration) -> Duration? {
  proved require are_expected(@assembly.ledger.calls, @expected)
  claim are_expected(@assembly.ledger.calls, @expected)
  claim @start == old @start and @times == old @times

  spec first_slot = (old self).assembly.screen.sent.size
  spec first_call = (old self).assembly.ledger.calls.size

  // Nothing is decided without the replies that have arrived.
  claim before Assembly.advance(current, _, _) {
    has_replies_by(current.ledger.calls, old @expected, now)
  }

  // The assembly is told the time that was given, and says when to wake.
  claim before Assembly.advance(_, time, _) { time == now }
  claim last Assembly.advance returned time and time == result

  // Each new call is made once, in order, with its own service and keys.
  claim Services.send.calls.size == @assembly.ledger.calls.size - first_call
  claim every count, sent in Services.send.calls {
    @assembly.ledger.calls.get(first_call + count) is some(record)
      and sent.args.call == record.call
      and (record.retry_of is none) == (sent.args.attempt is :first)
  }

  // A reply arrives as long after its call's `sent_ms` as its service said, and that never changes.
  claim every reply in old @expected { reply.arrives_at <= now or @expected.has(reply) }
  claim every count, sent in Services.send.calls {
    @assembly.ledger.calls.get(first_call + count) is some(record)
      and sent.result is some(latency)
      and any reply in @expected {
        reply.call_number == first_call + count
          and reply.arrives_at == Duration.from_ms(record.sent_at.ms()) + latency
      }
  }

  // Each new slot is printed once, in order, and what's printed is that slot's own line.
  claim enqueue.calls.size == @assembly.screen.sent.size - first_slot
  claim before report.slot_line(slot, _, _) {
    (old self).assembly.screen.layout.slots.get(first_slot + report.slot_line.calls.size) == slot
  }

  claim every report.slot_line(slot, choice, times) returned _ {
    times == old @times and any position, sent in @assembly.screen.sent {
      @assembly.screen.layout.slots.get(position) == slot and identical(sent, choice)
    }
  }

  claim before report.Line.printed(line) {
    last report.slot_line returned made and identical(made, line)
  }

  claim before enqueue(text) {
    last report.Line.printed returned printed and text == printed
  }

  @receive_replies(now)

  slots_before = @assembly.screen.sent.size
  calls_before = @assembly.ledger.calls.size
  wake_at = @assembly.advance(now, () => time_since(@start))
  @send_calls(from: calls_before)
  @print_slots(from: slots_before)
  wake_at
}

fn Worker.receive_replies(edit self, now: Duration) {
  proved require are_expected(@assembly.ledger.calls, @expected)
  claim are_expected(@assembly.ledger.calls, @expected)

  for done, expected in @expected {
    invariant are_expected(@assembly.ledger.calls, @expected)
    invariant every earlier in @expected[..done] {
      earlier.arrives_at > now
        or @assembly.ledger.calls[earlier.call_number].outcome is not :unanswered
    }

    if expected.arrives_at > now { continue }
    record = @assembly.ledger.calls[expected.call_number]
    reply = Services.reply(record.call, attempt_of(record))
    @assembly.receive(expected.call_number, reply, now)
  }

  @expected.retain(expected => expected.arrives_at > now)
}

fn Worker.send_calls(edit self, from: Size) {
  proved require from <= @assembly.ledger.calls.size
    and are_expected(@assembly.ledger.calls[..from], @expected)
  claim are_expected(@assembly.ledger.calls, @expected)

  for call_number in from..@assembly.ledger.calls.size {
    record = @assembly.ledger.calls[call_number]
    latency = Services.send(record.call, attempt_of(record))

    // A call's time counts from its `sent_ms`, so its reply arrives just when the trace shows.
    arrives_at = Duration.from_ms(record.sent_at.ms()) + latency
    @expected.push(ExpectedReply { call_number, arrives_at })
  }
}

fn Worker.print_slots(self, from: Size) {
  screen = @assembly.screen
  for position in from..screen.sent.size {
    line = report.slot_line(screen.layout.slots[position], screen.sent[position], @times)
    enqueue(line.printed())
  }
}

fn attempt_of(record: CallRecord) -> Attempt {
  if record.retry_of is none { :first } else { :second }
}

fn enqueue(take text: Text) {
  if not queue.try_put(outbox, text) {
    panic("the queue has room, and is closed after its last item")
  }
}

// A reply is expected for every call that's open, and no call has two.
spec fn are_expected(calls: [CallRecord], expected: [ExpectedReply]) -> Bool {
  (every number, record in calls {
    record.outcome is not :unanswered or any reply in expected { reply.call_number == number }
  })
    and every j, reply in expected {
      reply.call_number < calls.size
        and every i in 0..j { expected[i].call_number < reply.call_number }
    }
}

// Every call has ended, unless its reply arrives after this time.
spec fn has_replies_by(calls: [CallRecord], expected: [ExpectedReply], now: Duration) -> Bool {
  every number, record in calls {
    record.outcome is not :unanswered
      or any reply in expected { reply.call_number == number and reply.arrives_at > now }
  }
}
