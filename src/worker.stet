// Runs an assembly in real time. One task owns its state and keeps all the calls going, and another
// writes the output, so that neither a slow service nor a slow reader holds up the rest.
import queue { Queue }
import tasks
import ./assembly { Assembly }
import ./ledger { CallRecord }
import ./report { Times }
import ./services { Attempt, Services }

// The layout limits how much can be in the queue, so nobody ever waits for room.
const unbounded: Size = 1 << 48

shared port Outbox = Queue<Text> { handle }

fn outbox(take request: queue.Request<Text>) -> queue.Response<Text> { Outbox.handle(request) }

// Passes each slot's line to `write` as soon as it's settled, and then the trace.
pub fn run<E>(take assembly: Assembly, times: Times, write: fn(Str) fails E) {
  with Outbox = Queue<Text>.new(unbounded) {
    _ = tasks.all(
      () => {
        // It writes all that's waiting, or it would fall behind while the other task is busy.
        while queue.pop_many(outbox, unbounded) is :ok(texts) { write(texts.join("")) }
      },
      () => {
        coordinate(assembly, times)
        queue.close(outbox)
      },
    )
  }
}

// The calls that are still open when the screen is finished are abandoned.
fn coordinate(take assembly: Assembly, times: Times) {
  require assembly.ledger.calls.is_empty()

  start = Clock.monotonic()
  var now = 0s, due_times = List<Duration>()  // When each call's reply is due, by its number.
  while step(edit assembly, edit due_times, start, now, times) is some(wake_at) {
    next_reply = next_reply_time(assembly.ledger.calls, due_times) else wake_at

    // `tasks.sleep` may be 1 ms late, which could be all the time that a hurried batch has left.
    _ = Timer.sleep(max(start + min(wake_at, next_reply) - Clock.monotonic(), 0s))
    if tasks.is_canceled() { return }  // The output was lost, and `run` fails with the reason.

    // If a slot ran out of time before its calls could leave, it's settled as of when they left, so
    // that the trace doesn't blame their services.
    left_at = assembly.ledger.calls.last()?.sent_at else now
    now = if left_at > now and left_at >= wake_at { left_at } else { Clock.monotonic() - start }
  }

  enqueue(report.closing_trace(assembly, times).map(line => line.printed()).join(""))
}

fn next_reply_time(calls: [CallRecord], due_times: [Duration]) -> Duration? {
  var earliest: Duration? = none
  for number, due in due_times {
    if calls[number].outcome is :unanswered { earliest = min(earliest else due, due) }
  }

  earliest
}

// Passes on the replies that are due, advances the assembly, and sends its new calls and slots.
fn step(
  edit assembly: Assembly,
  edit due_times: List<Duration>,
  start: MonotonicTime,
  now: Duration,
  times: Times,
) -> Duration? {
  proved require due_times.size == assembly.ledger.calls.size
  claim due_times.size == assembly.ledger.calls.size

  // Nothing is decided without the replies that are due.
  claim before Assembly.advance(current, _, _) {
    has_replies_due(current.ledger.calls, old due_times, now)
  }

  // The assembly is told the time that was given, and says when to wake.
  claim before Assembly.advance(_, time, _) { time == now }
  claim last Assembly.advance returned time and time == result

  // Each new slot and each new call is handed on once, in order.
  claim before report.slot_line(slot, _, _) {
    (old assembly).screen.layout.slots.get(
      (old assembly).screen.sent.size + report.slot_line.calls.size
    ) == slot
  }

  claim enqueue.calls.size == assembly.screen.sent.size - (old assembly).screen.sent.size
  claim Services.send.calls.size == assembly.ledger.calls.size - (old assembly).ledger.calls.size

  // What's handed on is that slot's own line, and that call's own service and keys.
  claim every report.slot_line(slot, choice, line_times) returned _ {
    line_times == times and any position, sent in assembly.screen.sent {
      assembly.screen.layout.slots.get(position) == slot and identical(sent, choice)
    }
  }

  claim before report.Line.printed(line) {
    last report.slot_line returned made and identical(made, line)
  }

  claim before enqueue(text) {
    last report.Line.printed returned printed and text == printed
  }

  claim every count, sent in Services.send.calls {
    number = (old assembly).ledger.calls.size + count
    assembly.ledger.calls.get(number) is some(record)
      and sent.args.call == record.call
      and (record.retry_of is none) == (sent.args.attempt is :first)
  }

  // A reply is due as long after its call's `sent_ms` as its service said, and that never changes.
  claim every number, due in old due_times { due_times.get(number) == due }
  claim every count, sent in Services.send.calls {
    number = (old assembly).ledger.calls.size + count
    assembly.ledger.calls.get(number) is some(record)
      and sent.result is some(latency)
      and due_times.get(number) == Duration.from_ms(record.sent_at.ms()) + latency
  }

  receive_due(edit assembly, due_times, now)

  first_slot = assembly.screen.sent.size
  first_call = assembly.ledger.calls.size
  wake_at = assembly.advance(now, () => Clock.monotonic() - start)

  for number in first_call..assembly.ledger.calls.size {
    record = assembly.ledger.calls[number]
    latency = Services.send(record.call, attempt_of(record))

    // A call's time counts from its `sent_ms`, so it's due just when the trace shows.
    due_times.push(Duration.from_ms(record.sent_at.ms()) + latency)
  }

  screen = assembly.screen
  for position in first_slot..screen.sent.size {
    enqueue(report.slot_line(screen.layout.slots[position], screen.sent[position], times).printed())
  }

  wake_at
}

fn receive_due(edit assembly: Assembly, due_times: [Duration], now: Duration) {
  for number, due in due_times {
    record = assembly.ledger.calls[number]
    if due <= now and record.outcome is :unanswered {
      reply = Services.reply(record.call, attempt_of(record))
      assembly.receive(number, reply, now)
    }
  }
}

spec fn has_replies_due(calls: [CallRecord], due_times: [Duration], now: Duration) -> Bool {
  every number, record in calls {
    due_times.get(number) is some(due) and (due > now or record.outcome is not :unanswered)
  }
}

fn attempt_of(record: CallRecord) -> Attempt {
  if record.retry_of is none { :first } else { :second }
}

fn enqueue(take text: Text) {
  if not queue.try_put(outbox, text) {
    panic("the queue has room, and is closed after its last item")
  }
}
