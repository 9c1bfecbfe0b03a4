// Runs an assembly in real time. One task owns its state, each call has a task of its own, and
// another writes the output, so that neither a slow service nor a slow reader holds up the rest.
import queue { Queue }
import tasks
import ./assembly { Assembly }
import ./batches { Call }
import ./ledger { Reply }
import ./report
import ./screen { Screen }
import ./services { Attempt, Services }

data Job { number: Size, call: Call, attempt: Attempt }
data Arrival { number: Size, reply: Reply }

// The layout limits how much can be in these queues, so nobody ever waits for room.
const unbounded: Size = 1 << 48

shared port Jobs = Queue<Job> { handle }
shared port Arrivals = Queue<Arrival> { handle }
shared port Outbox = Queue<Text> { handle }

fn jobs(take request: queue.Request<Job>) -> queue.Response<Job> { Jobs.handle(request) }

fn arrivals(take request: queue.Request<Arrival>) -> queue.Response<Arrival> {
  Arrivals.handle(request)
}

fn outbox(take request: queue.Request<Text>) -> queue.Response<Text> { Outbox.handle(request) }

// Passes each slot's line to `write` as soon as it's settled, and then the trace.
pub fn run<E>(take assembly: Assembly, write: fn(Str) fails E, shows_times: Bool = true) {
  with Jobs = Queue<Job>.new(unbounded),
      Arrivals = Queue<Arrival>.new(unbounded),
      Outbox = Queue<Text>.new(unbounded) {
    _ = tasks.all(
      () => {
        while queue.pop(outbox) is :ok(text) { write(text) }
      },
      () => {
        // The calls that are still open when the screen is finished are abandoned.
        tasks.cancel_when(() => coordinate(assembly, shows_times), make_calls)
        queue.close(outbox)
      },
    )
  }
}

fn coordinate(take assembly: Assembly, shows_times: Bool) {
  start = Clock.monotonic()
  var now = 0s
  while step(edit assembly, now, shows_times) is some(wake_at) {
    now = wait_for_replies(assembly.screen, start, wake_at)
    if tasks.is_canceled() { return }  // The output was lost, and `run` fails with the reason.

    for arrival in queue.drain(arrivals) { assembly.receive(arrival.number, arrival.reply, now) }
  }

  enqueue(outbox, report.closing_trace(assembly).map(line => line.printed(shows_times)).join(""))
}

// Waits until there's a reply or `wake_at` comes, and returns the time.
fn wait_for_replies(screen: Screen, start: MonotonicTime, wake_at: Duration) -> Duration {
  // If the step ran past `wake_at`, the wait ends at once, so the others get their turn first.
  _ = tasks.sleep(0s)
  _ = tasks.limit_waits(start + wake_at - Clock.monotonic(), () => queue.wait_for_item(arrivals))

  // With retries, any wake may be for one. A timer that's less than 1 ms late is on time.
  var cutoffs = screen.cutoffs()
  if not screen.layout.retry.is_empty() { cutoffs.push(wake_at + 999us) }

  // If this task wakes late, it may be ahead of calls that ended in time, and mustn't give up on
  // them. A short sleep lets them finish, but one of 0s doesn't wait for timers that are overdue.
  var since = wake_at, now = Clock.monotonic() - start
  while cutoffs.any(cutoff => since <= cutoff < now) {
    _ = tasks.sleep(1us)
    since = now  // It sleeps again only if another cutoff has passed meanwhile.
    now = Clock.monotonic() - start
  }

  now
}

// Advances the assembly, and hands its new slots and calls to the other tasks.
fn step(edit assembly: Assembly, now: Duration, shows_times: Bool) -> Duration? {
  // The assembly is told the time that was given, and says when to wake.
  claim before Assembly.advance(_, time) { time == now }
  claim last Assembly.advance returned time and time == result

  // Each new slot and each new call is handed on once, in order.
  claim before report.slot_line(slot, _) {
    (old assembly).screen.layout.slots.get(
      (old assembly).screen.sent.size + report.slot_line.calls.size
    ) == slot
  }

  claim before enqueue<Job>(_, job) {
    job.number == (old assembly).ledger.calls.size + enqueue<Job>.calls.size
  }

  claim enqueue<Text>.calls.size == assembly.screen.sent.size - (old assembly).screen.sent.size
  claim enqueue<Job>.calls.size == assembly.ledger.calls.size - (old assembly).ledger.calls.size

  // What's handed on is that slot's own line, and that call's own service and keys.
  claim every report.slot_line(slot, choice) returned _ {
    any position, sent in assembly.screen.sent {
      assembly.screen.layout.slots.get(position) == slot and identical(sent, choice)
    }
  }

  claim before report.Line.printed(line, has_times) {
    last report.slot_line returned made and identical(made, line) and has_times == shows_times
  }

  claim before enqueue<Text>(_, text) {
    last report.Line.printed returned printed and text == printed
  }

  claim every enqueue<Job>(_, job) returned _ {
    assembly.ledger.calls.get(job.number) is some(record)
      and record.call == job.call
      and (record.retry_of is none) == (job.attempt is :first)
  }

  first_slot = assembly.screen.sent.size
  first_call = assembly.ledger.calls.size
  wake_at = assembly.advance(now)

  screen = assembly.screen
  for position in first_slot..screen.sent.size {
    enqueue(
      outbox,
      report.slot_line(screen.layout.slots[position], screen.sent[position]).printed(shows_times),
    )
  }

  for number in first_call..assembly.ledger.calls.size {
    record = assembly.ledger.calls[number]
    attempt: Attempt = if record.retry_of is none { :first } else { :second }
    enqueue(jobs, Job { number, call: record.call, attempt })
  }

  wake_at
}

fn make_calls() {
  tasks.workers(
    max_tasks: tasks.unlimited,
    () => queue.pop(jobs),
    job => {
      reply: Reply = match Services.fetch(job.call.service, job.call.keys, job.attempt) {
        :ok(answer) => answer
        :timed_out | :malformed => :failed
        :canceled => return
      }

      enqueue(arrivals, Arrival { number: job.number, reply })
    },
  )
}

fn enqueue<T: Owned>(to: fn(take queue.Request<T>) -> queue.Response<T>, take item: T) {
  if not queue.try_put(to, item) { panic("a queue has room, and is closed after its last item") }
}
