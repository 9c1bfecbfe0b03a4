// Runs the worker on the simulated clock, with the troubles that a test asks for: pauses, stalls
// and unreliable calls.
import sim
import tasks
import ./assembly { Assembly }
import ./batches { Call }
import ./layout { Layout }
import ./ledger { Reply }
import ./services { Attempt, Services, StandIns }
import ./worker

pub const deadline_ms = 400

pub type Time = Int where 0 <= it <= deadline_ms

pub data Run {
  printed: Text,
  calls_received: List<Call>,  // What the services were really asked, whatever the trace says.
}

// `on_write` plays the reader, and is given each piece of the output as it's written.
pub fn run_worker<E>(
  layout: Layout,
  take stand_ins: StandIns,
  pause: Pause? = none,
  on_write: fn(Str) fails E,
) -> Run {
  assembly = Assembly(layout, stand_ins.batch_limits())
  var printed = ""
  calls_received = with Services = stand_ins {
    with Services = Unreliable {} {
      earlier = Services.send.calls.size
      _ = tasks.all(
        () => worker.run(assembly, :shown, text => {
          on_write(text)
          printed.add(text)
        }),
        () => if pause is some(planned) { planned.happen() },
      )

      Services.send.calls[earlier..].map(sent => copy sent.args.call)
    }
  }

  Run { printed, calls_received }
}

// A time in which the machine runs none of the program's tasks.
pub data Pause { from_ms: Time, length_ms: Time }

fn Pause.happen(self) {
  _ = tasks.sleep(Duration.from_ms(@from_ms))
  sim.block_core(Duration.from_ms(@length_ms))
}

// Inside `simulate`, any call may be held up, lost or broken.
type Unreliable {}

Unreliable is Services {
  fn send(self, call: Call, attempt: Attempt) -> Duration {
    latency = Services.send(call, attempt)
    if sim.should_fail("send", "lost") { return forever }
    if sim.should_fail("send", "late") { return latency + 1ms * Sim.below(deadline_ms) }
    latency
  }

  fn reply(self, call: Call, attempt: Attempt) -> Reply {
    if sim.should_fail("reply") { :failed } else { Services.reply(call, attempt) }
  }
}

// How long the machine stalls just before one reading of the clock, and just after it.
pub data Stall { before: Duration = 0s, after: Duration = 0s }

// Makes the time move on while the program is deciding what to do. It has a stall for each reading.
pub shared type StallingClock { stalls: List<Stall>, readings: Size = 0 }

pub fn StallingClock.new(take stalls: List<Stall>) -> StallingClock { StallingClock { stalls } }

pub StallingClock is Clock {
  forward now, monotonic_micros

  fn monotonic(edit self) -> MonotonicTime {
    stall = @stalls.get(@readings) else panic("the test has a stall for every reading")
    @readings += 1
    if stall.before > 0s { sim.block_core(stall.before) }
    time = Clock.monotonic()
    if stall.after > 0s { sim.block_core(stall.after) }
    time
  }
}
