// Combines queries to the same service into calls.
import ./lookups { Query }

pub type BatchLimit = Int where it >= 1

pub data Call { service: Text, keys: List<Text> }

pub type Batcher {
  window: Duration,
  deadline: Duration,
  limits: Map<Text, BatchLimit>,  // A service that isn't here takes any number of keys.
  asked: Set<Query> = Set(),
  open: Map<Text, Batch> = Map(),
}

type Batch { due: Duration, keys: List<Text> }

pub fn Batcher.new(
  window: Duration,
  deadline: Duration,
  take limits: Map<Text, BatchLimit>,
) -> Batcher {
  Batcher { window, deadline, limits }
}

// Adds a query unless it was added before. If that fills a batch, returns the call to make now.
pub fn Batcher.add(edit self, query: Query, now: Duration) -> Call? {
  if not @asked.add(query) { return none }

  // Near the deadline, a whole window would leave the service no time to answer.
  due = now + min(@window, (@deadline - now) / 2)
  edit batch = @open.get_or_insert(query.service, Batch { due, keys: [] })
  batch.keys.push(query.key)
  if batch.keys.size < try @limits.get(query.service) { return none }

  full = @open.swap_remove(query.service) else panic("the batch was just added to")
  Call { service: query.service, keys: full.keys }
}

// Closes the batches that have waited long enough, and returns their calls.
pub fn Batcher.take_due(edit self, now: Duration) -> List<Call> {
  var calls = List<Call>()
  for service, batch in @open {
    if batch.due <= now { calls.push(Call { service, keys: batch.keys }) }
  }

  @open.retain((_, batch) => batch.due > now)
  calls
}

pub fn Batcher.next_due(self) -> Duration? { @open.map((_, batch) => batch.due).min() }
