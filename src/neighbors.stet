// What one sensor has overheard of the others, and its choices of collector and successor.
import ./messages { Status }
import ./readings { Round, SensorId }

// A neighbor that goes unheard for this many whole rounds is taken for dead.
const silent_rounds = 4

pub data Heard { status: Status, round: Round }

pub type Neighbors { pub readonly latest: Map<SensorId, Heard> = Map() }

pub fn Neighbors.new() -> Neighbors { Neighbors {} }

// True if all that's new since `before` is that this status was heard in this round.
pub spec fn Neighbors.has_noted(self, before: Neighbors, status: Status, round: Round) -> Bool {
  @latest.get(status.id) == Heard { status, round }
    and every id: SensorId { id == status.id or @latest.get(id) == before.latest.get(id) }
}

// True if this is `before` without just the neighbors that were silent for the last four rounds.
pub spec fn Neighbors.has_forgotten_silent(self, before: Neighbors, round: Round) -> Bool {
  every id: SensorId {
    if before.latest.get(id) is some(heard) and heard.round >= round - 4 {
      @latest.get(id) == heard
    } else {
      not @latest.has(id)
    }
  }
}

pub fn Neighbors.note(edit self, status: Status, round: Round) {
  claim @has_noted(old self, status, round)

  @latest[status.id] = Heard { status, round }
}

// Call this as `round` begins.
pub fn Neighbors.forget_silent(edit self, round: Round) {
  claim @has_forgotten_silent(old self, round)

  @latest.retain((_, heard) => round - heard.round <= silent_rounds)
}

pub fn Neighbors.statuses(self) -> List<Status> {
  claim result == @latest.values().map(heard => heard.status)

  @latest.map((_, heard) => heard.status)
}

// Returns the collector to report to. A sensor may know of none for millions of rounds, and then
// this makes no list.
pub fn Neighbors.best_collector(self) -> SensorId? {
  claim result == choose_collector(@statuses())?.id

  if @latest.all((_, heard) => heard.status.standing is not :collecting) { return none }
  choose_collector(@statuses())?.id
}

// More charge wins, and a tie goes to the sensor that's listed first.
pub fn outranks(a: Status, b: Status) -> Bool {
  a.charge > b.charge or (a.charge == b.charge and a.id < b.id)
}

// True if `a` has more charge than `b`, or the same and isn't listed later.
spec fn is_no_worse(a: Status, b: Status) -> Bool {
  a.charge >= b.charge and (a.charge > b.charge or a.id <= b.id)
}

// Returns the neighbor with the most charge among those that `qualifies` accepts.
fn richest(neighbors: [Status], qualifies: fn(Status) -> Bool) -> Status? {
  claim (result is none) == not neighbors.any(qualifies)
  claim if result is some(chosen) {
    neighbors.has(chosen) and qualifies(chosen) and every other in neighbors {
      if qualifies(other) { is_no_worse(chosen, other) }
    }
  }

  var best: Status? = none
  for neighbor in neighbors {
    if not qualifies(neighbor) { continue }
    if best is some(leader) and not outranks(neighbor, leader) { continue }
    best = neighbor
  }

  best
}

// A member reports to the collector that has the most charge.
pub fn choose_collector(neighbors: [Status]) -> Status? {
  claim (result is none) == neighbors.all(other => other.standing is not :collecting)
  claim if result is some(chosen) {
    neighbors.has(chosen) and chosen.standing is :collecting and every other in neighbors {
      if other.standing is :collecting { is_no_worse(chosen, other) }
    }
  }

  richest(neighbors, neighbor => neighbor.standing is :collecting)
}

// A turn is over when the collector has this many percent less charge than a neighbor.
pub type Margin = Int where 1 <= it <= 100

pub table Reason | text: Str {
  running_low    | "it's running low"
  not_needed     | "it has no members, and a richer collector is in range"
  turn_is_over   | "a neighbor has much more charge"
}

// Who may be offered the job. The claims use this, so that a slip in `may_succeed` can't hide.
spec fn is_eligible(me: Status, other: Status, reason: Reason, margin: Margin) -> Bool {
  if not other.is_fit or other.standing is :resigning { return false }
  match reason {
    :running_low => true
    :not_needed => other.standing is :collecting and not is_no_worse(me, other)
    :turn_is_over => 100 * (other.charge - me.charge) > margin * other.charge
  }
}

fn may_succeed(me: Status, other: Status, reason: Reason, margin: Margin) -> Bool {
  claim result == is_eligible(me, other, reason, margin)

  other.is_fit and other.standing is not :resigning and match reason {
    :running_low => true
    :not_needed => other.standing is :collecting and outranks(other, me)
    :turn_is_over => me.charge * 100 < other.charge * (100 - margin)
  }
}

pub fn reason_to_resign(me: Status, neighbors: [Status], margin: Margin) -> Reason? {
  claim (result == :running_low) == not me.is_fit

  // A fit collector resigns only for a reason that someone is eligible for, and never keeps the job
  // when it's behind by more than the margin.
  claim if result is some(reason) and me.is_fit {
    any other in neighbors { is_eligible(me, other, reason, margin) }
  }

  claim if result is none {
    every other in neighbors { not is_eligible(me, other, :turn_is_over, margin) }
  }

  claim if result == :not_needed {
    every other in neighbors { other.standing != :attached(me.id) }
  }

  if not me.is_fit { return :running_low }
  has_members = neighbors.any(other => other.standing == :attached(me.id))
  if not has_members and neighbors.any(other => may_succeed(me, other, :not_needed, margin)) {
    return :not_needed
  }

  if neighbors.any(other => may_succeed(me, other, :turn_is_over, margin)) { return :turn_is_over }
  none
}

pub const max_offers = 4

// True if the plan begins with the richest eligible neighbor, or is empty because there's none.
pub spec fn asks_best_first(
  plan: [SensorId],
  me: Status,
  neighbors: [Status],
  reason: Reason,
  margin: Margin,
) -> Bool {
  if plan.size == 0 {
    return every other in neighbors { not is_eligible(me, other, reason, margin) }
  }

  any chosen in neighbors {
    chosen.id == plan[0] and is_eligible(me, chosen, reason, margin) and every other in neighbors {
      if is_eligible(me, other, reason, margin) { is_no_worse(chosen, other) }
    }
  }
}

// Returns who to offer the job to, in order. The best successor is asked twice, as a whisper may be
// lost, and then so is the next best, as the best may be dead.
pub fn plan_handover(
  me: Status,
  neighbors: [Status],
  reason: Reason,
  margin: Margin,
) -> List<SensorId> {
  claim result.size <= max_offers

  claim asks_best_first(result, me, neighbors, reason, margin)

  // A collector that's running low gives up on nobody who says that they're fit.
  claim if reason is :running_low {
    result.is_empty() == neighbors.all(other => not other.is_fit or other.standing is :resigning)
  }

  // The job is never pushed on a sensor that's unfit for it, nor by choice on a poorer one.
  claim every id in result {
    any other in neighbors {
      other.id == id and other.is_fit and (reason is :running_low or other.charge >= me.charge)
    }
  }

  best = richest(neighbors, other => may_succeed(me, other, reason, margin)) else return []
  next = richest(neighbors, other => other.id != best.id and may_succeed(me, other, reason, margin))
    else best
  [best.id, best.id, next.id, next.id]
}
