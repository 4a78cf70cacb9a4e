// When a sensor with no collector stands, which is to make itself one. `verdict` is the rule, and
// the rest keeps what the rule needs to know of the past.
import ./messages { Status, Whisper }
import ./neighbors { outranks }
import ./readings { SensorId }
import ./rules { Policy }

// In a few layouts, the same handovers come round for good, and a sensor's readings never reach a
// collector. Lost whispers cause a few misses in a row now and then. This many point to the layout.
const misses_before_wary = 16

// A sensor settles whenever it attaches to a collector or becomes one.
pub type Candidacy {
  pub readonly has_settled: Bool = false,
  waited_for: Set<SensorId> = Set(),  // since it last settled
  waited_out: Set<SensorId> = Set(),  // those of them that it has since heard not to be searching
  rounds_put_off: Int = 0,            // since it last settled
  misdirected_reports: Int = 0,       // since one was last acknowledged
  // It has missed too many chances to count on a collector, and stays so for good.
  pub readonly is_wary: Bool = false,
}

pub fn Candidacy.new() -> Candidacy { Candidacy {} }

// A sensor with no collector is searching if it may stand, and stranded if it may not.
pub fn Candidacy.may_stand(self, policy: Policy) -> Bool {
  policy is :taking_turns or not @has_settled
}

pub type Verdict =
  | unfit
  | put_off  // It knows of a collector, which may yet be resigning by the time that it can attach.
  | waits    // A richer neighbor is about to stand.
  | stands

// Returns what a sensor that's searching does in this round. It waits for each neighbor just once,
// or two that search by turns could keep it waiting for good.
pub fn Candidacy.verdict(self, me: Status, neighbors: [Status]) -> Verdict {
  if not me.is_fit { return :unfit }
  if not @is_wary and neighbors.any(other => other.standing is :collecting) { return :put_off }
  if neighbors.any(other => has_first_turn(other, me) and not @waited_out.has(other.id)) {
    return :waits
  }

  :stands
}

fn has_first_turn(other: Status, me: Status) -> Bool {
  other.standing is :searching and other.is_fit and outranks(other, me)
}

// Two fit sensors that begin to search, and hear only each other, neither both stand nor both wait.
pub proof fn exactly_one_of_a_pair_stands(a: Status, b: Status) {
  require a.id != b.id and a.is_fit and b.is_fit
  require a.standing is :searching and b.standing is :searching

  spec a_stands = Candidacy().verdict(a, [b]) is :stands
  spec b_stands = Candidacy().verdict(b, [a]) is :stands
  claim a_stands != b_stands
  claim if a_stands { a.charge >= b.charge }
}

// Returns true if the sensor stands, and otherwise remembers why it didn't.
pub fn Candidacy.decide(edit self, me: Status, neighbors: [Status]) -> Bool {
  match @verdict(me, neighbors) {
    :unfit => {}
    :put_off => {
      @rounds_put_off += 1
      if @rounds_put_off >= misses_before_wary { @is_wary = true }
    }
    :waits => for other in neighbors {
      if has_first_turn(other, me) { @waited_for.add(other.id) }
    }
    :stands => return true
  }

  false
}

// Call this for each whisper that the sensor hears, with the collector that it's attached to.
// Nearly every whisper changes nothing, so each test begins with the part that's cheapest to rule
// out.
pub fn Candidacy.hear(edit self, whisper: Whisper, me: SensorId, collector: SensorId?) {
  speaker = whisper.from
  if not @waited_for.is_empty()
      and speaker.standing is not :searching
      and @waited_for.has(speaker.id) {
    @waited_out.add(speaker.id)
  }

  // Its collector has left the job, which it may have missed if both resigned in the same round.
  if collector == speaker.id and whisper.body is :hello | :report(_, _) {
    @misdirected_reports += 1
    if @misdirected_reports >= misses_before_wary { @is_wary = true }
  }

  if @misdirected_reports > 0
      and whisper.body is :beacon(all_held, _)
      and all_held.any(held => held.sensor == me) {
    @misdirected_reports = 0
  }
}

pub fn Candidacy.settle(edit self) {
  @has_settled = true
  @waited_for.clear()
  @waited_out.clear()
  @rounds_put_off = 0
}
