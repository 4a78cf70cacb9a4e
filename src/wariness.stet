// In a few layouts, the same handovers come round for good, and a sensor's readings never reach a
// collector. A sensor that has missed too many chances stops counting on one.

// Lost whispers cause a few misses in a row now and then. This many point to the layout.
const misses_before_wary = 16

pub type Wariness {
  pub readonly is_wary: Bool = false,  // Once it's true, it stays so.
  misdirected: Int = 0,
  put_off: Int = 0,
}

pub fn Wariness.new() -> Wariness { Wariness {} }

// It reported to a neighbor that had left the job, as it may if both resigned in the same round.
pub fn Wariness.note_misdirected(edit self) {
  @misdirected += 1
  if @misdirected >= misses_before_wary { @is_wary = true }
}

pub fn Wariness.note_acknowledged(edit self) { @misdirected = 0 }

// It didn't stand because of a collector, which may be resigning by the time that it could attach.
pub fn Wariness.note_put_off(edit self) {
  @put_off += 1
  if @put_off >= misses_before_wary { @is_wary = true }
}

pub fn Wariness.note_settled(edit self) { @put_off = 0 }
