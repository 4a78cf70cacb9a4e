// The tests of standing over many rounds are with those of the sensor.
import ./samples { status }

test "a sensor waits only for a collector, or for a richer neighbor that may become one" {
  me = status(0, 500, :searching)
  fresh = Candidacy()
  expect fresh.verdict(me, []) == :stands
  expect fresh.verdict(me, [status(1, 900, :resigning)]) == :stands
  expect fresh.verdict(me, [status(1, 499, :searching), status(2, 900, :attached(5))]) == :stands
  expect fresh.verdict(me, [Status { ..status(1, 900, :searching), is_fit: false }]) == :stands
  expect fresh.verdict(me, [status(1, 501, :searching)]) == :waits
  expect fresh.verdict(me, [status(1, 100, :collecting)]) == :put_off
  expect fresh.verdict(Status { ..me, is_fit: false }, []) == :unfit
}

test "a wait counts only if the sensor could have stood, and a collector still puts it off" {
  me = status(0, 500, :searching)
  richer = status(1, 900, :searching)
  (self_then, others_then, has_waited) = each(
    (me, [richer, status(2, 950, :searching)], true),
    (Status { ..me, is_fit: false }, [richer, status(2, 950, :searching)], false),
    (me, [richer, status(2, 100, :collecting)], false),
    (me, [status(1, 400, :searching), status(2, 900, :searching)], false),
  )
  var candidacy = Candidacy()
  expect not candidacy.decide(self_then, others_then)
  candidacy.hear(Whisper { from: status(1, 900, :attached(5)), body: :report(5, []) }, me.id, none)
  expect candidacy.verdict(me, [richer]) == if has_waited { :stands } else { :waits }
  expect candidacy.verdict(me, [status(1, 900, :collecting)]) == :put_off
}

test "a wary sensor takes no notice of a collector, but still waits for a richer neighbor" {
  me = status(0, 500, :searching)
  collector = status(1, 900, :collecting)
  wary = Candidacy { is_wary: true }
  expect wary.verdict(me, [collector]) == :stands
  expect wary.verdict(me, [collector, status(2, 900, :searching)]) == :waits
}
