# Notes

## Rules that must always hold
1. The energy that a sensor has spent, has left and has had thrown away adds up to its starting charge
   and its new batteries. Its charge rises only when a visit changes its battery.
2. A sensor keeps each of its readings, with the round that it was taken in, until the house's receipt
   for it comes back.
3. The house gives no receipt for a reading that it doesn't have, and counts no reading twice.
4. A collector can always afford its planned handover, so its battery never goes flat on duty.
5. Unless it breaks, a collector leaves the job only when a successor has taken its whole backlog, or
   by reporting that it has no successor.
6. The job is offered first to the eligible neighbor with the most charge, as far as is known.
7. The comparison is fair: both runs have the same sensors, costs, breakdowns, seed, visits and size of
   spare, and the same input always gives the same report.
8. A run shows a "heard until" summary only if running it for longer would bring the house no more
   readings.
9. Every turn as a collector begins with a line in the trace that says so.
10. A change of battery loses no reading and no backlog, and never brings back a broken sensor.
11. In a season, no collector takes a reading from a report once the house has given that collector a
    receipt for it.
12. When sensors take turns, nothing is lost or breaks, and every sensor stays fit, the house keeps
    getting new readings from every sensor, whatever the layout.

## Other rules
These add to what SPEC.md and README.md say.

- **The radio.** The sensors count rounds and slots in step. A message arrives in its slot or is lost,
  and whispers don't collide. A whisper goes one hop, and every sensor can reach the house if it can
  pay. A lost upload is tried again when the next is due.
- **Richer.** Charges are compared as they stood at the start of the round. A tie goes to the sensor
  listed first.
- **The reserve.** A collector skips any job, even taking a reading, that would touch its reserve. It
  acknowledges only as much of a report as its reserve can cover.
- **Standing.** A searching sensor that could stand but for its richer, fit, searching neighbors waits for
  them all. Once it hears one that it has waited for say that it isn't searching, it doesn't wait for
  that one again. Attaching or becoming a collector wipes out its waits.
  - It becomes wary, for good, in either of two ways. One is 16 reports with no acknowledgment between
    them, after each of which it hears its collector report or say hello, as a member. The other is 16
    rounds, since it last attached or became a collector, in which it's fit and searching but knows of a
    collector, and so doesn't stand.
  - A wary sensor still waits for its neighbors, and doesn't stay for the next round if it's running low.
  - With fixed collectors, only a sensor that has never collected or attached may stand, and nobody waits
    for one that may not. When sensors take turns, any may, even after a report of no successor.
  - Nobody stands for a neighbor's sake. So a sensor that's too weak to collect, and hears only members,
    goes unheard until one of them has a turn, and with fixed collectors, for good.
  - An election spreads about two sensors a round along a row of equal or falling charges, so a row of
    400 takes 200 rounds to cover. The readings wait until then.
- **Successors.** A neighbor is eligible to succeed a collector if it last said that it's fit, and isn't
  resigning. Unless the collector is running low, it must also be ahead by more than the margin, or be a
  richer collector when this one has no members.
- **Offers.** A collector that's resigning pays to listen once for each offer, and ignores other
  whispers. If an acceptance is lost, two sensors may both take the job, until one finds that it isn't
  needed. If none is heard, a fit collector waits an upload period before it tries again.
- **No successor.** This means that no acceptance was heard. If unanswered offers have left a collector
  unfit, it reports no successor, even if a poorer neighbor is fit. The report is one last upload that
  also carries the backlog, and can be lost like any other. The collector then drops its backlog, whose
  owners still have their copies, and goes on as a member.
- **Receipts.** A sensor passes its readings again if no new receipt has come for three upload periods,
  not counting the rounds that it missed while flat.
  - A backlog may be handed on out of its owners' range. So a sensor that has handed readings over keeps
    the first receipt that it overhears for each owner's, and passes it on in its next beacon.
  - What a sensor remembers in a season is the newest receipt that the house itself has given it for each
    sensor, even in answer to a report of no successor.
  - If such a receipt covers some of a report, the collector takes and acknowledges only the rest, if any.
    It repeats the receipt in that round's beacon, as one more item, before any from that round's upload.
- **A season's 16 readings.** They're a sensor's oldest waiting ones, and repeats count among them. A
  backlog that's handed over is still taken whole, however many of the successor's own readings are in
  it, and whatever receipts the successor has.
- **Fixed collectors.** One isn't replaced, so its reserve is only for the report of no successor. Its
  members move to another of the first collectors if one is in range, and otherwise go unheard until a
  visit gives it the job again. It takes the job up even if it has attached to another since, and that's
  neither an election nor a handover.
- **Deaths.** A sensor is flat once it has tried to take a reading and couldn't pay. One that breaks does
  so at a slot of that round that the seed chooses, and its charge counts as remaining. In a season that
  goes for a flat one too, whose fate is then that it broke.
- **New batteries.** A battery that's due is changed even if it has more left than a spare holds. A flat
  sensor runs again as a member.
- **Spares that are too small.** A spare is weighed against the reserve for the backlog that the sensor
  has at the visit. If a collector keeps its battery, the next visit judges it afresh, and doesn't count
  a report of no successor from before this one.
- **Counting turns.** The trace says that a sensor "takes the job" as it accepts an offer, unless it's
  already a collector. "Hands over to", and the report's count of handovers, are only for acceptances
  that are heard. A successor's rounds on duty count from the round after the handover.
- **The report's figures.** Half is rounded up, and a dash means that there's no such figure, as when the
  run ended first. A broken sensor counts as a battery that isn't flat, and its missed readings and
  silences count only through the round before it breaks.
- **The "heard until" summary.** It leaves out a sensor that broke in either run. It's a dash if, at the
  end of the run's last round, some running sensor is a collector, or is fit and may stand under that
  run's policy. Each run is judged by itself.
