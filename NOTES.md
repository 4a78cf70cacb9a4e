# Notes

## Open questions
- Is a wary sensor, below, the right way to keep rule 12? The ticket's rule for waiting isn't enough, as
  misled.json and put-off.json in test/data show. The plainer mend for the first, that a sensor reports
  to the one that it handed over to, changes the ticket's own cases. So for now a sensor acts only after
  16 misses, which leaves ordinary runs alone, but takes about 100 rounds in misled.json.
- Must a run be quick when uploads are rare and readings cost nothing to whisper? The ticket excuses only
  runs where every upload is lost. But two collectors can pass a huge backlog to and fro for free, and
  for now each of those handovers takes time for every reading in it.

## Rules that must always hold
1. The energy that a sensor has spent, has left and has had thrown away adds up to its starting charge
   and its new batteries. Its charge rises only when a visit changes its battery.
2. A sensor keeps each of its readings, with the round that it was taken in, until the house's receipt
   for it comes back.
3. The house gives no receipt for a reading that it doesn't have, and counts no reading twice.
4. A collector can always afford its planned handover, so its battery never goes flat on duty.
5. Unless it breaks, a collector leaves the job only when a successor has taken its whole backlog, or
   by reporting that it has no successor.
6. The job is offered first to the eligible neighbor with the most charge, as far as is known.
7. The comparison is fair: both runs have the same sensors, costs, breakdowns, seed, visits and size of
   spare, and the same input always gives the same report.
8. A run shows a "heard until" summary only if running it for longer would bring the house no more
   readings.
9. Every turn as a collector begins with a line in the trace that says so.
10. A change of battery loses no reading and no backlog, and never brings back a broken sensor.
11. In a season, no collector takes a reading from a report once the house has given that collector a
    receipt for it.
12. When sensors take turns, nothing is lost or breaks, and every sensor stays fit, the house keeps
    getting new readings from every sensor, whatever the layout.

## Other rules
- The sensors count rounds and slots in step. A message arrives in its slot or is lost, and whispers
  don't collide. A whisper goes one hop, and every sensor can reach the house if it can pay.
- Charges are compared as they stood at the start of the round. A tie goes to the sensor listed first.
- A neighbor that's unheard for four whole rounds is taken for dead.
- A sensor is fit to collect if it has the reserve for a handover, and enough besides for a round with
  an upload. A collector that's no longer fit is running low.
- A neighbor is eligible to succeed a collector if it last said that it's fit, and isn't resigning.
  Unless the collector is running low, it must also be ahead by more than the margin, or be a richer
  collector when this one has no members.
- A collector that's resigning pays to listen once for each offer, and ignores other whispers.
- A sensor that could stand, being fit and knowing of no collector, waits for all its richer, fit,
  searching neighbors. Once it hears one that it has waited for say that it isn't searching, it doesn't
  wait for that one again until it has itself attached or become a collector, which wipes out its waits.
- A sensor becomes wary, for good, in either of two ways. One is 16 reports with no acknowledgment between
  them, after each of which it hears its collector report or say hello, as a member. The other is 16
  rounds, since it last attached or became a collector, in which it's fit and searching but hears of a
  collector, and so doesn't stand.
- A wary sensor that's searching stands even if it hears of a collector. It then keeps the job into the
  next round, unless it's running low, and so collects its own readings.
- An election spreads about two sensors a round along a row of equal or falling charges, so a row of
  400 takes 200 rounds to cover. The readings wait until then.
- A collector skips any job, even taking a reading, that would touch its reserve. It acknowledges only
  as much of a report as its reserve can cover.
- A lost upload is tried again when the next is due.
- A sensor passes its readings again if no new receipt has come for three upload periods.
- A backlog may be handed on out of its owners' range. So a sensor that has handed readings over keeps
  the first receipt that it overhears for each owner's, and passes it on in its next beacon.
- After a handover that nobody accepted, a fit collector waits an upload period before it tries again.
- "No successor" means that no acceptance was heard. If unanswered offers have left a collector unfit,
  it reports no successor, even if a poorer neighbor is fit.
- That report goes to the house, by one last upload that also carries the backlog. It can be lost like
  any other.
- If an acceptance is lost, two sensors may both take the job, until one finds that it isn't needed.
- The trace says that a sensor "takes the job" as it accepts an offer, unless it's already a collector.
  "Hands over to", and the report's count of handovers, are only for acceptances that are heard.
- A collector that has reported no successor drops its backlog, whose owners still have their copies,
  and goes on as a member. When sensors take turns, it may stand again if it's then fit.
- A member doesn't collect for a neighbor that's too weak to. So a weak sensor that hears only members
  goes unheard until one of them has a turn, and with fixed collectors, for good.
- A fixed collector isn't replaced. Its members move to another of the first collectors if one is in
  range, and otherwise go unheard until a visit gives it the job again.
- With fixed collectors, only a sensor that has never collected or attached may stand, and nobody waits
  for one that may not. The reserve is then only for the report of no successor.
- A sensor is flat when it can't pay for a reading. One that breaks does so at a slot of that round
  that the seed chooses, and its charge counts as remaining.
- A sensor with no collector takes no more memory as the rounds pass, and still keeps every reading. In
  a season it takes a few bytes for each time that it was flat, to keep its readings' rounds.
- Outside a season, the report gives both measures of life: when batteries went flat, and how long the
  house kept hearing the sensors.
- In the report, half is rounded up, and a broken sensor counts as a battery that isn't flat. A
  successor's rounds on duty count from the round after the handover.
- The report leaves a sensor out of the "heard until" summary if it broke in either run. A dash means
  that there's no such figure, as when the run ended first.
- That summary is a dash if, at the end of the run's last round, some running sensor is a collector, or
  is fit and may stand under that run's policy. Each run is judged by itself.
- A season lasts exactly `--rounds` rounds. Visits come after rounds N, 2N and so on, but not the last.
- A visit skips broken sensors. It changes a battery that's flat or below the given percent of what it
  held when it went in, or whose sensor's report of no successor has reached the house since the last
  visit.
- But a collector keeps its battery if a spare holds less than its reserve, for the backlog that it has
  then. The next visit judges it afresh, and doesn't count a report from before this one.
- The trace says when a collector keeps its battery, or a former fixed collector stays a member, as a
  spare is too small. The row "spares too small" counts both, and is left out if it's 0 in both runs.
- A sensor that's too low for its next reading isn't flat until it has tried to take it.
- A new battery has `--spare-charge`, even if the old one had more left, or without that option the
  file's charge. The sensor keeps everything else. A flat one runs again as a member, and the rounds
  that it missed don't count toward its wait for a receipt.
- With fixed collectors, a former collector takes up the job again as its battery is changed, even if
  it has attached to another since. That's neither an election nor a handover. If the spare can't pay
  for a report of no successor, it goes on as a member.
- In a season, a flat sensor still breaks at its moment, and its fate is then that it broke.
- In a season, a sensor passes on only its oldest 16 waiting readings in a round, whether to a collector
  or to its own backlog. Repeats count among the 16. A backlog that's handed over is still taken whole,
  however many of the successor's own readings are in it, and whatever receipts the successor has.
- In a season, a sensor remembers the newest receipt that the house itself has given it for each sensor,
  even in answer to a report of no successor, and through changes of job and battery.
- If such a receipt covers some of a report, the collector takes and acknowledges only the rest, if any.
  It repeats the receipt in that round's beacon, as one more item, before any from that round's upload.
- A reading is missed in each round when a sensor takes none. A silence is a run of rounds in which no
  new reading of a sensor's reaches the house. Both count only through the round before it breaks.
