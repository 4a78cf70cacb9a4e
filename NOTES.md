# Notes

## Open questions
- **Who is told that a collector has no successor?** The spec doesn't say. Here it's the house, by
  one last upload that also carries the backlog. That upload can be lost like any other.
- **What is "battery life"?** A sensor whose collector is gone may live long and never be heard. So
  the report gives both when batteries went flat and how long the house kept hearing the sensors.
- **What happens when a fixed collector runs out?** Here nobody replaces it. Its members move to
  another of the first collectors if one is in range, and otherwise go unheard.

## Rules that must always hold
1. The energy that a sensor has spent and the energy that it has left add up to its starting charge.
2. A sensor keeps each of its readings until the house's receipt for it comes back.
3. The house gives no receipt for a reading that it doesn't have, and counts no reading twice.
4. A collector can always afford its planned handover, so its battery never goes flat on duty.
5. Unless it breaks, a collector leaves the job only when a successor has taken its whole backlog, or
   by reporting that it has no successor.
6. The job goes to the neighbor with the most charge, as far as the sensors have heard.
7. The comparison is fair: both runs have the same sensors, costs, breakdowns and seed, and the same
   input always gives the same report.
