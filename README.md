# Taking Turns on Uplink

Simulates greenhouse sensors that take turns at the costly job of uploading to the house, and
compares their battery life with keeping the same collectors throughout. Messages get lost, and
sensors break and go flat.

    stet build -o tmp/uplink
    tmp/uplink greenhouses/glasshouse.json
    tmp/uplink greenhouses/glasshouse.json --seed 7 --rounds 200 --trace

The first run's report begins like this, and goes on to readings, handovers, energy and each sensor.

    Life, in rounds             taking turns  fixed collectors  ratio
      first battery flat               2,316               475   4.88
      half the batteries flat          2,428            28,189   0.09
      all sensors heard until          2,119               404   5.25

With fixed collectors most batteries last longer, but only because nobody is left to upload for them.

`--seed` chooses which messages are lost, `--rounds` stops early, and `--trace` first lists every
election, attachment, handover and death. The exit code is 2 for bad input and 3 for lost output.

A run lasts until every sensor has stopped, and keeps unreceipted readings in memory. A thousand
sensors like the sample's take about 25 s and 460 MB, so use `--rounds` with much larger batteries.

## The greenhouse file
Copy [the sample](greenhouses/glasshouse.json). Lengths are in meters, to two places and within 10 km
of the origin. Energy is in whole microjoules, up to 10^12 for a charge and 10^9 for a cost.

| Field | Meaning |
|-|-|
| `house` | Its `x` and `y`. |
| `sensors` | Each one's `name`, `x`, `y`, `charge` and, if it's to break, `breaks_in_round`. |
| `radio.whisper_range` | How far a whisper carries, up to 30 km. |
| `radio.whisper_loss_percent` | The chance that each listener misses a whisper. 0 by default. |
| `radio.upload_loss_percent` | The chance of losing an upload, and again its answer. 0 by default. |
| `costs.sense` | Living for a round and taking a reading. At least 1. |
| `costs.whisper`, `whisper_per_item` | A whisper, and each reading, acknowledgment or receipt in it. |
| `costs.listen` | Hearing a whisper, whoever it's meant for. |
| `costs.upload`, `upload_per_reading` | An upload with its answer, and each reading in it. |
| `costs.upload_per_square_meter` | Added to an upload, times the squared distance to the house. Up to 10^6. |
| `upload_every` | The rounds between uploads, up to 10^6. 4 by default. |
| `margin_percent` | How far a collector's charge may fall behind a neighbor's. 10 by default. |

## A round
Each sensor follows [the same rules](src/sensor.stet), and knows only what it has overheard.
1. It takes a reading, and whispers its new readings to the richest collector in range.
2. When an upload is due, collectors send their backlogs, and the house answers with receipts.
3. Each collector whispers a beacon, which acknowledges reports and passes the receipts on.
4. A sensor with no collector becomes one, unless a richer neighbor is also searching.
5. A collector resigns if it's running low, if it's behind a neighbor by more than the margin, or if
   it has no members and a richer collector is in range. It offers the job and its backlog twice to
   the best successor, and twice to the next best. If nobody accepts, it stays on or, if it's running
   low, tells the house that it has no successor.

## What's proved
These hold for one sensor, or for the house, whatever messages it's given.
- The energy that a sensor has spent and has left add up to its starting charge.
- A collector always has the charge for all its remaining offers and a last upload, with its whole
  backlog. So it never goes flat on duty.
- A collector leaves the job only on hearing an acceptance that's addressed to it, or by sending a
  report of no successor with its whole backlog. Each planned offer carries the whole backlog, and a
  sensor answers an offer only after it has taken the job and all that was offered.
- A sensor lets go of a reading only on hearing a receipt that covers it.
- The house's receipts cover only readings that it has taken in, and it counts each reading once.
- From a list of neighbors, the collector that's chosen has the most charge, and so has the first
  successor among those who qualify. Keeping that list, and who qualifies, are only tested.

## What's only tested
- That the network puts those parts together properly. On generated greenhouses, the rules about
  energy, readings and handovers are checked across all the sensors after every time slot.
- That elections cover every sensor and readings get through, and when a collector chooses to resign.
- That each job is charged the right amount, reading the file, and the report's figures.

The ranges of the file's numbers are checked as it's read, and overflow is checked at run time.
