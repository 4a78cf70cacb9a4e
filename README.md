# Taking Turns on Uplink

This program tells a gardener whether battery sensors would last longer if they shared their costliest
job. A sensor can whisper cheaply to its neighbors, but reaching the house takes much more power, so a
few act as collectors and upload everyone's readings. The program simulates a greenhouse twice, once
with the sensors taking turns as collectors and once with the same collectors throughout, and reports
the two runs side by side. In both, messages get lost, and sensors break and go flat.

## Running it
Build the program, and run it on the sample greenhouse of twelve sensors.

    stet build -o tmp/uplink
    tmp/uplink greenhouses/glasshouse.json

Each run lasts until every sensor has stopped. The report begins like this.

    Life, in rounds             taking turns  fixed collectors  ratio
      first battery flat               2,191               475   4.61
      half the batteries flat          2,439            28,189   0.09
      all sensors heard until          2,110               404   5.22

It measures life both by when batteries went flat and by how long the house kept hearing the sensors.
Here the house hears them all for five times as long if they take turns. With fixed collectors most
batteries last longer, but only because nobody is left to upload for them. The report goes on to
readings, handovers, energy and each sensor.

`--seed` chooses which messages are lost, `--rounds` stops early, and `--trace` first lists every
election, attachment, taking of the job, handover, death and change of battery.

    tmp/uplink greenhouses/glasshouse.json --seed 7 --rounds 200 --trace

If a run is stopped while the house could still hear more, its "heard until" summary is a dash. The
table of each sensor still gives the figure so far. The exit code is 2 for bad input and 3 for lost
output.

## Describing a greenhouse
Copy [the sample](greenhouses/glasshouse.json), and change these fields. Lengths are in meters, to two
places and within 10 km of the origin. Energy is in whole microjoules, up to 10^12 for a charge and 10^9
for a cost.

| Field | Meaning |
|-|-|
| `house` | Its `x` and `y`. |
| `sensors` | Each one's `name`, `x`, `y`, `charge` and, if it's to break, `breaks_in_round`. |
| `radio.whisper_range` | How far a whisper carries, up to 30 km. |
| `radio.whisper_loss_percent` | The chance that each listener misses a whisper. 0 by default. |
| `radio.upload_loss_percent` | The chance of losing an upload, and again its answer. 0 by default. |
| `costs.sense` | Living for a round and taking a reading. At least 1. |
| `costs.whisper`, `whisper_per_item` | A whisper, and each reading, acknowledgment or receipt in it. |
| `costs.listen` | Hearing a whisper, whoever it's meant for. |
| `costs.upload`, `upload_per_reading` | An upload with its answer, and each reading in it. |
| `costs.upload_per_square_meter` | Added to an upload, times the squared distance to the house. Up to 10^6. |
| `upload_every` | The rounds between uploads, up to 10^6. 4 by default. |
| `margin_percent` | How far a collector's charge may fall behind a neighbor's, from 1 to 100. 10 by default. |

## What happens in a round
A sensor that isn't a collector is a member, and one that has no collector and may become one is
searching. A collector's backlog is the readings that it holds for the house, and its reserve is the
charge that it keeps back to pay for leaving the job. A sensor is fit to collect if it has that reserve,
and enough besides for a round with an upload. A collector that's no longer fit is running low.

Each sensor follows [the same rules](src/sensor.stet), and knows only what it has overheard.
1. It takes a reading, and whispers its new readings to the richest collector in range, which is the one
   with the most charge.
2. When an upload is due, collectors send their backlogs, and the house answers with receipts.
3. Each collector whispers a beacon, which acknowledges reports and passes the receipts on. Those for
   a backlog that was handed over go back the way that it came.
4. A fit sensor that's searching [stands](src/candidacy.stet), which is to make itself a collector. It
   holds back if it has heard of a collector, or if a richer neighbor is searching too and is fit. It
   waits for each such neighbor only once in a search. A sensor that collectors have failed 16 times
   becomes wary. From then on it stands even if it has heard of one, and stays for the next round, so
   that its own readings are collected.
5. A collector resigns if it's running low, if it's behind a neighbor by more than the margin, or if
   it has no members and a richer collector is in range. It offers the job and its backlog twice to
   the best successor, and twice to the next best. If nobody accepts, it stays on or, if it's running
   low, tells the house that it has no successor.

With fixed collectors, only the first election counts, and a collector keeps the job until it's running
low. [NOTES.md](NOTES.md) has the finer points of these rules.

## Planning a season
To find how often to visit and how many batteries to buy, add `--visit-every` to `--rounds`. Both runs
then last exactly that many rounds, even if every sensor stops.

    tmp/uplink greenhouses/glasshouse.json --rounds 12000 --visit-every 1000

    Season                      taking turns  fixed collectors  ratio
      rounds run                      12,000            12,000
      visits                              11                11
      batteries changed                   55                22   2.50
      times a sensor went flat             0                24
      readings missed                      0            10,238
      longest silence                     15               729   0.02

Taking turns uses more batteries here, but no sensor goes unheard for more than 15 rounds. With
`--visit-every 3000` it uses 33, and the longest silence is 971 rounds.

A visit comes after rounds 1,000, 2,000 and so on, but not after the last. It skips broken sensors, and
changes a battery if the sensor is flat, if it has less than `--change-below` percent of what that
battery held when it went in (0 to 100, and 25 by default), or if the house has heard its report of no
successor since the last visit. What's left in the old battery is thrown away. The sensor keeps
everything else, and a fixed collector that had left the job takes it up again.

In a season, a flat sensor can still break, and a sensor passes on at most 16 of its waiting readings in
a round. A reading is missed in each round when a sensor takes none, and a silence is a run of rounds in
which no new reading of a sensor's reaches the house. The report also gives the energy that was thrown
away and that came in new batteries, and each sensor's changes and longest silence.

A collector in a season also remembers the house's receipts. If a member sends readings that one covers,
the collector repeats the receipt, and doesn't spend its battery on them again.

### Spares of another size
A new battery has the file's charge for its sensor, unless `--spare-charge` gives one size for them all,
in whole microjoules from 1 to 10^12. The sensors still start with the file's charges.

    tmp/uplink greenhouses/glasshouse.json --rounds 12000 --visit-every 1000 --spare-charge 4000000

| Spares | Batteries changed, taking turns | With fixed collectors |
|-|-:|-:|
| Each sensor's charge in the file | 55 | 22 |
| `--spare-charge 4000000` | 33 | 22 |
| `--spare-charge 1000000` | 110 | 22 |

In the report, "starting charge" is still the file's total, and "new batteries" is one spare's charge
for each battery changed.

A collector must always be able to pay for leaving the job. So while a spare holds less than that
reserve, a visit leaves the collector its old battery, and a fixed collector that had left the job gets
the spare but stays a member. In the sample the reserve is 11,000 to 19,000 microjoules, and about 100
more for each unsent reading. The trace tells of each such case, in lines like these.

      round 5: mint keeps its battery, as a spare is too small
      round 15: mint stays a member, as a spare is too small

The report counts both kinds in a row "spares too small", which is left out if it's 0 in both runs. With
`--spare-charge 10000` it's 2 and 22, so the 108 and 22 batteries changed didn't do the job.

## Limits
### Time and memory
Outside a season, the time grows with the charge. The sample with 1,000 times the charge, about a coin
cell each, takes about 35 s and 1 MB. A thousand sensors like the sample's take about 16 s and 30 MB. A
sensor with no collector takes no more memory as it waits, but a collector's backlog does until an upload
is answered. With every upload lost, those coin cells take about 70 MB.

A season's time grows with its rounds, and a million of the sample's take about 5 s and 2 MB. A sensor
whose readings are waiting takes a few more bytes for each time that it was flat.

Rare uploads cost little more time. [Three coin cells](test/data/daily.json) with `upload_every` 86,400
take about 11 s and 55 MB, against 8 s at 1,440. But the time grows with each reading that's sent, and
only its price holds that down. So a run may be very slow if every upload is lost and readings cost
nothing to send. It may also be slow if uploads are rare and `whisper_per_item` is 0, since a huge
backlog can then change hands every few rounds.

### Sensors that go unheard
In a season, a battery that's too small to carry a round of everyone's reports may leave members
unheard, however often it's changed. With `--spare-charge 35000`, five of the sample's sensors are never
heard again after their fixed collector's first battery.

In the few layouts where a sensor has to become wary, it can first go unheard for about 100 rounds.

## What's proved
The compiler proves the claims in this section for every input. The numbers are those of the rules in
[NOTES.md](NOTES.md).

These hold for the whole network, for any greenhouse and seed, in a season or not, whatever is lost and
whoever dies.
- **Energy (1).** What a sensor has spent, has left and has had thrown away adds up to the charge that
  the greenhouse gave it, and a spare's charge for each new battery. Its charge rises only when a visit
  changes its battery.
- **Readings (2, 3).** Each reading that was taken is still with its sensor, with the round that it
  was taken in, or is at the house. A sensor lets go of one only on hearing a receipt, receipts cover
  only what has arrived, even those that a collector remembers and repeats, and the house's count for a
  sensor is the number of different readings that it has.
- **The reserve (4).** A collector always has the charge for all its remaining offers and a last
  upload, with its whole backlog. So it never goes flat on duty, however small the spares.
- **Handovers (5).** Unless it breaks, a collector leaves the job only when a running sensor has the
  job and its whole backlog, or by sending a report of no successor with its whole backlog. That
  report may be lost, and it doesn't show that no neighbor could have taken over.
- **Deaths.** A sensor that has broken never changes again. Nor does one that's flat, unless in a season
  it breaks or gets a new battery. No whisper of a stopped sensor's is delivered, even an acceptance
  that it had ready.
- **Visits (10).** A visit changes the battery of just those unbroken sensors that are flat, below the
  percent, or marked as having reported no successor. The one exception is a collector whose reserve is
  more than a spare holds. A change leaves a sensor's readings and backlog as they were, and a collector
  in its job. Marking the sensors, and the default of 25 percent, are only tested.
- **Spares that are too small.** If a visit leaves a sensor without a battery that it was due, or changes
  a former fixed collector's and leaves it a member, an event says that a spare was too small. That
  there's no such event otherwise, which kind it is, and the report's count are only tested.
- **Seasons.** A season ends at its last round. Visits come only after rounds N, 2N and so on, and never
  after the last. That no visit is left out is only tested.
- **Spares (7).** In both runs, every new battery has `--spare-charge`, or without that option the file's
  charge for its sensor. A spare that's at least the file's charge is never too small for a collector's
  reserve.
- **Losses.** Whispers are put to the whispers' chance of loss. An upload, and then its answer, are
  each put to the uploads'. A chance of 0 loses nothing, and 100 everything.
- **Fairness (7).** Each run is started with the greenhouse, seed, `--rounds` and visits that were
  asked for. The compiler also checks that the runs read no clock, no file and no other source of
  chance.
- **Short runs (8).** Once no running sensor is a collector, or is fit and may stand, then unless
  there's a visit none ever is again, and the house gets no more readings. That the report's dashes
  follow this is only tested.
- **Turns (9).** Whenever a sensor becomes a collector, an event records that it stood, took the job
  or took it up again. Printing the events as the trace is only tested.

These hold for one sensor, whatever messages it's given.
- **The successor (6).** When sensors take turns, a resigning collector's first offer goes to the
  eligible neighbor with the most charge, or the first listed of equals. It makes an offer whenever
  anyone is eligible, as NOTES.md defines that. It goes by the last whisper that it heard from each
  neighbor, which gives that neighbor's charge at the start of the round. It forgets a neighbor after
  four silent rounds.
- **Receipts in a season (11).** It remembers each receipt that the house gives it, through changes of
  job and battery, and takes no reading from a report that one of them covers. Taking the rest, and
  repeating the receipt, are only tested.
- A sensor that says it's searching becomes a collector if the rule for standing says so, and no sensor
  stands otherwise. Of two fit ones that begin to search and hear only each other, just one stands, and
  it isn't the poorer. The rest of that rule is only tested.
- A collector that's unfit starts to resign at its next review. A member attaches to the richest
  collector that it knows of.
- Each reading, whisper, listen and upload is charged exactly its price, by the sensor's own prices.
- A collector uploads its whole backlog whenever that's due and it can pay without its reserve.
- With a new battery, a sensor that remembers being a fixed collector takes up the job again, if that
  battery covers the reserve. That it remembers is only tested. Any other sensor keeps all that it
  knew, and runs as a member unless it has the job.
- Under a season's rules, it reports at most 16 readings at a time, and adds at most 16 of its own to
  its backlog in that slot.

The proofs say what can't go wrong in a round. They don't say that a round gets anything done, or that
every sensor ever finds a collector.

## What's only tested
Tests check the following, on examples and on generated greenhouses. Run them with
`stet test --thorough --scripts`, and the proofs with `stet prove --thorough`.
- Every sensor gets its slots, elections cover every sensor, readings get through, receipts come back,
  overdue readings are passed again, and an offer that can be afforded is accepted.
- The house keeps hearing every fit sensor when they take turns and nothing is lost (12). The tests draw
  rows with slopes of charge, and variants of two layouts where a sensor has to become wary.
- A searching sensor waits for the right neighbors, and becomes wary at the right time.
- Each new battery brings news of every sensor, in small seasons with no losses.
- A fit collector resigns when it should, and its later offers go to the next best successor.
- Messages are lost at the given rates, and separately for each listener. Just the sensors in range hear
  a whisper, and a sensor breaks in its round.
- The same greenhouse and seed give both policies the same prices and breakdowns, and each column of the
  report is its own policy's run.
- The report's figures agree with a plain account of generated runs, and the trace tells each event.
- A season's sensors are given its rules and send their oldest readings first, a flat one breaks on time,
  and missed readings and silences are counted rightly.
- A reading keeps its round on the way to the house, and a sensor with no collector takes no more memory.
  [slow/coin_cells.py](slow/coin_cells.py), which is run by hand, measures a whole run.
- Rare uploads don't slow a run down much. [slow/rare_uploads.py](slow/rare_uploads.py), which is run by
  hand, times a whole run.
- The file is read rightly, each sensor's prices follow from it, and the exit codes are as given above.

## What's checked at run time
The ranges of the file's numbers are checked as it's read. Overflow, indexes, and that no handover
outlasts its round are checked as the program runs, and a failure would stop it.
