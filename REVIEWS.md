# Reviews

## 2027-01-08, at abdb73d

### What was tried
- 6,000 generated greenhouses, in a season and out of one, with ties, empty batteries, breakdowns, total
  loss and spares of all sizes. Each trace was checked against its report, each sensor's energy and the
  reasons for a change of battery. There was no mismatch and no panic.
- About 60,000 more with ample charge, looking for sensors that go unheard. That found the bug below.
- Files that are cut short, doubled, linked or piped, odd names and numbers, bad options, a full disk,
  seasons of a million rounds, and README.md's figures for the sample. All were right, or refused.
- Slips in a copy of the code, to see which the proofs catch. README.md is corrected to match.

### Bug: a healthy sensor goes unheard for thousands of rounds when sensors take turns
Save this as row.json. It has the sample's costs, batteries of up to about a coin cell, and no losses.

    {"house": {"x": -25, "y": 2}, "radio": {"whisper_range": 5},
     "costs": {"sense": 20, "whisper": 30, "whisper_per_item": 2, "listen": 5, "upload": 5000,
               "upload_per_square_meter": 10, "upload_per_reading": 100},
     "sensors": [{"name": "a", "x": 0, "y": 0, "charge": 1900000000},
                 {"name": "b", "x": 4, "y": 0, "charge": 1300000000},
                 {"name": "c", "x": 8, "y": 0, "charge": 900000000},
                 {"name": "d", "x": 10, "y": 0, "charge": 800000000},
                 {"name": "e", "x": 12, "y": 0, "charge": 900000000},
                 {"name": "f", "x": 16, "y": 0, "charge": 1100000000},
                 {"name": "g", "x": 20, "y": 0, "charge": 1900000000}]}

    tmp/main row.json --rounds 10000

**The right answer:** nearly all of d's 10,000 readings reach the house in both runs. Nothing is lost, d
is two meters from c and e, and it has enough charge for tens of thousands of uploads of its own.
SPEC.md has the sensors choose collectors and attach to them, README.md says that elections cover every
sensor and readings get through, and NOTES.md lets only a weak sensor go unheard when they take turns.

**What it did:** taking turns, none of d's readings arrived. With fixed collectors, all 10,000 did. The
trace has no line for d until round 18,118, while c and e each become a collector every other round.

The comparison is then wrong, with no warning:
- With `--rounds 100000 --visit-every 1000`, the longest silence is 78,216 rounds against 3, though no
  battery is ever low.
- Give d a charge of 1,000,000, and run to the end. It goes flat in round 14,287 without ever being
  heard, so "all sensors heard until" is 0 against 16,129.
- Give d `"breaks_in_round": 15000`, and all 15,000 of its readings are lost. Fixed collectors lose none.

It showed in 21 of 20,000 random lossless greenhouses of 12 to 30 sensors with uneven charges. Lost
whispers shorten it: that season's silence is 259 rounds with both losses at 1%, and 39 at 10%.

### For the owner to decide
1. **Should the report say when a visit left a battery in because the spare was too small?** This is the
   open question in NOTES.md, and it makes a small spare look cheaper than it is. The sample with
   `--rounds 12000 --visit-every 1000` takes 108 spares of 10,000 microjoules, but 110 of 20,000. It
   isn't only tiny spares: with `"upload_every": 1000` and `--rounds 12000 --visit-every 900
   --change-below 100`, it takes 140 spares of 500,000, but 143 of 700,000. Neither the report nor the
   trace says that any change was skipped.
2. **With very small spares, should a sensor that has a collector still go unheard?** On the sample with
   `--rounds 60000 --visit-every 1000 --spare-charge 35000`, tomato attaches to a collector after 56 of
   the visits from round 3,000 on, and collectors upload, yet its newest reading at the house is from
   round 2,048. The longest silence is 56,992 rounds, and with spares of 40,000 it's 3,000. This may
   follow from the rules in NOTES.md, where repeats count among a round's 16 readings.
3. **Must a run be quick when every upload is lost and readings cost nothing to send?** Take the sample
   with `upload_loss_percent` 100, and `whisper_per_item` and `upload_per_reading` 0. With 5, 10 and 20
   times the charge it takes 9, 40 and 146 s, so a coin cell would take days. With 40 times the charge,
   either the loss or the free readings alone takes under 2 s.

## 2027-01-08, at 9f0c450

### What was tried
This review looked where the one above didn't. The program is unchanged, so that one's bug is still open.
- Rare uploads, crowded greenhouses and long gaps between visits, with ordinary batteries, in the sample
  and in 3,000 generated seasons. That found bug 1.
- Times of whole runs with `upload_every` from 4 to 86,400, which found bug 2. A thousand sensors that
  all hear each other take about a minute, which fits the number of whispers.
- 30,000 lossless greenhouses with other upload periods and margins, looking for readings that are
  whispered over and over for want of a receipt. None stood out. Three showed the bug above.
- 3,000 greenhouses, some with the house among the sensors, each compared with itself: stopped early,
  turned and moved 9 km, with all costs and charges 200 times as large, and, if nothing is lost or
  breaks, with another seed. All agreed, and no early "heard until" summary broke rule 8.

### Bug 1: in a season, a fixed collector's members are never heard again, however many batteries it gets
Take the sample with both losses at 0, and add `"upload_every": 200`. Save it as rare.json.

    tmp/main rare.json --rounds 60000 --visit-every 5000

**The right answer:** each sensor is heard again after each visit, so the longest silence is about 5,000
rounds at most, as it is with `upload_every` 4 (4,844). Nothing is lost, each visit gives both fixed
collectors a full battery and the job, and one battery can pay for an upload of over 10,000 readings,
which the house answers. SPEC.md has a sensor keep a reading until the receipt comes back, README.md says that
readings get through and receipts come back, and NOTES.md leaves a fixed collector's members unheard only
"until a visit gives it the job again".

**What it did:** with fixed collectors, the house never gets a reading after round 4,128 from lemon,
melon, okra, pepper or tomato, nor after round 9,264 from basil, chard, dill or fig. All nine keep running.
The longest silence is 54,891 rounds against 676, and with `--rounds 600000` it's 594,891, with the same
nine figures for "heard until".

From the second visit on, mint and chili report no successor within 160 rounds of each new battery. After
the last, the trace shows them deliver 10,288 and 10,896 "unsent readings". Only 3,920 of those are new to
the house, and all of these are the collectors' own. So the season buys batteries that bring in nothing
from the members, and the comparison overstates the gain from taking turns, with no warning.

It isn't only this input:
- The sample with its own losses, `"upload_every": 200` and `--rounds 60000 --visit-every 3000` has a
  longest silence of over 44,000 rounds for each seed from 1 to 10.
- It happens with the default `upload_every` too. Take the sample's house, range and costs, no losses, and
  20 sensors of 200,000 each, in four rows of five, half a meter apart from (0, 0). With `--rounds 20000
  --visit-every 1000`, 19 of them are never heard after round 84, though 190 batteries are changed.

Question 2 above looks like the same thing, but this needs no `--spare-charge` and no tiny battery. In the
generated seasons it showed only with fixed collectors.

### Bug 2: three sensors take five minutes, where seconds would do, when uploads are rare
Save this as daily.json. It has about a coin cell each, a reading a second and an upload a day.

    {"house": {"x": -25, "y": 2}, "radio": {"whisper_range": 5}, "upload_every": 86400,
     "costs": {"sense": 20, "whisper": 30, "whisper_per_item": 2, "listen": 5, "upload": 5000,
               "upload_per_square_meter": 10, "upload_per_reading": 100},
     "sensors": [{"name": "a", "x": 0, "y": 0, "charge": 2000000000},
                 {"name": "b", "x": 4, "y": 0, "charge": 1500000000},
                 {"name": "c", "x": 8, "y": 0, "charge": 1000000000}]}

    tmp/main daily.json

**The right answer:** a report in about 10 s. That's the time with `upload_every` 1,440, which has about
as many rounds (9 million taking turns), readings (27 million) and handovers (2 million). README.md
allows periods up to 10^6, and gives 35 s for twelve coin cells.

**What it did:** it took 309 s. The time grows with the period: 31 s at 10,080, and 117 s at 43,200. For a
quick look, `--rounds 200000` takes about 40 s, against 0.4 s at 1,440, with the same 199,999 handovers.
It depends on the layout and on losses: the sample with coin cells plays those rounds in 1 s at 86,400,
and daily.json with both losses at 10% runs to its end in 16 s.
