# Reviews

## 2027-01-08, at abdb73d

### What was tried
- 6,000 generated greenhouses, in a season and out of one, with ties, empty batteries, breakdowns, total
  loss and spares of all sizes. Each trace was checked against its report, each sensor's energy and the
  reasons for a change of battery. There was no mismatch and no panic.
- About 60,000 more with ample charge, looking for sensors that go unheard. That found the bug below.
- Files that are cut short, doubled, linked or piped, odd names and numbers, bad options, a full disk,
  seasons of a million rounds, and README.md's figures for the sample. All were right, or refused.
- Slips in a copy of the code, to see which the proofs catch. README.md is corrected to match.

### Bug: a healthy sensor goes unheard for thousands of rounds when sensors take turns
Save this as row.json. It has the sample's costs, batteries of up to about a coin cell, and no losses.

    {"house": {"x": -25, "y": 2}, "radio": {"whisper_range": 5},
     "costs": {"sense": 20, "whisper": 30, "whisper_per_item": 2, "listen": 5, "upload": 5000,
               "upload_per_square_meter": 10, "upload_per_reading": 100},
     "sensors": [{"name": "a", "x": 0, "y": 0, "charge": 1900000000},
                 {"name": "b", "x": 4, "y": 0, "charge": 1300000000},
                 {"name": "c", "x": 8, "y": 0, "charge": 900000000},
                 {"name": "d", "x": 10, "y": 0, "charge": 800000000},
                 {"name": "e", "x": 12, "y": 0, "charge": 900000000},
                 {"name": "f", "x": 16, "y": 0, "charge": 1100000000},
                 {"name": "g", "x": 20, "y": 0, "charge": 1900000000}]}

    tmp/main row.json --rounds 10000

**The right answer:** nearly all of d's 10,000 readings reach the house in both runs. Nothing is lost, d
is two meters from c and e, and it has enough charge for tens of thousands of uploads of its own.
SPEC.md has the sensors choose collectors and attach to them, README.md says that elections cover every
sensor and readings get through, and NOTES.md lets only a weak sensor go unheard when they take turns.

**What it did:** taking turns, none of d's readings arrived. With fixed collectors, all 10,000 did. The
trace has no line for d until round 18,118, while c and e each become a collector every other round.

The comparison is then wrong, with no warning:
- With `--rounds 100000 --visit-every 1000`, the longest silence is 78,216 rounds against 3, though no
  battery is ever low.
- Give d a charge of 1,000,000, and run to the end. It goes flat in round 14,287 without ever being
  heard, so "all sensors heard until" is 0 against 16,129.
- Give d `"breaks_in_round": 15000`, and all 15,000 of its readings are lost. Fixed collectors lose none.

It showed in 21 of 20,000 random lossless greenhouses of 12 to 30 sensors with uneven charges. Lost
whispers shorten it: that season's silence is 259 rounds with both losses at 1%, and 39 at 10%.

### For the owner to decide
1. **Should the report say when a visit left a battery in because the spare was too small?** This is the
   open question in NOTES.md, and it makes a small spare look cheaper than it is. The sample with
   `--rounds 12000 --visit-every 1000` takes 108 spares of 10,000 microjoules, but 110 of 20,000. It
   isn't only tiny spares: with `"upload_every": 1000` and `--rounds 12000 --visit-every 900
   --change-below 100`, it takes 140 spares of 500,000, but 143 of 700,000. Neither the report nor the
   trace says that any change was skipped.
2. **With very small spares, should a sensor that has a collector still go unheard?** On the sample with
   `--rounds 60000 --visit-every 1000 --spare-charge 35000`, tomato attaches to a collector after 56 of
   the visits from round 3,000 on, and collectors upload, yet its newest reading at the house is from
   round 2,048. The longest silence is 56,992 rounds, and with spares of 40,000 it's 3,000. This may
   follow from the rules in NOTES.md, where repeats count among a round's 16 readings.
3. **Must a run be quick when every upload is lost and readings cost nothing to send?** Take the sample
   with `upload_loss_percent` 100, and `whisper_per_item` and `upload_per_reading` 0. With 5, 10 and 20
   times the charge it takes 9, 40 and 146 s, so a coin cell would take days. With 40 times the charge,
   either the loss or the free readings alone takes under 2 s.
