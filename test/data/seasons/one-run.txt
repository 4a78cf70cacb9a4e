Events, taking turns
  round 1: basil becomes a collector
  round 2: mint attaches to basil
  round 16: basil wants to resign: it's running low
  round 16: basil reports that it has no successor, with 8 unsent readings
  round 20: basil gets a new battery, with 5,634 left in the old one

Events, fixed collectors
  round 1: basil becomes a collector
  round 2: mint attaches to basil
  round 16: basil wants to resign: it's running low
  round 16: basil reports that it has no successor, with 0 unsent readings
  round 20: basil gets a new battery, with 632 left in the old one
  round 20: basil stays a member, as a spare is too small

Season                      taking turns  fixed collectors  ratio
  rounds run                          24                24
  visits                               1                 1
  batteries changed                    1                 1   1.00
  spares too small                     0                 1
  times a sensor went flat             0                 0
  readings missed                      0                 0
  longest silence                      8                 8   1.00

Readings
  taken                               48                48
  reached the house                   32                32   1.00
  still waiting                       16                16
  stranded in dead sensors             0                 0
  mean delay, in rounds             1.50              1.50

Collectors
  elected                              1                 1
  handovers                            0                 0
  readings handed over                 0                 0
  reports of no successor              1                 1
    that reached the house             1                 1

Messages
  arrived                             57                59
  lost                                 0                 0

Energy, in microjoules
  sensing                            960               960
  whispering                       1,540             1,542
  listening                          245               245
  uploading                       23,200            28,200
  remaining                       11,421            11,421
  thrown away                      5,634               632
  starting charge                 39,000            39,000
  new batteries                    4,000             4,000

A reading is missed in each round when a sensor takes none. "Longest silence" is the most rounds in
a row with no new reading from one sensor. A sensor that breaks counts only until then.

Each sensor, taking turns
  sensor  fate     on duty  heard until  taken  delivered   spent  remaining  changes  longest silence
  basil   running       16           16     24         16  24,586      3,780        1                8
  mint    running        0           16     24         16   1,359      7,641        0                8

Each sensor, fixed collectors
  sensor  fate     on duty  heard until  taken  delivered   spent  remaining  changes  longest silence
  basil   running       16           16     24         16  29,588      3,780        1                8
  mint    running        0           16     24         16   1,359      7,641        0                8
