Events, taking turns
  round 1: fern becomes a collector
  round 6: fern gets a new battery, with 400 left in the old one
  round 18: fern gets a new battery, with 800 left in the old one

Events, fixed collectors
  round 1: fern becomes a collector
  round 6: fern gets a new battery, with 400 left in the old one
  round 18: fern gets a new battery, with 800 left in the old one

Season                      taking turns  fixed collectors  ratio
  rounds run                          22                22
  visits                              10                10
  batteries changed                    2                 2   1.00
  times a sensor went flat             0                 0
  readings missed                      0                 0
  longest silence                      1                 1   1.00

Readings
  taken                               22                22
  reached the house                   22                22   1.00
  still waiting                        0                 0
  stranded in dead sensors             0                 0
  mean delay, in rounds             0.50              0.50

Collectors
  elected                              1                 1
  handovers                            0                 0
  readings handed over                 0                 0
  reports of no successor              0                 0
    that reached the house             0                 0

Messages
  arrived                             22                22
  lost                                 0                 0

Energy, in microjoules
  sensing                          2,200             2,200
  whispering                           0                 0
  listening                            0                 0
  uploading                            0                 0
  remaining                        1,600             1,600
  thrown away                      1,200             1,200
  starting charge                  1,000             1,000
  new batteries                    4,000             4,000

A reading is missed in each round when a sensor takes none. "Longest silence" is the most rounds in
a row with no new reading from one sensor. A sensor that breaks counts only until then.

Each sensor, taking turns
  sensor  fate     on duty  heard until  taken  delivered  spent  remaining  changes  longest silence
  fern    running       22           22     22         22  2,200      1,600        2                1

Each sensor, fixed collectors
  sensor  fate     on duty  heard until  taken  delivered  spent  remaining  changes  longest silence
  fern    running       22           22     22         22  2,200      1,600        2                1
