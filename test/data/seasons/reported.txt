Events, taking turns
  round 1: fern becomes a collector
  round 2: ivy attaches to fern
  round 12: fern wants to resign: it's running low
  round 12: fern reports that it has no successor, with 4 unsent readings
  round 14: fern gets a new battery, with 112 left in the old one
  round 15: fern becomes a collector
  round 16: ivy attaches to fern

Events, fixed collectors
  round 1: fern becomes a collector
  round 2: ivy attaches to fern
  round 12: fern wants to resign: it's running low
  round 12: fern reports that it has no successor, with 0 unsent readings
  round 14: fern gets a new battery, with 11 left in the old one
  round 14: fern takes up the job again
  round 16: ivy attaches to fern

Season                      taking turns  fixed collectors  ratio
  rounds run                          24                24
  visits                               1                 1
  batteries changed                    1                 1   1.00
  times a sensor went flat             0                 0
  readings missed                      0                 0
  longest silence                      3                 3   1.00

Readings
  taken                               48                48
  reached the house                   48                48   1.00
  still waiting                        0                 0
  stranded in dead sensors             0                 0
  mean delay, in rounds             0.67              0.67

Collectors
  elected                              2                 1
  handovers                            0                 0
  readings handed over                 0                 0
  reports of no successor              1                 1
    that reached the house             1                 1

Messages
  arrived                             72                73
  lost                                 0                 0

Energy, in microjoules
  sensing                            192               192
  whispering                         155               154
  listening                           50                49
  uploading                        1,244             1,344
  remaining                          247               250
  thrown away                        112                11
  starting charge                  1,100             1,100
  new batteries                      900               900

A reading is missed in each round when a sensor takes none. "Longest silence" is the most rounds in
a row with no new reading from one sensor. A sensor that breaks counts only until then.

Each sensor, taking turns
  sensor  fate     on duty  heard until  taken  delivered  spent  remaining  changes  longest silence
  fern    running       22           24     24         24  1,446        242        1                3
  ivy     running        0           24     24         24    195          5        0                3

Each sensor, fixed collectors
  sensor  fate     on duty  heard until  taken  delivered  spent  remaining  changes  longest silence
  fern    running       22           24     24         24  1,545        244        1                3
  ivy     running        0           24     24         24    194          6        0                3
