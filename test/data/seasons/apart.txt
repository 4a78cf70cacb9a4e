Events, taking turns
  round 1: fern becomes a collector
  round 1: ivy becomes a collector
  round 6: ivy gets a new battery, with 748 left in the old one
  round 12: fern gets a new battery, with 450 left in the old one
  round 12: ivy gets a new battery, with 698 left in the old one

Events, fixed collectors
  round 1: fern becomes a collector
  round 1: ivy becomes a collector
  round 6: ivy gets a new battery, with 748 left in the old one
  round 12: fern gets a new battery, with 450 left in the old one
  round 12: ivy gets a new battery, with 698 left in the old one

Season                      taking turns  fixed collectors  ratio
  rounds run                          18                18
  visits                               2                 2
  batteries changed                    3                 3   1.00
  times a sensor went flat             0                 0
  readings missed                      0                 0
  longest silence                      3                 3   1.00

Readings
  taken                               36                36
  reached the house                   32                32   1.00
  still waiting                        4                 4
  stranded in dead sensors             0                 0
  mean delay, in rounds             1.50              1.50

Collectors
  elected                              2                 2
  handovers                            0                 0
  readings handed over                 0                 0
  reports of no successor              0                 0
    that reached the house             0                 0

Messages
  arrived                             16                16
  lost                                 0                 0

Energy, in microjoules
  sensing                            720               720
  whispering                         380               380
  listening                            0                 0
  uploading                          480               480
  remaining                        1,518             1,518
  thrown away                      1,896             1,896
  starting charge                  1,998             1,998
  new batteries                    2,996             2,996

A reading is missed in each round when a sensor takes none. "Longest silence" is the most rounds in
a row with no new reading from one sensor. A sensor that breaks counts only until then.

Each sensor, taking turns
  sensor  fate     on duty  heard until  taken  delivered  spent  remaining  changes  longest silence
  fern    running       18           16     18         16    790        760        1                3
  ivy     running       18           16     18         16    790        758        2                3

Each sensor, fixed collectors
  sensor  fate     on duty  heard until  taken  delivered  spent  remaining  changes  longest silence
  fern    running       18           16     18         16    790        760        1                3
  ivy     running       18           16     18         16    790        758        2                3
