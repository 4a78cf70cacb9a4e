Events, taking turns
  round 1: mint becomes a collector
  round 2: sage attaches to mint
  round 5: mint wants to resign: a neighbor has much more charge
  round 5: sage takes the job from mint
  round 5: mint hands over to sage, with 2 unsent readings
  round 5: mint gets a new battery, with 764 left in the old one
  round 5: sage keeps its battery, as a spare is too small
  round 6: mint attaches to sage
  round 10: mint gets a new battery, with 20 left in the old one
  round 10: sage keeps its battery, as a spare is too small
  round 15: mint gets a new battery, with 20 left in the old one
  round 15: sage keeps its battery, as a spare is too small
  round 16: sage wants to resign: it's running low
  round 16: sage reports that it has no successor, with 8 unsent readings
  round 17: sage becomes a collector
  round 18: sage wants to resign: it's running low
  round 18: sage reports that it has no successor, with 4 unsent readings
  round 20: mint gets a new battery, with 20 left in the old one
  round 20: sage gets a new battery, with 57 left in the old one

Events, fixed collectors
  round 1: mint becomes a collector
  round 2: sage attaches to mint
  round 5: mint keeps its battery, as a spare is too small
  round 5: sage gets a new battery, with 880 left in the old one
  round 10: mint keeps its battery, as a spare is too small
  round 10: sage gets a new battery, with 20 left in the old one
  round 15: mint wants to resign: it's running low
  round 15: mint reports that it has no successor, with 6 unsent readings
  round 15: mint gets a new battery, with 136 left in the old one
  round 15: mint stays a member, as a spare is too small
  round 15: sage gets a new battery, with 20 left in the old one
  round 20: mint gets a new battery, with 25 left in the old one
  round 20: mint stays a member, as a spare is too small
  round 20: sage gets a new battery, with 24 left in the old one

Season                      taking turns  fixed collectors  ratio
  rounds run                          24                24
  visits                               4                 4
  batteries changed                    5                 6   0.83
  spares too small                     3                 4
  times a sensor went flat             0                 0
  readings missed                      0                 0
  longest silence                      6                 9   0.67

Readings
  taken                               48                48
  reached the house                   36                30   1.20
  still waiting                       12                18
  stranded in dead sensors             0                 0
  mean delay, in rounds             1.39              1.40

Collectors
  elected                              2                 1
  handovers                            1                 0
  readings handed over                 2                 0
  reports of no successor              2                 1
    that reached the house             2                 1

Messages
  arrived                             62                57
  lost                                 0                 0

Energy, in microjoules
  sensing                             48                48
  whispering                         145               131
  listening                            0                 0
  uploading                          970               800
  remaining                           56                56
  thrown away                        881             1,105
  starting charge                  1,900             1,900
  new batteries                      200               240

A reading is missed in each round when a sensor takes none. "Longest silence" is the most rounds in
a row with no new reading from one sensor. A sensor that breaks counts only until then.

Each sensor, taking turns
  sensor  fate     on duty  heard until  taken  delivered  spent  remaining  changes  longest silence
  mint    running        5           18     24         18    308         28        4                6
  sage    running       13           18     24         18    855         28        1                6

Each sensor, fixed collectors
  sensor  fate     on duty  heard until  taken  delivered  spent  remaining  changes  longest silence
  mint    running       15           15     24         15    891         28        2                9
  sage    running        0           15     24         15     88         28        4                9
