Events, taking turns
  round 1: mint becomes a collector
  round 2: basil attaches to mint
  round 2: sage attaches to mint
  round 2: thyme becomes a collector
  round 13: thyme wants to resign: it's running low
  round 13: sage takes the job from thyme
  round 13: thyme hands over to sage, with 1 unsent reading
  round 14: thyme attaches to sage
  round 14: sage wants to resign: it's running low
  round 14: sage reports that it has no successor, with 3 unsent readings
  round 15: sage goes flat
  round 15: mint wants to resign: it's running low
  round 15: basil takes the job from mint
  round 15: mint hands over to basil, with 0 unsent readings
  round 16: mint attaches to basil
  round 17: thyme goes flat
  round 19: mint goes flat
  round 24: basil wants to resign: it's running low
  round 24: basil reports that it has no successor, with 0 unsent readings
  round 31: basil goes flat

Events, fixed collectors
  round 1: mint becomes a collector
  round 2: basil attaches to mint
  round 2: sage attaches to mint
  round 2: thyme becomes a collector
  round 14: thyme wants to resign: it's running low
  round 14: thyme reports that it has no successor, with 0 unsent readings
  round 15: mint wants to resign: it's running low
  round 15: mint reports that it has no successor, with 3 unsent readings
  round 16: thyme goes flat
  round 18: mint goes flat
  round 20: sage goes flat
  round 54: basil goes flat

Life, in rounds             taking turns  fixed collectors  ratio
  first battery flat                  15                16   0.94
  half the batteries flat             17                18   0.94
  all sensors heard until             14                14   1.00
  half of them heard until            18                15   1.20
  rounds run                          31                54   0.57

Readings
  taken                               77               104
  reached the house                   69                59   1.17
  still waiting                        0                 0
  stranded in dead sensors             8                45
  mean delay, in rounds             0.55              0.54

Collectors
  elected                              2                 2
  handovers                            2                 0
  readings handed over                 1                 0
  reports of no successor              2                 2
    that reached the house             2                 2

Messages
  arrived                            146               131
  lost                                 0                 0

Energy, in microjoules
  sensing                          1,540             2,080
  whispering                         178               180
  listening                        2,180             1,960
  uploading                        1,640             1,340
  remaining                           62                40
  starting charge                  5,600             5,600

A sensor with no collector spends little, so its battery may outlast its usefulness. "Heard until"
is the round of the newest reading that the house got, and its summary leaves out broken sensors.

Each sensor, taking turns
  sensor  fate        on duty  heard until  taken  delivered  spent  remaining
  basil   flat in 31        9           24     30         24  1,481         19
  mint    flat in 19       15           18     17         17  1,882         18
  sage    flat in 15        1           14     14         14  1,085         15
  thyme   flat in 17       12           14     16         14  1,090         10

Each sensor, fixed collectors
  sensor  fate        on duty  heard until  taken  delivered  spent  remaining
  basil   flat in 54        0           15     53         15  1,489         11
  mint    flat in 18       15           15     17         15  1,890         10
  sage    flat in 20        0           15     19         15  1,095          5
  thyme   flat in 16       13           14     15         14  1,086         14
