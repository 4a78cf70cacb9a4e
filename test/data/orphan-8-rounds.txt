Events, taking turns
  round 1: basil becomes a collector
  round 2: mint attaches to basil
  round 6: basil breaks

Events, fixed collectors
  round 1: basil becomes a collector
  round 2: mint attaches to basil
  round 6: basil breaks

Life, in rounds             taking turns  fixed collectors  ratio
  first battery flat                   -                 -      -
  half the batteries flat              -                 -      -
  all sensors heard until              -                 4      -
  half of them heard until             -                 4      -
  rounds run                           8                 8   1.00

Readings
  taken                               14                14
  reached the house                    8                 8   1.00
  still waiting                        4                 4
  stranded in dead sensors             2                 2
  mean delay, in rounds             1.50              1.50

Collectors
  elected                              1                 1
  handovers                            0                 0
  readings handed over                 0                 0
  reports of no successor              0                 0
    that reached the house             0                 0

Messages
  arrived                             15                15
  lost                                 0                 0

Energy, in microjoules
  sensing                            140               140
  whispering                         165               165
  listening                           26                26
  uploading                        2,080             2,080
  remaining                      187,589           187,589
  starting charge                190,000           190,000

A sensor with no collector spends little, so its battery may outlast its usefulness. "Heard until"
is the round of the newest reading that the house got, and its summary leaves out broken sensors.

Each sensor, taking turns
  sensor  fate        on duty  heard until  taken  delivered  spent  remaining
  basil   broke in 6        6            4      6          4  2,228     97,772
  mint    running           0            4      8          4    183     89,817

Each sensor, fixed collectors
  sensor  fate        on duty  heard until  taken  delivered  spent  remaining
  basil   broke in 6        6            4      6          4  2,228     97,772
  mint    running           0            4      8          4    183     89,817
