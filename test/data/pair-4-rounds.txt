Life, in rounds             taking turns  fixed collectors  ratio
  first battery flat                   -                 -      -
  half the batteries flat              -                 -      -
  all sensors heard until              -                 -      -
  half of them heard until             -                 -      -
  rounds run                           4                 4   1.00

Readings
  taken                                8                 8
  reached the house                    8                 8   1.00
  still waiting                        0                 0
  stranded in dead sensors             0                 0
  mean delay, in rounds             1.50              1.50

Collectors
  elected                              1                 1
  handovers                            0                 0
  readings handed over                 0                 0
  reports of no successor              0                 0
    that reached the house             0                 0

Messages
  arrived                             11                11
  lost                                 0                 0

Energy, in microjoules
  sensing                             80                80
  whispering                          98                98
  listening                           18                18
  uploading                        2,080             2,080
  remaining                      187,724           187,724
  starting charge                190,000           190,000

A sensor with no collector spends little, so its battery may outlast its usefulness. "Heard until"
is the round of the newest reading that the house got, and its summary leaves out broken sensors.

Each sensor, taking turns
  sensor  fate     on duty  heard until  taken  delivered  spent  remaining
  basil   running        4            4      4          4  2,182     97,818
  mint    running        0            4      4          4     94     89,906

Each sensor, fixed collectors
  sensor  fate     on duty  heard until  taken  delivered  spent  remaining
  basil   running        4            4      4          4  2,182     97,818
  mint    running        0            4      4          4     94     89,906
