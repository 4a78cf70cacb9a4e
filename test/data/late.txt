Life, in rounds             taking turns  fixed collectors  ratio
  first battery flat                 849               346   2.45
  half the batteries flat            853               865   0.99
  all sensors heard until            337                 0      -
  half of them heard until           400               256   1.56
  rounds run                       1,368             7,367   0.19

Readings
  taken                            3,067             8,575
  reached the house                1,137               512   2.22
  still waiting                        0                 0
  stranded in dead sensors         1,930             8,063
  mean delay, in rounds            22.37              7.50

Collectors
  elected                              1                 1
  handovers                            2                 0
  readings handed over                 5                 0
  reports of no successor              1                 1
    that reached the house             1                 1

Messages
  arrived                          3,458             2,452
  lost                                 0                 0

Energy, in microjoules
  sensing                         30,670            85,750
  whispering                      32,038            86,278
  listening                        6,812             4,836
  uploading                      299,470           192,120
  remaining                           10                16
  starting charge                369,000           369,000

A sensor with no collector spends little, so its battery may outlast its usefulness. "Heard until"
is the round of the newest reading that the house got, and its summary leaves out broken sensors.

Each sensor, taking turns
  sensor  fate           on duty  heard until  taken  delivered    spent  remaining
  basil   flat in 853        240          400    852        400  199,995          5
  mint    flat in 1,368      160          400  1,367        400  149,998          2
  sage    flat in 849          0          337    848        337   18,997          3

Each sensor, fixed collectors
  sensor  fate           on duty  heard until  taken  delivered    spent  remaining
  basil   flat in 346        256          256    345        256  199,991          9
  mint    flat in 7,367        0          256  7,366        256  149,995          5
  sage    flat in 865          0            0    864          0   18,998          2
