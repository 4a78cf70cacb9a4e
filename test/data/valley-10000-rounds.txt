Life, in rounds              taking turns  fixed collectors  ratio
  first battery flat                    -                 -      -
  half the batteries flat               -                 -      -
  all sensors heard until               -                 -      -
  half of them heard until              -                 -      -
  rounds run                       10,000            10,000   1.00

Readings
  taken                            70,000            70,000
  reached the house                69,996            70,000   1.00
  still waiting                         4                 0
  stranded in dead sensors              0                 0
  mean delay, in rounds              2.07              1.50

Collectors
  elected                          10,002                 3
  handovers                        22,497                 0
  readings handed over             49,986                 0
  reports of no successor               0                 0
    that reached the house              0                 0

Messages
  arrived                         287,488           155,005
  lost                                  0                 0

Energy, in microjoules
  sensing                       1,400,000         1,400,000
  whispering                    4,212,274         2,280,078
  listening                     1,337,445           700,025
  uploading                   142,574,600       138,275,000
  remaining                 8,650,475,681     8,657,344,897
  starting charge           8,800,000,000     8,800,000,000

A sensor with no collector spends little, so its battery may outlast its usefulness. "Heard until"
is the round of the newest reading that the house got, and its summary leaves out broken sensors.

Each sensor, taking turns
  sensor  fate     on duty  heard until   taken  delivered       spent      remaining
  a       running   10,000       10,000  10,000     10,000  32,125,228  1,867,874,772
  b       running    5,000       10,000  10,000     10,000  18,222,505  1,281,777,495
  c       running    5,000       10,000  10,000     10,000   1,184,990    898,815,010
  d       running    2,500        9,997  10,000      9,997     957,484    799,042,516
  e       running    4,999        9,999  10,000      9,999   1,184,887    898,815,113
  f       running    4,998       10,000  10,000     10,000  28,725,074  1,071,274,926
  g       running   10,000       10,000  10,000     10,000  67,124,151  1,832,875,849

Each sensor, fixed collectors
  sensor  fate     on duty  heard until   taken  delivered       spent      remaining
  a       running   10,000       10,000  10,000     10,000  30,800,028  1,869,199,972
  b       running        0       10,000  10,000     10,000     620,010  1,299,379,990
  c       running    9,999       10,000  10,000     10,000  43,525,022    856,474,978
  d       running        0       10,000  10,000     10,000     620,005    799,379,995
  e       running        0       10,000  10,000     10,000     670,005    899,329,995
  f       running        0       10,000  10,000     10,000     620,005  1,099,379,995
  g       running   10,000       10,000  10,000     10,000  65,800,028  1,834,199,972
