Life, in rounds              taking turns  fixed collectors  ratio
  first battery flat                    -                 -      -
  half the batteries flat               -                 -      -
  all sensors heard until               -                 -      -
  half of them heard until              -                 -      -
  rounds run                       90,000            90,000   1.00

Readings
  taken                           270,000           270,000
  reached the house               259,199           259,200   1.00
  still waiting                    10,801            10,800
  stranded in dead sensors              0                 0
  mean delay, in rounds          43199.67          43199.50

Collectors
  elected                          45,001                 2
  handovers                        89,999                 0
  readings handed over            134,998                 0
  reports of no successor               0                 0
    that reached the house              0                 0

Messages
  arrived                         675,000           360,006
  lost                                  0                 0

Energy, in microjoules
  sensing                       5,400,000         5,400,000
  whispering                   15,569,970         8,460,060
  listening                     3,374,990         1,800,010
  uploading                    25,931,190        25,947,220
  remaining                 4,449,723,850     4,458,392,710
  starting charge           4,500,000,000     4,500,000,000

A sensor with no collector spends little, so its battery may outlast its usefulness. "Heard until"
is the round of the newest reading that the house got, and its summary leaves out broken sensors.

Each sensor, taking turns
  sensor  fate     on duty  heard until   taken  delivered       spent      remaining
  a       running   90,000       86,400  90,000     86,400  32,771,189  1,967,228,811
  b       running   44,999       86,400  90,000     86,400   9,224,968  1,490,775,032
  c       running   45,000       86,399  90,000     86,399   8,279,993    991,720,007

Each sensor, fixed collectors
  sensor  fate     on duty  heard until   taken  delivered       spent      remaining
  a       running   90,000       86,400  90,000     86,400  22,421,320  1,977,578,680
  b       running        0       86,400  90,000     86,400   5,580,010  1,494,419,990
  c       running   89,999       86,400  90,000     86,400  13,605,960    986,394,040
