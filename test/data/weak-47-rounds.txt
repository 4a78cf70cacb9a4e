Season                         taking turns  fixed collectors  ratio
  rounds run                             47                47
  visits                                  1                 1
  batteries changed                       1                 1   1.00
  times a sensor went flat                0                 0
  readings missed                         0                 0
  longest silence                        18                 3   6.00

Readings
  taken                                 517               517
  reached the house                     516               517   1.00
  still waiting                           1                 0
  stranded in dead sensors                0                 0
  mean delay, in rounds                1.27              0.09

Collectors
  elected                                53                 4
  handovers                             222                 0
  readings handed over                    0                 0
  reports of no successor                 0                 0
    that reached the house                0                 0

Messages
  arrived                             5,832             1,968
  lost                                    0                 0

Energy, in microjoules
  sensing                            10,340            10,340
  whispering                         46,134            17,540
  listening                          20,470             8,050
  uploading                       1,456,600           946,700
  remaining                 303,098,468,614   303,099,019,049
  thrown away                           842             1,321
  starting charge           298,700,003,000   298,700,003,000
  new batteries               4,400,000,000     4,400,000,000

A reading is missed in each round when a sensor takes none. "Longest silence" is the most rounds in
a row with no new reading from one sensor. A sensor that breaks counts only until then.

Each sensor, taking turns
  sensor  fate     on duty  heard until  taken  delivered    spent       remaining  changes  longest silence
  a       running       22           46     47         46    4,972   1,499,995,028        0                5
  b       running       24           47     47         47  111,662   4,399,888,338        0               17
  c       running       42           47     47         47  220,133  27,199,779,867        0                4
  d       running       22           47     47         47    4,989  28,799,995,011        0                4
  e       running       22           47     47         47  125,998  30,399,874,002        0                3
  f       running       21           47     47         47  120,746  30,399,879,254        0                3
  g       running       43           47     47         47  224,372  35,199,775,628        0                3
  h       running       44           47     47         47  233,497  38,399,766,503        0                2
  i       running       43           47     47         47  225,801  47,999,774,199        0                1
  j       running       47           47     47         47  239,452  54,399,760,548        0                1
  k       running        4           47     47         47   21,922   4,399,980,236        1               18

Each sensor, fixed collectors
  sensor  fate     on duty  heard until  taken  delivered    spent       remaining  changes  longest silence
  a       running        0           47     47         47    2,919   1,499,997,081        0                3
  b       running        0           47     47         47    2,919   4,399,997,081        0                3
  c       running       45           47     47         47  238,007  27,199,761,993        0                3
  d       running       45           47     47         47  232,426  28,799,767,574        0                3
  e       running        0           47     47         47    3,634  30,399,996,366        0                2
  f       running        0           47     47         47    3,629  30,399,996,371        0                2
  g       running        0           47     47         47    3,394  35,199,996,606        0                2
  h       running       46           47     47         47  247,660  38,399,752,340        0                2
  i       running        0           47     47         47    2,924  47,999,997,076        0                1
  j       running       47           47     47         47  242,199  54,399,757,801        0                1
  k       running        0           47     47         47    2,919   4,399,998,760        1                3
