Life, in rounds                taking turns  fixed collectors  ratio
  first battery flat                      -                 -      -
  half the batteries flat                 -                 -      -
  all sensors heard until                 -                 -      -
  half of them heard until                -                 -      -
  rounds run                            100               100   1.00

Readings
  taken                               1,000             1,000
  reached the house                     999             1,000   1.00
  still waiting                           1                 0
  stranded in dead sensors                0                 0
  mean delay, in rounds                0.32              0.04

Collectors
  elected                               104                 4
  handovers                             486                 0
  readings handed over                    0                 0
  reports of no successor                 0                 0
    that reached the house                0                 0

Messages
  arrived                            12,050             3,793
  lost                                    0                 0

Energy, in microjoules
  sensing                            20,000            20,000
  whispering                        100,870            33,668
  listening                          39,975            15,055
  uploading                       3,354,900         2,055,000
  remaining                 298,696,484,255   298,697,876,277
  starting charge           298,700,000,000   298,700,000,000

A sensor with no collector spends little, so its battery may outlast its usefulness. "Heard until"
is the round of the newest reading that the house got, and its summary leaves out broken sensors.

Each sensor, taking turns
  sensor  fate     on duty  heard until  taken  delivered    spent       remaining
  a       running       48          100    100        100   10,760   1,499,989,240
  b       running       78          100    100        100  400,751   4,399,599,249
  c       running       95          100    100        100  500,510  27,199,499,490
  d       running       49           99    100         99   10,808  28,799,989,192
  e       running       48          100    100        100  274,676  30,399,725,324
  f       running       48          100    100        100  274,751  30,399,725,249
  g       running       96          100    100        100  506,067  35,199,493,933
  h       running       97          100    100        100  519,379  38,399,480,621
  i       running       96          100    100        100  503,256  47,999,496,744
  j       running      100          100    100        100  514,787  54,399,485,213

Each sensor, fixed collectors
  sensor  fate     on duty  heard until  taken  delivered    spent       remaining
  a       running        0          100    100        100    6,205   1,499,993,795
  b       running        0          100    100        100    5,705   4,399,994,295
  c       running       98          100    100        100  512,418  27,199,487,582
  d       running       98          100    100        100  511,418  28,799,488,582
  e       running        0          100    100        100    7,715  30,399,992,285
  f       running        0          100    100        100    7,710  30,399,992,290
  g       running        0          100    100        100    7,210  35,199,992,790
  h       running       99          100    100        100  538,206  38,399,461,794
  i       running        0          100    100        100    6,210  47,999,993,790
  j       running      100          100    100        100  520,926  54,399,479,074
