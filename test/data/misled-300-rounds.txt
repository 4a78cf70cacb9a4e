Life, in rounds                taking turns  fixed collectors  ratio
  first battery flat                      -                 -      -
  half the batteries flat                 -                 -      -
  all sensors heard until                 -                 -      -
  half of them heard until                -                 -      -
  rounds run                            300               300   1.00

Readings
  taken                               3,600             3,600
  reached the house                   3,597             3,600   1.00
  still waiting                           3                 0
  stranded in dead sensors                0                 0
  mean delay, in rounds                3.20              1.50

Collectors
  elected                               391                 4
  handovers                             911                 0
  readings handed over                2,263                 0
  reports of no successor                 0                 0
    that reached the house                0                 0

Messages
  arrived                            26,686            16,811
  lost                                    0                 0

Energy, in microjoules
  sensing                            72,000            72,000
  whispering                        197,874           118,892
  listening                         127,675            81,055
  uploading                       1,815,300         1,860,000
  remaining                 267,197,787,151   267,197,868,053
  starting charge           267,200,000,000   267,200,000,000

A sensor with no collector spends little, so its battery may outlast its usefulness. "Heard until"
is the round of the newest reading that the house got, and its summary leaves out broken sensors.

Each sensor, taking turns
  sensor  fate     on duty  heard until  taken  delivered    spent       remaining
  a       running       73          298    300        298   79,552   1,799,920,448
  b       running      135          299    300        299   73,403   3,799,926,597
  c       running       90          300    300        300   33,210   5,599,966,790
  d       running       45          300    300        300   38,165   7,999,961,835
  e       running       29          300    300        300   76,038   9,599,923,962
  f       running      134          300    300        300  189,562  20,799,810,438
  g       running      135          300    300        300  122,786  23,999,877,214
  h       running       45          300    300        300  126,610  23,999,873,390
  i       running      164          300    300        300  288,667  35,199,711,333
  j       running       89          300    300        300  115,790  38,399,884,210
  k       running      300          300    300        300  521,810  47,999,478,190
  l       running      300          300    300        300  547,256  47,999,452,744

Each sensor, fixed collectors
  sensor  fate     on duty  heard until  taken  delivered    spent       remaining
  a       running        0          300    300        300   21,605   1,799,978,395
  b       running      298          300    300        300  455,274   3,799,544,726
  c       running        0          300    300        300   23,105   5,599,976,895
  d       running        0          300    300        300   27,610   7,999,972,390
  e       running        0          300    300        300   24,605   9,599,975,395
  f       running        0          300    300        300   23,110  20,799,976,890
  g       running      299          300    300        300  550,514  23,999,449,486
  h       running        0          300    300        300   26,105  23,999,973,895
  i       running        0          300    300        300   21,610  35,199,978,390
  j       running        0          300    300        300   21,605  38,399,978,395
  k       running      300          300    300        300  452,278  47,999,547,722
  l       running      300          300    300        300  484,526  47,999,515,474
