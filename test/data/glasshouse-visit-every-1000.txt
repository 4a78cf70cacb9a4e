Season                      taking turns  fixed collectors  ratio
  rounds run                      12,000            12,000
  visits                              11                11
  batteries changed                   55                22   2.50
  times a sensor went flat             0                24
  readings missed                      0            10,238
  longest silence                     15               729   0.02

Readings
  taken                          132,900           122,662
  reached the house              132,899           116,674   1.14
  still waiting                        1             5,452
  stranded in dead sensors             0               536
  mean delay, in rounds             2.03            184.02

Collectors
  elected                            303                 2
  handovers                        1,500                 0
  readings handed over            15,367                 0
  reports of no successor              0                24
    that reached the house             0                21

Messages
  arrived                        622,356           513,841
  lost                            69,466            57,315

Energy, in microjoules
  sensing                      2,658,000         2,453,240
  whispering                   4,663,968         4,038,684
  listening                    3,059,225         2,547,525
  uploading                  107,737,546        50,535,030
  remaining                    2,890,304        10,725,421
  thrown away                  7,990,957               100
  starting charge             23,000,000        23,000,000
  new batteries              106,000,000        47,300,000

A reading is missed in each round when a sensor takes none. "Longest silence" is the most rounds in
a row with no new reading from one sensor. A sensor that breaks counts only until then.

Each sensor, taking turns
  sensor  fate          on duty  heard until   taken  delivered       spent  remaining  changes  longest silence
  basil   running         2,980       12,000  12,000     12,000  10,989,876    168,763        5               15
  chard   running         2,779       12,000  12,000     12,000  10,347,175    179,867        5               15
  chili   running         3,120       12,000  12,000     12,000  12,215,669    167,423        5               15
  dill    running         1,785       12,000  12,000     12,000   7,409,708    172,276        5               15
  fig     running         2,538       12,000  12,000     12,000  11,046,366    169,390        5               15
  kale    broke in 900      124          900     900        900     601,659  1,198,341        0                7
  lemon   running         2,179       12,000  12,000     12,000  11,213,834    138,091        5               15
  melon   running         1,826       12,000  12,000     12,000   9,383,916    138,884        5               15
  mint    running         2,190       12,000  12,000     12,000  11,826,371    142,639        5               15
  okra    running         2,074       11,999  12,000     11,999  11,219,441    145,291        5               15
  pepper  running         1,830       12,000  12,000     12,000  10,638,540    131,613        5               15
  tomato  running         1,972       12,000  12,000     12,000  11,226,184    137,726        5               15

Each sensor, fixed collectors
  sensor  fate            on duty  heard until   taken  delivered       spent  remaining  changes  longest silence
  basil   running               0       11,512  12,000     11,512     829,258  1,170,742        0              503
  chard   running               0       11,512  12,000     11,512     829,966  1,070,034        0              503
  chili   flat in 11,550    6,203       11,512   7,758      7,721  26,399,960          4       11              503
  dill    running               0       11,512  12,000     11,512     830,090    569,910        0              503
  fig     running               0       11,512  12,000     11,512     937,225  1,062,775        0              503
  kale    broke in 900          0          564     900        564      74,093  1,725,907        0              335
  lemon   running               0       11,300  12,000     11,300     929,337  1,070,663        0              729
  melon   running               0       11,300  12,000     11,300     929,731    770,269        0              729
  mint    flat in 11,464    3,827       11,300   6,004      5,841  25,199,932          4       11              729
  okra    running               0       11,300  12,000     11,300     872,268  1,127,732        0              729
  pepper  running               0       11,300  12,000     11,300     871,355  1,028,645        0              729
  tomato  running               0       11,300  12,000     11,300     871,264  1,128,736        0              729
