Season                      taking turns  fixed collectors  ratio
  rounds run                      12,000            12,000
  visits                              11                11
  batteries changed                   55                22   2.50
  times a sensor went flat             0                24
  readings missed                      0            10,238
  longest silence                     15               729   0.02

Readings
  taken                          132,900           122,662
  reached the house              132,898           116,674   1.14
  still waiting                        2             5,452
  stranded in dead sensors             0               536
  mean delay, in rounds             2.04            184.02

Collectors
  elected                            306                 2
  handovers                        1,511                 0
  readings handed over            15,396                 0
  reports of no successor              0                24
    that reached the house             0                21

Messages
  arrived                        622,559           513,841
  lost                            69,490            57,315

Energy, in microjoules
  sensing                      2,658,000         2,453,240
  whispering                   4,666,398         4,038,684
  listening                    3,060,265         2,547,525
  uploading                  108,032,733        50,535,030
  remaining                    2,604,107        10,725,421
  thrown away                  7,978,497               100
  starting charge             23,000,000        23,000,000
  new batteries              106,000,000        47,300,000

A reading is missed in each round when a sensor takes none. "Longest silence" is the most rounds in
a row with no new reading from one sensor. A sensor that breaks counts only until then.

Each sensor, taking turns
  sensor  fate          on duty  heard until   taken  delivered       spent  remaining  changes  longest silence
  basil   running         2,982       12,000  12,000     12,000  11,016,478    142,960        5               15
  chard   running         2,814       12,000  12,000     12,000  10,403,016    135,761        5               15
  chili   running         3,118       12,000  12,000     12,000  12,234,638    154,477        5               15
  dill    running         1,773       12,000  12,000     12,000   7,428,845    143,433        5               15
  fig     running         2,556       11,999  12,000     11,999  11,086,783    142,231        5               15
  kale    broke in 900      124          900     900        900     601,659  1,198,341        0                7
  lemon   running         2,177       12,000  12,000     12,000  11,223,260    115,956        5               15
  melon   running         1,813       12,000  12,000     12,000   9,400,097    123,606        5               15
  mint    running         2,209       12,000  12,000     12,000  11,863,540    106,679        5               15
  okra    running         2,083       12,000  12,000     12,000  11,251,156    107,074        5               15
  pepper  running         1,833       11,999  12,000     11,999  10,655,983    119,174        5               15
  tomato  running         1,975       12,000  12,000     12,000  11,251,941    114,415        5               15

Each sensor, fixed collectors
  sensor  fate            on duty  heard until   taken  delivered       spent  remaining  changes  longest silence
  basil   running               0       11,512  12,000     11,512     829,258  1,170,742        0              503
  chard   running               0       11,512  12,000     11,512     829,966  1,070,034        0              503
  chili   flat in 11,550    6,203       11,512   7,758      7,721  26,399,960          4       11              503
  dill    running               0       11,512  12,000     11,512     830,090    569,910        0              503
  fig     running               0       11,512  12,000     11,512     937,225  1,062,775        0              503
  kale    broke in 900          0          564     900        564      74,093  1,725,907        0              335
  lemon   running               0       11,300  12,000     11,300     929,337  1,070,663        0              729
  melon   running               0       11,300  12,000     11,300     929,731    770,269        0              729
  mint    flat in 11,464    3,827       11,300   6,004      5,841  25,199,932          4       11              729
  okra    running               0       11,300  12,000     11,300     872,268  1,127,732        0              729
  pepper  running               0       11,300  12,000     11,300     871,355  1,028,645        0              729
  tomato  running               0       11,300  12,000     11,300     871,264  1,128,736        0              729
