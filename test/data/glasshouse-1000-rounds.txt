Life, in rounds             taking turns  fixed collectors  ratio
  first battery flat                   -               475      -
  half the batteries flat              -                 -      -
  all sensors heard until              -               404      -
  half of them heard until             -               404      -
  rounds run                       1,000             1,000   1.00

Readings
  taken                           11,900            11,123
  reached the house               11,870             5,759   2.06
  still waiting                       30             4,757
  stranded in dead sensors             0               607
  mean delay, in rounds             2.11              2.04

Collectors
  elected                             12                 2
  handovers                           54                 0
  readings handed over               589                 0
  reports of no successor              0                 2
    that reached the house             0                 2

Messages
  arrived                         61,573            53,534
  lost                             6,818             5,962

Energy, in microjoules
  sensing                        238,000           222,460
  whispering                     409,656           356,694
  listening                      303,480           265,525
  uploading                    9,201,696         4,200,650
  remaining                   12,847,168        17,954,671
  starting charge             23,000,000        23,000,000

A sensor with no collector spends little, so its battery may outlast its usefulness. "Heard until"
is the round of the newest reading that the house got, and its summary leaves out broken sensors.

Each sensor, taking turns
  sensor  fate          on duty  heard until  taken  delivered      spent  remaining
  basil   running           232          996  1,000        996    894,370  1,105,630
  chard   running           207          996  1,000        996    800,922  1,099,078
  chili   running           288          995  1,000        995  1,136,097  1,063,903
  dill    running            44          996  1,000        996    250,058  1,149,942
  fig     running           201          996  1,000        996    931,615  1,068,385
  kale    broke in 900      128          900    900        900    607,798  1,192,202
  lemon   running           200          996  1,000        996  1,014,414    985,586
  melon   running           128          996  1,000        996    692,546  1,007,454
  mint    running           201        1,000  1,000      1,000  1,089,496  1,010,504
  okra    running           176        1,000  1,000      1,000    956,217  1,043,783
  pepper  running           140          999  1,000        999    824,371  1,075,629
  tomato  running           168        1,000  1,000      1,000    954,928  1,045,072

Each sensor, fixed collectors
  sensor  fate          on duty  heard until  taken  delivered      spent  remaining
  basil   running             0          555  1,000        555     72,308  1,927,692
  chard   running             0          556  1,000        556     72,510  1,827,490
  chili   flat in 750       556          556    749        556  2,199,998          2
  dill    running             0          556  1,000        556     72,288  1,327,712
  fig     running             0          556  1,000        556     81,307  1,918,693
  kale    broke in 900        0          556    900        556     74,162  1,725,838
  lemon   running             0          404  1,000        404     79,867  1,920,133
  melon   running             0          404  1,000        404     79,527  1,620,473
  mint    flat in 475       404          404    474        404  2,099,998          2
  okra    running             0          404  1,000        404     71,144  1,928,856
  pepper  running             0          404  1,000        404     71,079  1,828,921
  tomato  running             0          404  1,000        404     71,141  1,928,859
