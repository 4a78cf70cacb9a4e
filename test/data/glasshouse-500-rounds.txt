Life, in rounds             taking turns  fixed collectors  ratio
  first battery flat                   -               475      -
  half the batteries flat              -                 -      -
  all sensors heard until              -                 -      -
  half of them heard until             -                 -      -
  rounds run                         500               500   1.00

Readings
  taken                            6,000             5,974
  reached the house                5,968             5,352   1.12
  still waiting                       32               552
  stranded in dead sensors             0                70
  mean delay, in rounds             1.95              1.88

Collectors
  elected                              6                 2
  handovers                           21                 0
  readings handed over               246                 0
  reports of no successor              0                 1
    that reached the house             0                 1

Messages
  arrived                         31,368            30,803
  lost                             3,447             3,382

Energy, in microjoules
  sensing                        120,000           119,480
  whispering                     206,052           200,662
  listening                      154,605           152,010
  uploading                    4,543,339         3,971,830
  remaining                   17,976,004        18,556,018
  starting charge             23,000,000        23,000,000

A sensor with no collector spends little, so its battery may outlast its usefulness. "Heard until"
is the round of the newest reading that the house got, and its summary leaves out broken sensors.

Each sensor, taking turns
  sensor  fate     on duty  heard until  taken  delivered    spent  remaining
  basil   running      112          500    500        500  421,636  1,578,364
  chard   running       76          500    500        500  317,172  1,582,828
  chili   running      184          500    500        500  723,223  1,476,777
  dill    running        0          500    500        500   37,655  1,362,345
  fig     running      108          500    500        500  491,580  1,508,420
  kale    running       48          500    500        500  238,878  1,561,122
  lemon   running      118          500    500        500  587,619  1,412,381
  melon   running       36          500    500        500  205,962  1,494,038
  mint    running       97          492    500        492  529,781  1,570,219
  okra    running       91          492    500        492  503,114  1,496,886
  pepper  running       76          492    500        492  442,648  1,457,352
  tomato  running       92          492    500        492  524,728  1,475,272

Each sensor, fixed collectors
  sensor  fate         on duty  heard until  taken  delivered      spent  remaining
  basil   running            0          488    500        488     37,501  1,962,499
  chard   running            0          488    500        488     37,668  1,862,332
  chili   running          500          488    500        488  1,952,543    247,457
  dill    running            0          488    500        488     37,445  1,362,555
  fig     running            0          488    500        488     41,891  1,958,109
  kale    running            0          488    500        488     42,053  1,757,947
  lemon   running            0          404    500        404     41,752  1,958,248
  melon   running            0          404    500        404     41,552  1,658,448
  mint    flat in 475      404          404    474        404  2,099,998          2
  okra    running            0          404    500        404     37,209  1,962,791
  pepper  running            0          404    500        404     37,139  1,862,861
  tomato  running            0          404    500        404     37,231  1,962,769
