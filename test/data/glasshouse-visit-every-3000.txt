Season                      taking turns  fixed collectors  ratio
  rounds run                      12,000            12,000
  visits                               3                 3
  batteries changed                   33                 6   5.50
  times a sensor went flat            44                 8
  readings missed                 26,703            19,199
  longest silence                    943             2,856   0.33

Readings
  taken                          106,197           113,701
  reached the house              103,021            71,375   1.44
  still waiting                        0            41,536
  stranded in dead sensors         3,176               790
  mean delay, in rounds            76.39           1877.23

Collectors
  elected                            330                 2
  handovers                        1,426                 0
  readings handed over            15,316                 0
  reports of no successor             10                 8
    that reached the house            10                 8

Messages
  arrived                        489,792           438,851
  lost                            54,653            48,889

Energy, in microjoules
  sensing                      2,123,940         2,274,020
  whispering                   3,726,928         3,603,204
  listening                    2,412,345         2,189,535
  uploading                   77,144,263        16,839,100
  remaining                    1,192,288        10,994,132
  thrown away                        236                 9
  starting charge             23,000,000        23,000,000
  new batteries               63,600,000        12,900,000

A reading is missed in each round when a sensor takes none. "Longest silence" is the most rounds in
a row with no new reading from one sensor. A sensor that breaks counts only until then.

Each sensor, taking turns
  sensor  fate            on duty  heard until   taken  delivered      spent  remaining  changes  longest silence
  basil   flat in 11,119    2,122       11,088   9,190      9,160  7,999,960          4        3              912
  chard   flat in 11,096    2,016       11,088   9,220      9,213  7,599,977          2        3              912
  chili   flat in 11,413    2,066       11,088   9,600      9,276  8,799,962         14        3              912
  dill    flat in 11,411    1,328       11,088   9,355      9,033  5,599,955         16        3              912
  fig     flat in 11,243    1,796       11,088   9,017      8,863  7,999,986          9        3              912
  kale    broke in 900        128          900     900        900    607,798  1,192,202        0               11
  lemon   flat in 11,278    1,558       11,076   9,467      9,266  7,999,981          3        3              923
  melon   flat in 11,480    1,284       11,062   9,682      9,265  6,799,979          3        3              938
  mint    flat in 11,564    1,427       11,062   9,809      9,308  8,399,944         19        3              943
  okra    flat in 11,461    1,442       11,062   9,874      9,476  7,999,958         14        3              943
  pepper  flat in 11,553    1,291       11,057  10,182      9,687  7,599,988          2        3              943
  tomato  flat in 11,390    1,373       11,062   9,901      9,574  7,999,988          0        3              943

Each sensor, fixed collectors
  sensor  fate           on duty  heard until   taken  delivered      spent  remaining  changes  longest silence
  basil   running              0        8,484  12,000      8,484    800,424  1,199,576        0            2,795
  chard   running              0        8,580  12,000      8,580    800,671  1,099,329        0            2,795
  chili   flat in 9,576    1,253        9,212   2,796      2,433  8,799,992          1        3            2,795
  dill    running              0        8,724  12,000      8,724    800,919    599,081        0            2,795
  fig     running              0        8,596  12,000      8,596    908,534  1,091,466        0            2,795
  kale    broke in 900         0          556     900        556     74,102  1,725,898        0              343
  lemon   running              0        6,672  12,000      6,672    899,127  1,100,873        0            2,856
  melon   running              0        6,404  12,000      6,404    898,935    801,065        0            2,856
  mint    flat in 9,248      878        9,164   2,005      1,922  8,399,994          4        3            2,852
  okra    running              0        6,580  12,000      6,580    841,577  1,158,423        0            2,856
  pepper  running              0        5,988  12,000      5,988    840,342  1,059,658        0            2,856
  tomato  running              0        6,436  12,000      6,436    841,242  1,158,758        0            2,856
