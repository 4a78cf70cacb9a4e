Season                      taking turns  fixed collectors  ratio
  rounds run                      12,000            12,000
  visits                              11                11
  batteries changed                  110                22   5.00
  times a sensor went flat             0                24
  readings missed                      0            12,757
  longest silence                     15               951   0.02

Readings
  taken                          132,900           120,143
  reached the house              132,900           102,947   1.29
  still waiting                        0            16,020
  stranded in dead sensors             0             1,176
  mean delay, in rounds             2.06            731.89

Collectors
  elected                            424                 2
  handovers                        2,208                 0
  readings handed over            23,911                 0
  reports of no successor              0                24
    that reached the house             0                22

Messages
  arrived                        630,878           495,583
  lost                            70,362            55,330

Energy, in microjoules
  sensing                      2,658,000         2,402,860
  whispering                   4,746,760         3,878,256
  listening                    3,102,335         2,470,430
  uploading                  108,918,294        25,465,610
  remaining                    2,260,385        10,782,774
  thrown away                 11,314,226                70
  starting charge             23,000,000        23,000,000
  new batteries              110,000,000        22,000,000

A reading is missed in each round when a sensor takes none. "Longest silence" is the most rounds in
a row with no new reading from one sensor. A sensor that breaks counts only until then.

Each sensor, taking turns
  sensor  fate          on duty  heard until   taken  delivered       spent  remaining  changes  longest silence
  basil   running         2,881       12,000  12,000     12,000  10,668,449    106,810       10               15
  chard   running         2,840       12,000  12,000     12,000  10,605,221    111,140       10               15
  chili   running         2,718       12,000  12,000     12,000  10,861,950    120,310       10               15
  dill    running         2,501       12,000  12,000     12,000  10,122,753    107,041       10               15
  fig     running         2,492       12,000  12,000     12,000  10,786,857    102,815       10               15
  kale    broke in 900      128          900     900        900     607,798  1,192,202        0               11
  lemon   running         2,154       12,000  12,000     12,000  10,954,588     85,075       10               15
  melon   running         2,060       12,000  12,000     12,000  10,701,882     93,877       10               15
  mint    running         2,048       12,000  12,000     12,000  11,113,750     81,694       10               15
  okra    running         2,037       12,000  12,000     12,000  11,056,066     77,419       10               15
  pepper  running         1,878       12,000  12,000     12,000  10,941,150     91,207       10               15
  tomato  running         1,917       12,000  12,000     12,000  11,004,925     90,795       10               15

Each sensor, fixed collectors
  sensor  fate            on duty  heard until   taken  delivered       spent  remaining  changes  longest silence
  basil   running               0       11,156  12,000     11,156     810,822  1,189,178        0              895
  chard   running               0       11,156  12,000     11,156     811,271  1,088,729        0              895
  chili   flat in 11,248    2,131       11,156   3,701      3,610  13,199,959          0       11              895
  dill    running               0       11,156  12,000     11,156     811,114    588,886        0              895
  fig     running               0       11,156  12,000     11,156     917,625  1,082,375        0              899
  kale    broke in 900          0          556     900        556      74,102  1,725,898        0              343
  lemon   running               0        9,536  12,000      9,536     933,749  1,066,251        0              943
  melon   running               0        9,648  12,000      9,648     933,130    766,870        0              943
  mint    flat in 11,804    1,214       11,062   7,542      6,801  13,099,971          0       11              943
  okra    running               0        9,344  12,000      9,344     874,735  1,125,265        0              951
  pepper  running               0        9,420  12,000      9,420     874,868  1,025,132        0              943
  tomato  running               0        9,408  12,000      9,408     875,810  1,124,190        0              943
