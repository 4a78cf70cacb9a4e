Season                      taking turns  fixed collectors  ratio
  rounds run                      12,000            12,000
  visits                              11                11
  batteries changed                   55                22   2.50
  times a sensor went flat             0                24
  readings missed                      0            10,513
  longest silence                     15               711   0.02

Readings
  taken                          132,900           122,387
  reached the house              132,899           116,178   1.14
  still waiting                        1             5,499
  stranded in dead sensors             0               710
  mean delay, in rounds             2.04            184.36

Collectors
  elected                            327                 2
  handovers                        1,547                 0
  readings handed over            16,685                 0
  reports of no successor              0                24
    that reached the house             0                23

Messages
  arrived                        622,963           511,005
  lost                            69,543            57,024

Energy, in microjoules
  sensing                      2,658,000         2,447,740
  whispering                   4,669,836         4,029,274
  listening                    3,062,090         2,533,360
  uploading                  108,468,032        50,558,030
  remaining                    2,825,647        10,731,497
  thrown away                  7,316,395                99
  starting charge             23,000,000        23,000,000
  new batteries              106,000,000        47,300,000

A reading is missed in each round when a sensor takes none. "Longest silence" is the most rounds in
a row with no new reading from one sensor. A sensor that breaks counts only until then.

Each sensor, taking turns
  sensor  fate          on duty  heard until   taken  delivered       spent  remaining  changes  longest silence
  basil   running         3,016       12,000  12,000     12,000  11,083,056    179,121        5               15
  chard   running         2,816       12,000  12,000     12,000  10,452,334    178,853        5               15
  chili   running         3,087       12,000  12,000     12,000  12,261,109    160,119        5               15
  dill    running         1,801       11,999  12,000     11,999   7,460,097    177,124        5               15
  fig     running         2,566       12,000  12,000     12,000  11,149,069    161,093        5               15
  kale    broke in 900      128          900     900        900     607,798  1,192,202        0               11
  lemon   running         2,181       12,000  12,000     12,000  11,204,910    126,041        5               15
  melon   running         1,809       12,000  12,000     12,000   9,455,316    136,124        5               15
  mint    running         2,179       12,000  12,000     12,000  11,879,550    136,163        5               15
  okra    running         2,086       12,000  12,000     12,000  11,292,301    126,782        5               15
  pepper  running         1,838       12,000  12,000     12,000  10,697,338    136,259        5               15
  tomato  running         1,989       12,000  12,000     12,000  11,315,080    115,766        5               15

Each sensor, fixed collectors
  sensor  fate            on duty  heard until   taken  delivered       spent  remaining  changes  longest silence
  basil   running               0       11,507  12,000     11,507     831,381  1,168,619        0              519
  chard   running               0       11,508  12,000     11,508     831,036  1,068,964        0              519
  chili   flat in 11,634    6,125       11,508   7,933      7,808  26,399,938          4       11              519
  dill    running               0       11,508  12,000     11,508     830,598    569,402        0              519
  fig     running               0       11,508  12,000     11,508     938,705  1,061,295        0              519
  kale    broke in 900          0          556     900        556      74,102  1,725,898        0              343
  lemon   running               0       11,294  12,000     11,294     927,416  1,072,584        0              711
  melon   running               0       11,294  12,000     11,294     927,189    772,811        0              711
  mint    flat in 11,536    3,824       11,294   5,554      5,313  25,199,958          1       11              711
  okra    running               0       11,294  12,000     11,294     869,258  1,130,742        0              711
  pepper  running               0       11,294  12,000     11,294     869,860  1,030,140        0              711
  tomato  running               0       11,294  12,000     11,294     868,963  1,131,037        0              711
