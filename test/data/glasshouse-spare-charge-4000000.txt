Season                      taking turns  fixed collectors  ratio
  rounds run                      12,000            12,000
  visits                              11                11
  batteries changed                   33                22   1.50
  times a sensor went flat             0                10
  readings missed                      0             1,384
  longest silence                     15               599   0.03

Readings
  taken                          132,900           131,516
  reached the house              132,900           129,821   1.02
  still waiting                        0             1,323
  stranded in dead sensors             0               372
  mean delay, in rounds             2.05             32.01

Collectors
  elected                            192                 2
  handovers                          884                 0
  readings handed over             8,950                 0
  reports of no successor              0                14
    that reached the house             0                13

Messages
  arrived                        615,389           590,635
  lost                            68,692            65,837

Energy, in microjoules
  sensing                      2,658,000         2,630,320
  whispering                   4,595,544         4,415,236
  listening                    3,023,720         2,910,220
  uploading                  108,551,498        88,315,210
  remaining                   25,926,748        10,743,276
  thrown away                 10,244,490         1,985,738
  starting charge             23,000,000        23,000,000
  new batteries              132,000,000        88,000,000

A reading is missed in each round when a sensor takes none. "Longest silence" is the most rounds in
a row with no new reading from one sensor. A sensor that breaks counts only until then.

Each sensor, taking turns
  sensor  fate          on duty  heard until   taken  delivered       spent  remaining  changes  longest silence
  basil   running         2,888       12,000  12,000     12,000  10,632,729  2,296,780        3               15
  chard   running         2,825       12,000  12,000     12,000  10,465,312  2,372,132        3               15
  chili   running         2,732       12,000  12,000     12,000  10,909,874  2,226,930        3               15
  dill    running         2,457       12,000  12,000     12,000   9,856,715  2,478,225        3               15
  fig     running         2,456       12,000  12,000     12,000  10,652,388  2,358,827        3               15
  kale    broke in 900      124          900     900        900     601,659  1,198,341        0                7
  lemon   running         2,113       12,000  12,000     12,000  10,943,557  2,186,941        3               15
  melon   running         2,066       12,000  12,000     12,000  10,665,115  2,159,187        3               15
  mint    running         2,043       12,000  12,000     12,000  11,098,174  2,202,184        3               15
  okra    running         2,034       12,000  12,000     12,000  11,044,717  2,124,417        3               15
  pepper  running         1,857       12,000  12,000     12,000  10,897,525  2,190,989        3               15
  tomato  running         1,947       12,000  12,000     12,000  11,060,997  2,131,795        3               15

Each sensor, fixed collectors
  sensor  fate            on duty  heard until   taken  delivered       spent  remaining  changes  longest silence
  basil   running               0       11,999  12,000     11,999     848,855  1,151,145        0              439
  chard   running               0       12,000  12,000     12,000     849,019  1,050,981        0              439
  chili   running          11,552       12,000  11,733     11,733  44,006,906    208,717       11              439
  dill    running               0       12,000  12,000     12,000     848,773    551,227        0              439
  fig     running               0       12,000  12,000     12,000     956,607  1,043,393        0              439
  kale    broke in 900          0          564     900        564      74,093  1,725,907        0              335
  lemon   running               0       11,736  12,000     11,736     952,407  1,047,593        0              599
  melon   running               0       11,736  12,000     11,736     951,911    748,089        0              599
  mint    flat in 11,773    8,443       11,736  10,883     10,847  46,098,635          4       11              599
  okra    running               0       11,735  12,000     11,735     894,944  1,105,056        0              599
  pepper  running               0       11,736  12,000     11,736     894,348  1,005,652        0              599
  tomato  running               0       11,735  12,000     11,735     894,488  1,105,512        0              599
