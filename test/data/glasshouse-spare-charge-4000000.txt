Season                      taking turns  fixed collectors  ratio
  rounds run                      12,000            12,000
  visits                              11                11
  batteries changed                   33                22   1.50
  times a sensor went flat             0                12
  readings missed                      0             1,975
  longest silence                     15               599   0.03

Readings
  taken                          132,900           130,925
  reached the house              132,898           129,037   1.03
  still waiting                        2             1,315
  stranded in dead sensors             0               573
  mean delay, in rounds             2.06             32.39

Collectors
  elected                            199                 2
  handovers                          895                 0
  readings handed over             9,119                 0
  reports of no successor              0                14
    that reached the house             0                14

Messages
  arrived                        615,734           585,223
  lost                            68,728            65,271

Energy, in microjoules
  sensing                      2,658,000         2,618,500
  whispering                   4,598,826         4,399,078
  listening                    3,025,610         2,883,585
  uploading                  109,184,363        88,566,250
  remaining                   25,734,570        10,745,984
  thrown away                  9,798,631         1,786,603
  starting charge             23,000,000        23,000,000
  new batteries              132,000,000        88,000,000

A reading is missed in each round when a sensor takes none. "Longest silence" is the most rounds in
a row with no new reading from one sensor. A sensor that breaks counts only until then.

Each sensor, taking turns
  sensor  fate          on duty  heard until   taken  delivered       spent  remaining  changes  longest silence
  basil   running         2,887       12,000  12,000     12,000  10,740,236  2,226,515        3               15
  chard   running         2,750       12,000  12,000     12,000  10,400,262  2,474,158        3               15
  chili   running         2,730       12,000  12,000     12,000  10,923,169  2,243,772        3               15
  dill    running         2,506       12,000  12,000     12,000  10,145,480  2,277,157        3               15
  fig     running         2,506       11,998  12,000     11,998  10,783,460  2,285,766        3               15
  kale    broke in 900      128          900     900        900     607,798  1,192,202        0               11
  lemon   running         2,106       12,000  12,000     12,000  10,921,883  2,216,411        3               15
  melon   running         2,062       12,000  12,000     12,000  10,713,988  2,164,353        3               15
  mint    running         2,028       12,000  12,000     12,000  11,124,765  2,217,915        3               15
  okra    running         2,050       12,000  12,000     12,000  11,166,918  2,046,714        3               15
  pepper  running         1,874       12,000  12,000     12,000  10,906,739  2,188,682        3               15
  tomato  running         1,931       12,000  12,000     12,000  11,032,101  2,200,925        3               15

Each sensor, fixed collectors
  sensor  fate            on duty  heard until   taken  delivered       spent  remaining  changes  longest silence
  basil   running               0       12,000  12,000     12,000     850,372  1,149,628        0              447
  chard   running               0       12,000  12,000     12,000     849,986  1,050,014        0              447
  chili   running          11,549       12,000  11,753     11,753  44,211,183    205,898       11              447
  dill    running               0       12,000  12,000     12,000     849,899    550,101        0              447
  fig     running               0       12,000  12,000     12,000     957,740  1,042,260        0              447
  kale    broke in 900          0          556     900        556      74,102  1,725,898        0              343
  lemon   running               0       11,737  12,000     11,737     950,917  1,049,083        0              599
  melon   running               0       11,737  12,000     11,737     949,878    750,122        0              599
  mint    flat in 11,967    8,360       11,737  10,272     10,043  46,096,314          2       11              599
  okra    running               0       11,737  12,000     11,737     892,631  1,107,369        0              599
  pepper  running               0       11,737  12,000     11,737     891,742  1,008,258        0              599
  tomato  running               0       11,737  12,000     11,737     892,649  1,107,351        0              599
