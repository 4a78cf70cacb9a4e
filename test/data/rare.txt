Season                      taking turns  fixed collectors  ratio
  rounds run                      60,000            60,000
  visits                              11                11
  batteries changed                   55                41   1.34
  times a sensor went flat            52                 3
  readings missed                  4,607             3,310
  longest silence                    622             4,999   0.12

Readings
  taken                          656,293           657,590
  reached the house              652,810           272,121   2.40
  still waiting                      794           385,469
  stranded in dead sensors         2,689                 0
  mean delay, in rounds           103.04          13311.71

Collectors
  elected                            167                 2
  handovers                          497                 0
  readings handed over            22,537                 0
  reports of no successor            127                24
    that reached the house           127                24

Messages
  arrived                      3,229,017         3,224,488
  lost                                 0                 0

Energy, in microjoules
  sensing                     13,125,860        13,151,800
  whispering                  22,277,652        20,271,362
  listening                   16,140,060        16,121,815
  uploading                   75,700,679        28,070,940
  remaining                    1,728,790         8,183,323
  thrown away                     26,959        19,700,760
  starting charge             23,000,000        23,000,000
  new batteries              106,000,000        82,500,000

A reading is missed in each round when a sensor takes none. "Longest silence" is the most rounds in
a row with no new reading from one sensor. A sensor that breaks counts only until then.

Each sensor, taking turns
  sensor  fate            on duty  heard until   taken  delivered       spent  remaining  changes  longest silence
  basil   flat in 59,955   13,729       59,667  59,660     59,373  11,995,665         12        5              580
  chard   flat in 59,965   12,989       59,667  59,321     59,024  11,399,960         10        5              580
  chili   flat in 59,892   14,264       59,667  59,591     59,367  13,198,754          1        5              580
  dill    flat in 59,937    6,732       59,667  59,529     59,260   8,394,341          3        5              580
  fig     flat in 59,997   11,121       59,667  59,459     59,130  11,999,960          3        5              580
  kale    broke in 900          0          900     900        900      78,315  1,721,685        0              199
  lemon   flat in 59,920   10,009       59,603  59,522     59,206  11,998,079          0        5              599
  melon   running           6,945       59,603  59,758     59,361  10,199,142        794        5              599
  mint    flat in 59,951   10,380       59,603  59,704     59,357  12,594,832         14        5              622
  okra    running          10,401       59,603  59,479     59,082  11,992,300      6,267        5              622
  pepper  flat in 59,880    9,716       59,603  59,560     59,284  11,396,534          1        5              622
  tomato  flat in 59,948   10,852       59,603  59,810     59,466  11,996,369          0        5              622

Each sensor, fixed collectors
  sensor  fate          on duty  heard until   taken  delivered       spent  remaining  changes  longest silence
  basil   running             0       28,757  60,000     28,757   4,250,520  1,291,232        2            4,999
  chard   running             0       28,757  60,000     28,757   4,250,520  1,191,232        2            4,999
  chili   running         6,481       29,878  57,567     27,445  18,869,072    753,382       11            4,999
  dill    running             0       28,757  60,000     28,757   4,250,520    336,848        3            4,999
  fig     running             0       28,757  60,000     28,757   4,850,520    382,464        2            4,999
  kale    broke in 900        0          900     900        900      78,305  1,721,695        0              199
  lemon   running             0       21,415  60,000     21,415   4,843,656    386,048        2            4,999
  melon   running             0       21,415  60,000     21,415   4,843,656     86,048        2            4,999
  mint    running         3,767       22,550  59,123     21,673  17,761,680    676,230       11            4,999
  okra    running             0       21,415  60,000     21,415   4,539,156    486,048        2            4,999
  pepper  running             0       21,415  60,000     21,415   4,539,156    386,048        2            4,999
  tomato  running             0       21,415  60,000     21,415   4,539,156    486,048        2            4,999
