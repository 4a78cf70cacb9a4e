Season                      taking turns  fixed collectors  ratio
  rounds run                      12,000            12,000
  visits                              11                11
  batteries changed                  108                22   4.91
  spares too small                     2                22
  times a sensor went flat           110                24
  readings missed                 94,351            19,514
  longest silence                  9,985            11,596   0.86

Readings
  taken                           38,549           113,386
  reached the house               23,190             5,808   3.99
  still waiting                        0           103,724
  stranded in dead sensors        15,359             3,854
  mean delay, in rounds             2.07              1.86

Collectors
  elected                             76                 2
  handovers                          303                 0
  readings handed over             3,171                 0
  reports of no successor              2                 2
    that reached the house             2                 2

Messages
  arrived                        179,968           436,279
  lost                            20,097            48,590

Energy, in microjoules
  sensing                        770,980         2,267,720
  whispering                   1,278,106         3,424,334
  listening                      890,365         2,179,025
  uploading                   18,739,119         4,191,640
  remaining                    1,198,381        11,157,186
  thrown away                  1,203,049                95
  starting charge             23,000,000        23,000,000
  new batteries                1,080,000           220,000

A reading is missed in each round when a sensor takes none. "Longest silence" is the most rounds in
a row with no new reading from one sensor. A sensor that breaks counts only until then.

Each sensor, taking turns
  sensor  fate            on duty  heard until  taken  delivered      spent  remaining  changes  longest silence
  basil   flat in 11,150      501        2,040  3,486      2,040  1,936,743         10       10            9,960
  chard   flat in 11,150      501        2,040  3,487      2,040  1,989,954          5        9            9,960
  chili   flat in 11,149      523        2,040  3,485      2,040  2,145,189          0       10            9,960
  dill    flat in 11,150      290        2,040  3,482      2,040  1,354,549          0       10            9,960
  fig     flat in 11,130      435        2,040  3,299      2,040  1,952,007         15       10            9,960
  kale    broke in 900        124          900    900        900    601,659  1,198,341        0                7
  lemon   flat in 11,132      367        2,015  3,302      2,015  1,977,789          0       10            9,985
  melon   flat in 11,132      307        2,015  3,302      2,015  1,672,586          0       10            9,985
  mint    flat in 11,140      370        2,015  3,395      2,015  2,091,781         10       10            9,985
  okra    flat in 11,140      350        2,015  3,393      2,015  1,982,492          0       10            9,985
  pepper  flat in 11,141      325        2,015  3,623      2,015  1,989,954          0        9            9,985
  tomato  flat in 11,141      329        2,015  3,395      2,015  1,983,867          0       10            9,985

Each sensor, fixed collectors
  sensor  fate            on duty  heard until   taken  delivered      spent  remaining  changes  longest silence
  basil   running               0          564  12,000        564    777,855  1,222,145        0           11,436
  chard   running               0          564  12,000        564    777,778  1,122,222        0           11,436
  chili   flat in 11,149      564          564   2,354        564  2,309,959          0       11           11,436
  dill    running               0          564  12,000        564    777,896    622,104        0           11,436
  fig     running               0          564  12,000        564    886,013  1,113,987        0           11,436
  kale    broke in 900          0          564     900        564     74,093  1,725,907        0              335
  lemon   running               0          404  12,000        404    884,746  1,115,254        0           11,596
  melon   running               0          404  12,000        404    884,517    815,483        0           11,596
  mint    flat in 11,139      404          404   2,132        404  2,209,941          5       11           11,596
  okra    running               0          404  12,000        404    826,713  1,173,287        0           11,596
  pepper  running               0          404  12,000        404    826,572  1,073,428        0           11,596
  tomato  running               0          404  12,000        404    826,636  1,173,364        0           11,596
