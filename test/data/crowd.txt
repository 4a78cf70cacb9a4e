Season                      taking turns  fixed collectors  ratio
  rounds run                      20,000            20,000
  visits                              19                19
  batteries changed                  380               190   2.00
  times a sensor went flat           400               209
  readings missed                187,841           126,309
  longest silence                    601               999   0.60

Readings
  taken                          212,159           273,691
  reached the house              209,811            25,309   8.29
  still waiting                        0                 0
  stranded in dead sensors         2,348           248,382
  mean delay, in rounds           106.79           9125.88

Collectors
  elected                            226                 1
  handovers                        1,885                 0
  readings handed over            43,365                 0
  reports of no successor            226                20
    that reached the house           226                20

Messages
  arrived                      3,797,435         5,036,690
  lost                                 0                 0

Energy, in microjoules
  sensing                      4,243,180         5,473,820
  whispering                   7,843,068         8,279,912
  listening                   18,959,820        25,181,175
  uploading                   48,951,968         3,061,530
  remaining                          105               116
  thrown away                      1,859             3,447
  starting charge              4,000,000         4,000,000
  new batteries               76,000,000        38,000,000

A reading is missed in each round when a sensor takes none. "Longest silence" is the most rounds in
a row with no new reading from one sensor. A sensor that breaks counts only until then.

Each sensor, taking turns
  sensor  fate            on duty  heard until   taken  delivered      spent  remaining  changes  longest silence
  s1      flat in 19,418      269       19,408   9,369      9,360  3,999,875          4       19              599
  s2      flat in 19,597      406       19,408  10,940     10,752  3,999,854         16       19              595
  s3      flat in 19,570      425       19,420  10,426     10,277  3,999,917          4       19              597
  s4      flat in 19,408      400       19,406   9,849      9,848  3,999,928          0       19              597
  s5      flat in 19,433      408       19,408   9,418      9,394  3,999,934          3       19              599
  s6      flat in 19,616      482       19,408  12,093     11,886  3,999,875          3       19              595
  s7      flat in 19,595      474       19,408  11,650     11,464  3,999,909          3       19              595
  s8      flat in 19,571      456       19,416  10,884     10,730  3,999,928          4       19              597
  s9      flat in 19,409      365       19,408  10,036     10,036  3,999,885         13       19              597
  s10     flat in 19,414      424       19,408   9,333      9,328  3,999,887          4       19              599
  s11     flat in 19,617      480       19,408  12,122     11,914  3,999,853         14       19              595
  s12     flat in 19,594      465       19,408  11,598     11,413  3,999,888         17       19              595
  s13     flat in 19,571      471       19,412  10,797     10,639  3,999,902          3       19              595
  s14     flat in 19,419      358       19,408  10,296     10,286  3,999,936         10       19              597
  s15     flat in 19,415      383       19,408   9,186      9,180  3,999,944          4       19              601
  s16     flat in 19,618      479       19,408  12,154     11,945  3,999,844          0       19              597
  s17     flat in 19,595      479       19,408  11,670     11,484  3,999,877          0       19              597
  s18     flat in 19,578      465       19,406  11,007     10,836  3,999,929          1       19              599
  s19     flat in 19,697      366       19,406   9,870      9,580  3,999,923          2       19              597
  s20     flat in 19,411      389       19,408   9,461      9,459  3,999,948          0       19              599

Each sensor, fixed collectors
  sensor  fate            on duty  heard until   taken  delivered      spent  remaining  changes  longest silence
  s1      flat in 19,319      148        4,096   6,817      1,825  3,997,520          2       19              999
  s2      flat in 19,405        0        1,236  14,046      1,236  1,999,943          6        9              999
  s3      flat in 19,405        0        1,236  14,046      1,236  1,999,943          6        9              999
  s4      flat in 19,405        0        1,236  14,046      1,236  1,999,943          6        9              999
  s5      flat in 19,405        0        1,236  14,046      1,236  1,999,943          6        9              999
  s6      flat in 19,405        0        1,236  14,046      1,236  1,999,943          6        9              999
  s7      flat in 19,405        0        1,236  14,046      1,236  1,999,943          6        9              999
  s8      flat in 19,405        0        1,236  14,046      1,236  1,999,943          6        9              999
  s9      flat in 19,405        0        1,236  14,046      1,236  1,999,943          6        9              999
  s10     flat in 19,405        0        1,236  14,046      1,236  1,999,943          6        9              999
  s11     flat in 19,405        0        1,236  14,046      1,236  1,999,943          6        9              999
  s12     flat in 19,405        0        1,236  14,046      1,236  1,999,943          6        9              999
  s13     flat in 19,405        0        1,236  14,046      1,236  1,999,943          6        9              999
  s14     flat in 19,405        0        1,236  14,046      1,236  1,999,943          6        9              999
  s15     flat in 19,405        0        1,236  14,046      1,236  1,999,943          6        9              999
  s16     flat in 19,405        0        1,236  14,046      1,236  1,999,943          6        9              999
  s17     flat in 19,405        0        1,236  14,046      1,236  1,999,943          6        9              999
  s18     flat in 19,405        0        1,236  14,046      1,236  1,999,943          6        9              999
  s19     flat in 19,405        0        1,236  14,046      1,236  1,999,943          6        9              999
  s20     flat in 19,405        0        1,236  14,046      1,236  1,999,943          6        9              999
