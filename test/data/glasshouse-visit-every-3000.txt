Season                      taking turns  fixed collectors  ratio
  rounds run                      12,000            12,000
  visits                               3                 3
  batteries changed                   33                 6   5.50
  times a sensor went flat            44                 8
  readings missed                 26,721            19,573
  longest silence                    971             2,847   0.34

Readings
  taken                          106,179           113,327
  reached the house              102,963            75,152   1.37
  still waiting                        0            37,100
  stranded in dead sensors         3,216             1,075
  mean delay, in rounds            79.67           1737.51

Collectors
  elected                            326                 2
  handovers                        1,409                 0
  readings handed over            14,999                 0
  reports of no successor             11                 8
    that reached the house            10                 7

Messages
  arrived                        491,418           436,945
  lost                            54,832            48,669

Energy, in microjoules
  sensing                      2,123,580         2,266,540
  whispering                   3,724,672         3,599,232
  listening                    2,420,450         2,179,785
  uploading                   77,132,655        16,861,570
  remaining                    1,198,400        10,992,847
  thrown away                        243                26
  starting charge             23,000,000        23,000,000
  new batteries               63,600,000        12,900,000

A reading is missed in each round when a sensor takes none. "Longest silence" is the most rounds in
a row with no new reading from one sensor. A sensor that breaks counts only until then.

Each sensor, taking turns
  sensor  fate            on duty  heard until   taken  delivered      spent  remaining  changes  longest silence
  basil   flat in 11,347    2,160       11,088   8,955      8,697  7,999,987          2        3              936
  chard   flat in 11,097    2,013       11,090   9,292      9,286  7,599,960         12        3              936
  chili   flat in 11,321    2,111       11,090   9,437      9,207  8,799,970          0        3              938
  dill    flat in 11,276    1,343       11,090   9,363      9,178  5,599,962         15        3              936
  fig     flat in 11,420    1,856       11,090   9,449      9,120  7,999,958          1        3              936
  kale    broke in 900        124          900     900        900    601,659  1,198,341        0                7
  lemon   flat in 11,352    1,539       11,067   9,759      9,475  7,999,969          2        3              940
  melon   flat in 11,479    1,303       11,068   9,657      9,247  6,799,974          0        3              938
  mint    flat in 11,489    1,427       11,054   9,753      9,319  8,399,986          4        3              963
  okra    flat in 11,405    1,445       11,054   9,890      9,540  7,999,973          2        3              963
  pepper  flat in 11,526    1,293       11,054  10,006      9,535  7,599,979         10        3              963
  tomato  flat in 11,314    1,337       11,054   9,718      9,459  7,999,980         11        3              971

Each sensor, fixed collectors
  sensor  fate           on duty  heard until   taken  delivered      spent  remaining  changes  longest silence
  basil   running              0        9,238  12,000      9,238    797,707  1,202,293        0            2,775
  chard   running              0        9,238  12,000      9,238    797,865  1,102,135        0            2,775
  chili   flat in 9,472    1,298        9,238   1,998      1,765  8,799,991          5        3            2,775
  dill    running              0        9,219  12,000      9,219    796,670    603,330        0            2,775
  fig     running              0        9,237  12,000      9,237    905,338  1,094,662        0            2,775
  kale    broke in 900         0          564     900        564     74,093  1,725,907        0              335
  lemon   running              0        6,832  12,000      6,832    901,700  1,098,300        0            2,847
  melon   running              0        6,564  12,000      6,564    902,015    797,985        0            2,847
  mint    flat in 9,679      902        9,172   2,429      1,923  8,399,974          4        3            2,847
  okra    running              0        6,772  12,000      6,772    843,589  1,156,411        0            2,847
  pepper  running              0        6,756  12,000      6,756    843,711  1,056,289        0            2,847
  tomato  running              0        7,044  12,000      7,044    844,474  1,155,526        0            2,847
