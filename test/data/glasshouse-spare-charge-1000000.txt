Season                      taking turns  fixed collectors  ratio
  rounds run                      12,000            12,000
  visits                              11                11
  batteries changed                  110                22   5.00
  times a sensor went flat             0                23
  readings missed                      0            12,554
  longest silence                     19               951   0.02

Readings
  taken                          132,900           120,346
  reached the house              132,899           106,811   1.24
  still waiting                        1            12,285
  stranded in dead sensors             0             1,250
  mean delay, in rounds             2.08            598.16

Collectors
  elected                            472                 2
  handovers                        2,275                 0
  readings handed over            23,747                 0
  reports of no successor              0                24
    that reached the house             0                23

Messages
  arrived                        631,813           497,507
  lost                            70,458            55,541

Energy, in microjoules
  sensing                      2,658,000         2,406,920
  whispering                   4,750,948         3,887,886
  listening                    3,106,945         2,479,805
  uploading                  108,530,293        25,447,370
  remaining                    2,291,893        10,775,779
  thrown away                 11,661,921             2,240
  starting charge             23,000,000        23,000,000
  new batteries              110,000,000        22,000,000

A reading is missed in each round when a sensor takes none. "Longest silence" is the most rounds in
a row with no new reading from one sensor. A sensor that breaks counts only until then.

Each sensor, taking turns
  sensor  fate          on duty  heard until   taken  delivered       spent  remaining  changes  longest silence
  basil   running         2,906       12,000  12,000     12,000  10,622,662    121,617       10               15
  chard   running         2,857       12,000  12,000     12,000  10,586,671    110,467       10               15
  chili   running         2,727       12,000  12,000     12,000  10,885,040    109,652       10               15
  dill    running         2,499       12,000  12,000     12,000  10,083,067    107,977       10               15
  fig     running         2,498       11,999  12,000     11,999  10,746,789    106,547       10               15
  kale    broke in 900      124          900     900        900     601,659  1,198,341        0                7
  lemon   running         2,140       12,000  12,000     12,000  10,895,167     85,418       10               19
  melon   running         2,059       12,000  12,000     12,000  10,609,044    103,699       10               19
  mint    running         2,059       12,000  12,000     12,000  11,100,032     92,643       10               19
  okra    running         2,030       12,000  12,000     12,000  10,985,741     83,026       10               19
  pepper  running         1,890       12,000  12,000     12,000  10,918,677     88,324       10               19
  tomato  running         1,948       12,000  12,000     12,000  11,011,637     84,182       10               19

Each sensor, fixed collectors
  sensor  fate            on duty  heard until   taken  delivered       spent  remaining  changes  longest silence
  basil   running               0       11,160  12,000     11,160     810,576  1,189,424        0              895
  chard   running               0       11,160  12,000     11,160     810,765  1,089,235        0              895
  chili   flat in 11,182    2,180       11,160   3,662      3,641  13,199,934          4       11              895
  dill    running               0       11,160  12,000     11,160     810,213    589,787        0              895
  fig     running               0       11,160  12,000     11,160     918,716  1,081,284        0              895
  kale    broke in 900          0          564     900        564      74,093  1,725,907        0              335
  lemon   running               0       10,340  12,000     10,340     934,627  1,065,373        0              947
  melon   running               0       10,211  12,000     10,211     934,749    765,251        0              951
  mint    flat in 11,969    1,263       11,075   7,784      6,891  13,097,820          2       11              947
  okra    running               0       10,164  12,000     10,164     876,630  1,123,370        0              947
  pepper  running               0       10,260  12,000     10,260     876,976  1,023,024        0              947
  tomato  running               0       10,100  12,000     10,100     876,882  1,123,118        0              947
