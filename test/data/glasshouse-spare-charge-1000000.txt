Season                      taking turns  fixed collectors  ratio
  rounds run                      12,000            12,000
  visits                              11                11
  batteries changed                  110                22   5.00
  times a sensor went flat             0                23
  readings missed                      0            12,554
  longest silence                     19               951   0.02

Readings
  taken                          132,900           120,346
  reached the house              132,900           106,811   1.24
  still waiting                        0            12,285
  stranded in dead sensors             0             1,250
  mean delay, in rounds             2.06            598.16

Collectors
  elected                            476                 2
  handovers                        2,261                 0
  readings handed over            22,826                 0
  reports of no successor              0                24
    that reached the house             0                23

Messages
  arrived                        631,433           497,507
  lost                            70,424            55,541

Energy, in microjoules
  sensing                      2,658,000         2,406,920
  whispering                   4,745,350         3,887,886
  listening                    3,104,860         2,479,805
  uploading                  108,478,317        25,447,370
  remaining                    2,285,121        10,775,779
  thrown away                 11,728,352             2,240
  starting charge             23,000,000        23,000,000
  new batteries              110,000,000        22,000,000

A reading is missed in each round when a sensor takes none. "Longest silence" is the most rounds in
a row with no new reading from one sensor. A sensor that breaks counts only until then.

Each sensor, taking turns
  sensor  fate          on duty  heard until   taken  delivered       spent  remaining  changes  longest silence
  basil   running         2,872       12,000  12,000     12,000  10,610,113    112,568       10               15
  chard   running         2,885       12,000  12,000     12,000  10,587,394     97,907       10               15
  chili   running         2,728       12,000  12,000     12,000  10,867,034    124,999       10               15
  dill    running         2,501       12,000  12,000     12,000  10,104,146    108,171       10               15
  fig     running         2,513       12,000  12,000     12,000  10,702,890    116,866       10               15
  kale    broke in 900      124          900     900        900     601,659  1,198,341        0                7
  lemon   running         2,133       12,000  12,000     12,000  10,920,343     92,648       10               19
  melon   running         2,074       12,000  12,000     12,000  10,618,679     89,421       10               19
  mint    running         2,057       12,000  12,000     12,000  11,072,668     92,585       10               19
  okra    running         2,032       12,000  12,000     12,000  10,965,132     86,111       10               19
  pepper  running         1,900       12,000  12,000     12,000  10,935,030     77,967       10               19
  tomato  running         1,932       12,000  12,000     12,000  11,001,439     87,537       10               19

Each sensor, fixed collectors
  sensor  fate            on duty  heard until   taken  delivered       spent  remaining  changes  longest silence
  basil   running               0       11,160  12,000     11,160     810,576  1,189,424        0              895
  chard   running               0       11,160  12,000     11,160     810,765  1,089,235        0              895
  chili   flat in 11,182    2,180       11,160   3,662      3,641  13,199,934          4       11              895
  dill    running               0       11,160  12,000     11,160     810,213    589,787        0              895
  fig     running               0       11,160  12,000     11,160     918,716  1,081,284        0              895
  kale    broke in 900          0          564     900        564      74,093  1,725,907        0              335
  lemon   running               0       10,340  12,000     10,340     934,627  1,065,373        0              947
  melon   running               0       10,211  12,000     10,211     934,749    765,251        0              951
  mint    flat in 11,969    1,263       11,075   7,784      6,891  13,097,820          2       11              947
  okra    running               0       10,164  12,000     10,164     876,630  1,123,370        0              947
  pepper  running               0       10,260  12,000     10,260     876,976  1,023,024        0              947
  tomato  running               0       10,100  12,000     10,100     876,882  1,123,118        0              947
