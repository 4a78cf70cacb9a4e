Life, in rounds             taking turns  fixed collectors  ratio
  first battery flat               2,191               475   4.61
  half the batteries flat              -                 -      -
  all sensors heard until          2,110               404   5.22
  half of them heard until         2,110               404   5.22
  rounds run                       2,200             2,200   1.00

Readings
  taken                           25,090            21,923
  reached the house               24,200             5,759   4.20
  still waiting                      828            15,557
  stranded in dead sensors            62               607
  mean delay, in rounds             2.14              2.04

Collectors
  elected                            107                 2
  handovers                          406                 0
  readings handed over             4,000                 0
  reports of no successor              2                 2
    that reached the house             2                 2

Messages
  arrived                        124,918            92,386
  lost                            14,000            10,310

Energy, in microjoules
  sensing                        501,800           438,460
  whispering                     891,188           680,694
  listening                      615,145           459,785
  uploading                   19,639,811         4,200,650
  remaining                    1,352,056        17,220,411
  starting charge             23,000,000        23,000,000

A sensor with no collector spends little, so its battery may outlast its usefulness. "Heard until"
is the round of the newest reading that the house got, and its summary leaves out broken sensors.

Each sensor, taking turns
  sensor  fate           on duty  heard until  taken  delivered      spent  remaining
  basil   running            528        2,128  2,200      2,128  1,987,333     12,667
  chard   running            500        2,128  2,200      2,128  1,885,669     14,331
  chili   running            541        2,128  2,200      2,128  2,183,776     16,224
  dill    flat in 2,191      332        2,128  2,190      2,128  1,399,996          4
  fig     running            458        2,128  2,200      2,128  1,991,606      8,394
  kale    broke in 900       128          900    900        900    607,798  1,192,202
  lemon   running            393        2,110  2,200      2,110  1,988,422     11,578
  melon   running            322        2,110  2,200      2,110  1,691,407      8,593
  mint    running            382        2,110  2,200      2,110  2,080,512     19,488
  okra    running            373        2,110  2,200      2,110  1,977,089     22,911
  pepper  running            324        2,110  2,200      2,110  1,878,583     21,417
  tomato  running            349        2,110  2,200      2,110  1,975,753     24,247

Each sensor, fixed collectors
  sensor  fate          on duty  heard until  taken  delivered      spent  remaining
  basil   running             0          555  2,200        555    148,533  1,851,467
  chard   running             0          556  2,200        556    148,790  1,751,210
  chili   flat in 750       556          556    749        556  2,199,998          2
  dill    running             0          556  2,200        556    148,498  1,251,502
  fig     running             0          556  2,200        556    168,387  1,831,613
  kale    broke in 900        0          556    900        556     74,162  1,725,838
  lemon   running             0          404  2,200        404    166,732  1,833,268
  melon   running             0          404  2,200        404    166,507  1,533,493
  mint    flat in 475       404          404    474        404  2,099,998          2
  okra    running             0          404  2,200        404    152,669  1,847,331
  pepper  running             0          404  2,200        404    152,699  1,747,301
  tomato  running             0          404  2,200        404    152,616  1,847,384
