Events, taking turns
  round 1: fern becomes a collector
  round 2: ivy attaches to fern
  round 6: ivy goes flat
  round 6: fern wants to resign: it's running low
  round 6: fern reports that it has no successor, with 0 unsent readings
  round 11: fern goes flat
  round 12: ivy breaks
  round 35: fern gets a new battery, with 0 left in the old one
  round 36: fern becomes a collector
  round 42: fern wants to resign: it's running low
  round 42: fern reports that it has no successor, with 0 unsent readings

Events, fixed collectors
  round 1: fern becomes a collector
  round 2: ivy attaches to fern
  round 6: ivy goes flat
  round 6: fern wants to resign: it's running low
  round 6: fern reports that it has no successor, with 0 unsent readings
  round 11: fern goes flat
  round 12: ivy breaks
  round 35: fern gets a new battery, with 0 left in the old one
  round 35: fern takes up the job again
  round 40: fern wants to resign: it's running low
  round 40: fern reports that it has no successor, with 0 unsent readings

Season                      taking turns  fixed collectors  ratio
  rounds run                          45                45
  visits                               1                 1
  batteries changed                    1                 1   1.00
  times a sensor went flat             2                 2
  readings missed                     31                31
  longest silence                     31                29   1.07

Readings
  taken                               25                25
  reached the house                   22                20   1.10
  still waiting                        3                 5
  stranded in dead sensors             0                 0
  mean delay, in rounds             5.86              5.90

Collectors
  elected                              2                 1
  handovers                            0                 0
  readings handed over                 0                 0
  reports of no successor              2                 2
    that reached the house             2                 2

Messages
  arrived                             27                27
  lost                                 0                 0

Energy, in microjoules
  sensing                            250               250
  whispering                         142               137
  listening                           22                22
  uploading                          866               860
  remaining                           20                31
  thrown away                          0                 0
  starting charge                    700               700
  new batteries                      600               600

A reading is missed in each round when a sensor takes none. "Longest silence" is the most rounds in
a row with no new reading from one sensor. A sensor that breaks counts only until then.

Each sensor, taking turns
  sensor  fate         on duty  heard until  taken  delivered  spent  remaining  changes  longest silence
  fern    running           13           42     20         17  1,188         12        1               31
  ivy     broke in 12        0            5      5          5     92          8        0                5

Each sensor, fixed collectors
  sensor  fate         on duty  heard until  taken  delivered  spent  remaining  changes  longest silence
  fern    running           11           40     20         15  1,177         23        1               29
  ivy     broke in 12        0            5      5          5     92          8        0                5
