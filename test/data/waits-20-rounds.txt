Events, taking turns
  round 1: b becomes a collector
  round 1: e becomes a collector
  round 2: a attaches to b
  round 2: c attaches to b
  round 2: d attaches to e
  round 2: f attaches to e
  round 3: e wants to resign: a neighbor has much more charge
  round 3: d takes the job from e
  round 3: e hands over to d, with 9 unsent readings
  round 4: e attaches to d
  round 4: d wants to resign: a neighbor has much more charge
  round 4: c takes the job from d
  round 4: d hands over to c, with 0 unsent readings
  round 5: d attaches to c
  round 5: e becomes a collector
  round 6: f attaches to e
  round 7: e wants to resign: a neighbor has much more charge
  round 7: d takes the job from e
  round 7: e hands over to d, with 11 unsent readings
  round 8: e attaches to d
  round 8: f becomes a collector
  round 8: d wants to resign: a neighbor has much more charge
  round 8: f wants to resign: a neighbor has much more charge
  round 8: d hands over to c, with 0 unsent readings
  round 8: e takes the job from f
  round 8: f hands over to e, with 0 unsent readings
  round 9: d attaches to c
  round 9: f attaches to e
  round 9: e wants to resign: a neighbor has much more charge
  round 9: d takes the job from e
  round 9: e hands over to d, with 1 unsent reading
  round 10: e attaches to d
  round 10: f becomes a collector
  round 10: b wants to resign: it has no members, and a richer collector is in range
  round 10: d wants to resign: a neighbor has much more charge
  round 10: b hands over to c, with 2 unsent readings
  round 10: d gets no answer, and stays on
  round 11: b attaches to c
  round 11: e attaches to f
  round 11: a becomes a collector
  round 11: a wants to resign: a neighbor has much more charge
  round 11: b takes the job from a
  round 11: a hands over to b, with 0 unsent readings
  round 12: a attaches to b
  round 12: b wants to resign: it has no members, and a richer collector is in range
  round 12: b hands over to c, with 0 unsent readings
  round 13: b attaches to c
  round 13: a becomes a collector
  round 13: a wants to resign: a neighbor has much more charge
  round 13: f wants to resign: a neighbor has much more charge
  round 13: b takes the job from a
  round 13: e takes the job from f
  round 13: a hands over to b, with 0 unsent readings
  round 13: f hands over to e, with 4 unsent readings
  round 14: a attaches to b
  round 14: f attaches to e
  round 14: d wants to resign: it has no members, and a richer collector is in range
  round 14: e wants to resign: a neighbor has much more charge
  round 14: d hands over to c, with 2 unsent readings
  round 14: e gets no answer, and stays on
  round 15: d attaches to c
  round 16: f attaches to e
  round 18: e wants to resign: a neighbor has much more charge
  round 18: d takes the job from e
  round 18: e hands over to d, with 2 unsent readings
  round 19: e attaches to d
  round 19: f becomes a collector
  round 19: d wants to resign: a neighbor has much more charge
  round 19: d gets no answer, and stays on
  round 20: e attaches to f

Events, fixed collectors
  round 1: b becomes a collector
  round 1: e becomes a collector
  round 2: a attaches to b
  round 2: c attaches to b
  round 2: d attaches to e
  round 2: f attaches to e
  round 12: d attaches to e

Life, in rounds             taking turns  fixed collectors  ratio
  first battery flat                   -                 -      -
  half the batteries flat              -                 -      -
  all sensors heard until              -                 -      -
  half of them heard until             -                 -      -
  rounds run                          20                20   1.00

Readings
  taken                              120               120
  reached the house                  116               118   0.98
  still waiting                        4                 2
  stranded in dead sensors             0                 0
  mean delay, in rounds             1.94              1.97

Collectors
  elected                              8                 2
  handovers                           13                 0
  readings handed over                31                 0
  reports of no successor              0                 0
    that reached the house             0                 0

Messages
  arrived                            226               146
  lost                               130                78

Energy, in microjoules
  sensing                          2,400             2,400
  whispering                       6,186             4,134
  listening                        1,075               630
  uploading                       93,100            62,200
  remaining                   27,897,239        27,930,636
  starting charge             28,000,000        28,000,000

A sensor with no collector spends little, so its battery may outlast its usefulness. "Heard until"
is the round of the newest reading that the house got, and its summary leaves out broken sensors.

Each sensor, taking turns
  sensor  fate     on duty  heard until  taken  delivered   spent  remaining
  a       running        2           17     20         17   1,372  4,998,628
  b       running       18           20     20         20  30,547  5,969,453
  c       running       16           20     20         20  25,350  5,974,650
  d       running        9           20     20         20  25,331  4,974,669
  e       running       12           19     20         19   7,652  3,992,348
  f       running        7           20     20         20  12,509  1,987,491

Each sensor, fixed collectors
  sensor  fate     on duty  heard until  taken  delivered   spent  remaining
  a       running        0           19     20         19   1,134  4,998,866
  b       running       20           20     20         20  32,230  5,967,770
  c       running        0           19     20         19   1,216  5,998,784
  d       running        0           20     20         20   1,193  4,998,807
  e       running       20           20     20         20  32,419  3,967,581
  f       running        0           20     20         20   1,172  1,998,828
