Events, taking turns
  round 1: a becomes a collector
  round 1: g becomes a collector
  round 2: b attaches to a
  round 2: f attaches to g
  round 2: c becomes a collector
  round 2: c wants to resign: a neighbor has much more charge
  round 2: b takes the job from c
  round 2: c hands over to b, with 0 unsent readings
  round 3: c attaches to b
  round 3: e becomes a collector
  round 3: b wants to resign: a neighbor has much more charge
  round 3: e wants to resign: a neighbor has much more charge
  round 3: f takes the job from e
  round 3: b hands over to a, with 4 unsent readings
  round 3: e hands over to f, with 0 unsent readings
  round 4: b attaches to a
  round 4: e attaches to f
  round 4: c becomes a collector
  round 4: d becomes a collector
  round 4: c wants to resign: a neighbor has much more charge
  round 4: d wants to resign: it has no members, and a richer collector is in range
  round 4: f wants to resign: a neighbor has much more charge
  round 4: b takes the job from c
  round 4: c hands over to b, with 0 unsent readings
  round 4: f hands over to g, with 0 unsent readings
  round 4: c takes the job from d
  round 4: d hands over to c, with 0 unsent readings
  round 5: d attaches to c
  round 5: e attaches to c
  round 5: f attaches to g
  round 5: b wants to resign: it has no members, and a richer collector is in range
  round 5: c wants to resign: a neighbor has much more charge
  round 5: b hands over to a, with 1 unsent reading
  round 5: b takes the job from c
  round 5: c hands over to b, with 8 unsent readings
  round 6: c attaches to b
  round 6: e becomes a collector
  round 6: b wants to resign: a neighbor has much more charge
  round 6: e wants to resign: a neighbor has much more charge
  round 6: f takes the job from e
  round 6: b hands over to a, with 10 unsent readings
  round 6: e hands over to f, with 0 unsent readings
  round 7: b attaches to a
  round 7: e attaches to f
  round 7: c becomes a collector
  round 7: c wants to resign: a neighbor has much more charge
  round 7: f wants to resign: a neighbor has much more charge
  round 7: b takes the job from c
  round 7: c hands over to b, with 0 unsent readings
  round 7: f hands over to g, with 3 unsent readings
  round 8: c attaches to b
  round 8: f attaches to g
  round 8: d becomes a collector
  round 8: e becomes a collector
  round 8: b wants to resign: a neighbor has much more charge
  round 8: d wants to resign: it has no members, and a richer collector is in range
  round 8: e wants to resign: a neighbor has much more charge
  round 8: f takes the job from e
  round 8: b hands over to a, with 0 unsent readings
  round 8: e hands over to f, with 0 unsent readings
  round 8: e takes the job from d
  round 8: d hands over to e, with 0 unsent readings

Events, fixed collectors
  round 1: a becomes a collector
  round 1: g becomes a collector
  round 2: b attaches to a
  round 2: f attaches to g
  round 2: c becomes a collector
  round 3: d attaches to c
  round 3: e attaches to c

Life, in rounds              taking turns  fixed collectors  ratio
  first battery flat                    -                 -      -
  half the batteries flat               -                 -      -
  all sensors heard until               -                 -      -
  half of them heard until              -                 -      -
  rounds run                            8                 8   1.00

Readings
  taken                                56                56
  reached the house                    52                56   0.93
  still waiting                         4                 0
  stranded in dead sensors              0                 0
  mean delay, in rounds              1.94              1.50

Collectors
  elected                              10                 3
  handovers                            15                 0
  readings handed over                 26                 0
  reports of no successor               0                 0
    that reached the house              0                 0

Messages
  arrived                             218               129
  lost                                  0                 0

Energy, in microjoules
  sensing                           1,120             1,120
  whispering                        3,148             1,902
  listening                         1,015               585
  uploading                       113,660           110,620
  remaining                 8,799,881,057     8,799,885,773
  starting charge           8,800,000,000     8,800,000,000

A sensor with no collector spends little, so its battery may outlast its usefulness. "Heard until"
is the round of the newest reading that the house got, and its summary leaves out broken sensors.

Each sensor, taking turns
  sensor  fate     on duty  heard until  taken  delivered   spent      remaining
  a       running        8            8      8          8  25,928  1,899,974,072
  b       running        4            8      8          8  14,583  1,299,985,417
  c       running        4            8      8          8     938    899,999,062
  d       running        2            5      8          5     750    799,999,250
  e       running        3            7      8          7     839    899,999,161
  f       running        2            8      8          8  23,054  1,099,976,946
  g       running        8            8      8          8  52,851  1,899,947,149

Each sensor, fixed collectors
  sensor  fate     on duty  heard until  taken  delivered   spent      remaining
  a       running        8            8      8          8  24,668  1,899,975,332
  b       running        0            8      8          8     506  1,299,999,494
  c       running        7            8      8          8  34,842    899,965,158
  d       running        0            8      8          8     501    799,999,499
  e       running        0            8      8          8     541    899,999,459
  f       running        0            8      8          8     501  1,099,999,499
  g       running        8            8      8          8  52,668  1,899,947,332
