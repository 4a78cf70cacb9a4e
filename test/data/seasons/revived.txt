Events, taking turns
  round 1: fern becomes a collector
  round 2: ivy attaches to fern
  round 7: fern wants to resign: a neighbor has much more charge
  round 7: ivy takes the job from fern
  round 7: fern hands over to ivy, with 2 unsent readings
  round 8: fern attaches to ivy
  round 11: ivy wants to resign: a neighbor has much more charge
  round 11: fern takes the job from ivy
  round 11: ivy hands over to fern, with 2 unsent readings
  round 12: ivy attaches to fern
  round 12: fern wants to resign: it's running low
  round 12: fern reports that it has no successor, with 0 unsent readings
  round 20: fern goes flat
  round 28: ivy goes flat
  round 30: fern gets a new battery, with 0 left in the old one
  round 30: ivy gets a new battery, with 2 left in the old one
  round 31: fern becomes a collector
  round 32: ivy attaches to fern
  round 35: fern wants to resign: a neighbor has much more charge
  round 35: ivy takes the job from fern
  round 35: fern hands over to ivy, with 2 unsent readings
  round 36: fern attaches to ivy
  round 39: ivy wants to resign: a neighbor has much more charge
  round 39: fern takes the job from ivy
  round 39: ivy hands over to fern, with 2 unsent readings
  round 40: ivy attaches to fern

Events, fixed collectors
  round 1: fern becomes a collector
  round 2: ivy attaches to fern
  round 10: fern wants to resign: it's running low
  round 10: fern reports that it has no successor, with 0 unsent readings
  round 14: fern goes flat
  round 30: fern gets a new battery, with 0 left in the old one
  round 30: fern takes up the job again
  round 32: ivy attaches to fern
  round 39: fern wants to resign: it's running low
  round 39: fern reports that it has no successor, with 2 unsent readings

Season                      taking turns  fixed collectors  ratio
  rounds run                          40                40
  visits                               1                 1
  batteries changed                    2                 1   2.00
  times a sensor went flat             2                 1
  readings missed                     14                17
  longest silence                     19                21   0.90

Readings
  taken                               66                63
  reached the house                   66                61   1.08
  still waiting                        0                 2
  stranded in dead sensors             0                 0
  mean delay, in rounds             4.79              5.25

Collectors
  elected                              2                 1
  handovers                            4                 0
  readings handed over                 8                 0
  reports of no successor              1                 2
    that reached the house             1                 2

Messages
  arrived                             91                69
  lost                                 0                 0

Energy, in microjoules
  sensing                            660               630
  whispering                         452               387
  listening                          132                94
  uploading                        1,398             1,283
  remaining                          556               106
  thrown away                          2                 0
  starting charge                  1,600             1,600
  new batteries                    1,600               900

A reading is missed in each round when a sensor takes none. "Longest silence" is the most rounds in
a row with no new reading from one sensor. A sensor that breaks counts only until then.

Each sensor, taking turns
  sensor  fate     on duty  heard until  taken  delivered  spent  remaining  changes  longest silence
  fern    running       14           40     29         29  1,505        295        1               19
  ivy     running        8           40     37         37  1,137        261        1               19

Each sensor, fixed collectors
  sensor  fate     on duty  heard until  taken  delivered  spent  remaining  changes  longest silence
  fern    running       19           39     23         22  1,705         95        1               21
  ivy     running        0           39     40         39    689         11        0               21
