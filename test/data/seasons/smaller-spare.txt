Events, taking turns
  round 1: fern becomes a collector
  round 2: ivy attaches to fern
  round 13: fern wants to resign: a neighbor has much more charge
  round 13: ivy takes the job from fern
  round 13: fern hands over to ivy, with 2 unsent readings
  round 14: fern attaches to ivy
  round 19: ivy wants to resign: a neighbor has much more charge
  round 19: fern takes the job from ivy
  round 19: ivy hands over to fern, with 2 unsent readings
  round 20: ivy attaches to fern
  round 25: fern wants to resign: a neighbor has much more charge
  round 25: ivy takes the job from fern
  round 25: fern hands over to ivy, with 2 unsent readings
  round 26: fern attaches to ivy
  round 30: ivy wants to resign: a neighbor has much more charge
  round 30: fern takes the job from ivy
  round 30: ivy hands over to fern, with 0 unsent readings
  round 31: ivy attaches to fern
  round 33: fern wants to resign: it's running low
  round 33: fern reports that it has no successor, with 2 unsent readings
  round 40: fern gets a new battery, with 15 left in the old one
  round 40: ivy gets a new battery, with 76 left in the old one
  round 41: fern becomes a collector
  round 42: ivy attaches to fern
  round 43: fern wants to resign: a neighbor has much more charge
  round 43: ivy takes the job from fern
  round 43: fern hands over to ivy, with 2 unsent readings
  round 44: fern attaches to ivy
  round 47: ivy wants to resign: a neighbor has much more charge
  round 47: fern takes the job from ivy
  round 47: ivy hands over to fern, with 2 unsent readings
  round 48: ivy attaches to fern
  round 50: fern wants to resign: it's running low
  round 50: ivy takes the job from fern
  round 50: fern hands over to ivy, with 0 unsent readings
  round 51: fern attaches to ivy
  round 52: ivy wants to resign: it's running low
  round 52: ivy reports that it has no successor, with 0 unsent readings
  round 60: ivy goes flat
  round 64: fern goes flat
  round 80: fern gets a new battery, with 2 left in the old one
  round 80: ivy gets a new battery, with 0 left in the old one
  round 81: fern becomes a collector
  round 82: ivy attaches to fern
  round 83: fern wants to resign: a neighbor has much more charge
  round 83: ivy takes the job from fern
  round 83: fern hands over to ivy, with 2 unsent readings
  round 84: fern attaches to ivy
  round 87: ivy wants to resign: a neighbor has much more charge
  round 87: fern takes the job from ivy
  round 87: ivy hands over to fern, with 2 unsent readings
  round 88: ivy attaches to fern
  round 89: fern wants to resign: a neighbor has much more charge
  round 89: ivy takes the job from fern
  round 89: fern hands over to ivy, with 2 unsent readings
  round 90: fern attaches to ivy
  round 91: ivy wants to resign: it's running low
  round 91: fern takes the job from ivy
  round 91: ivy hands over to fern, with 2 unsent readings
  round 92: ivy attaches to fern
  round 92: fern wants to resign: it's running low
  round 92: fern reports that it has no successor, with 0 unsent readings
  round 96: fern goes flat

Events, fixed collectors
  round 1: fern becomes a collector
  round 2: ivy attaches to fern
  round 24: fern wants to resign: it's running low
  round 24: fern reports that it has no successor, with 0 unsent readings
  round 31: fern goes flat
  round 40: fern gets a new battery, with 6 left in the old one
  round 40: fern takes up the job again
  round 42: ivy attaches to fern
  round 48: fern wants to resign: it's running low
  round 48: fern reports that it has no successor, with 0 unsent readings
  round 51: fern goes flat
  round 80: fern gets a new battery, with 5 left in the old one
  round 80: fern takes up the job again
  round 80: ivy gets a new battery, with 168 left in the old one
  round 82: ivy attaches to fern
  round 88: fern wants to resign: it's running low
  round 88: fern reports that it has no successor, with 4 unsent readings
  round 95: fern goes flat

Season                      taking turns  fixed collectors  ratio
  rounds run                         100               100
  visits                               2                 2
  batteries changed                    4                 3   1.33
  times a sensor went flat             3                 3
  readings missed                     43                46
  longest silence                     29                33   0.88

Readings
  taken                              157               154
  reached the house                  146               136   1.07
  still waiting                        8                12
  stranded in dead sensors             3                 6
  mean delay, in rounds             3.92              6.94

Collectors
  elected                              3                 1
  handovers                           11                 0
  readings handed over                18                 0
  reports of no successor              3                 3
    that reached the house             3                 3

Messages
  arrived                            234               153
  lost                                 0                 0

Energy, in microjoules
  sensing                          1,570             1,540
  whispering                       1,076               922
  listening                          342               218
  uploading                        3,538             2,608
  remaining                           81               433
  thrown away                         93               179
  starting charge                  3,500             3,500
  new batteries                    3,200             2,400

A reading is missed in each round when a sensor takes none. "Longest silence" is the most rounds in
a row with no new reading from one sensor. A sensor that breaks counts only until then.

Each sensor, taking turns
  sensor  fate        on duty  heard until  taken  delivered  spent  remaining  changes  longest silence
  fern    flat in 96       34           92     78         75  3,579          4        2               29
  ivy     running          23           92     79         71  2,947         77        2               29

Each sensor, fixed collectors
  sensor  fate        on duty  heard until  taken  delivered  spent  remaining  changes  longest silence
  fern    flat in 95       40           88     54         48  3,587          2        2               33
  ivy     running           0           88    100         88  1,701        431        1               33
