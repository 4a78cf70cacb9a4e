Events, taking turns
  round 1: ivy goes flat
  round 1: fern becomes a collector
  round 2: sage attaches to fern
  round 3: sage goes flat
  round 6: sage breaks
  round 8: ivy gets a new battery, with 0 left in the old one
  round 9: fern wants to resign: a neighbor has much more charge
  round 9: ivy takes the job from fern
  round 9: fern hands over to ivy, with 1 unsent reading
  round 10: fern attaches to ivy

Events, fixed collectors
  round 1: ivy goes flat
  round 1: fern becomes a collector
  round 2: sage attaches to fern
  round 3: sage goes flat
  round 6: sage breaks
  round 8: ivy gets a new battery, with 0 left in the old one
  round 10: ivy attaches to fern

Season                           taking turns   fixed collectors  ratio
  rounds run                               12                 12
  visits                                    1                  1
  batteries changed                         1                  1   1.00
  times a sensor went flat                  2                  2
  readings missed                          11                 11
  longest silence                           9                  9   1.00

Readings
  taken                                    18                 18
  reached the house                        18                 18   1.00
  still waiting                             0                  0
  stranded in dead sensors                  0                  0
  mean delay, in rounds                  0.50               0.50

Collectors
  elected                                   1                  1
  handovers                                 1                  0
  readings handed over                      1                  0
  reports of no successor                   0                  0
    that reached the house                  0                  0

Messages
  arrived                                  27                 25
  lost                                      0                  0

Energy, in microjoules
  sensing                                 180                180
  whispering                              118                108
  listening                                30                 26
  uploading                               654                654
  remaining                 1,000,000,002,058  1,000,000,002,072
  thrown away                               0                  0
  starting charge                       3,040              3,040
  new batteries             1,000,000,000,000  1,000,000,000,000

A reading is missed in each round when a sensor takes none. "Longest silence" is the most rounds in
a row with no new reading from one sensor. A sensor that breaks counts only until then.

Each sensor, taking turns
  sensor  fate        on duty  heard until  taken  delivered  spent        remaining  changes  longest silence
  fern    running           9           12     12         12    640            2,360        0                1
  ivy     running           3           12      4          4    304  999,999,999,696        1                9
  sage    broke in 6        0            2      2          2     38                2        0                3

Each sensor, fixed collectors
  sensor  fate        on duty  heard until  taken  delivered  spent        remaining  changes  longest silence
  fern    running          12           12     12         12    858            2,142        0                1
  ivy     running           0           12      4          4     72  999,999,999,928        1                9
  sage    broke in 6        0            2      2          2     38                2        0                3
