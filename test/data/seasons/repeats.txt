Events, taking turns
  round 1: mint becomes a collector
  round 2: sage attaches to mint
  round 9: mint wants to resign: a neighbor has much more charge
  round 9: sage takes the job from mint
  round 9: mint hands over to sage, with 2 unsent readings
  round 10: mint attaches to sage
  round 21: sage wants to resign: a neighbor has much more charge
  round 21: mint takes the job from sage
  round 21: sage hands over to mint, with 2 unsent readings
  round 22: sage attaches to mint
  round 29: mint wants to resign: a neighbor has much more charge
  round 29: sage takes the job from mint
  round 29: mint hands over to sage, with 2 unsent readings
  round 30: mint attaches to sage
  round 33: sage wants to resign: a neighbor has much more charge
  round 33: mint takes the job from sage
  round 33: sage hands over to mint, with 2 unsent readings
  round 34: sage attaches to mint
  round 37: mint wants to resign: a neighbor has much more charge
  round 37: sage takes the job from mint
  round 37: mint hands over to sage, with 2 unsent readings
  round 38: mint attaches to sage
  round 40: sage wants to resign: it's running low
  round 40: sage reports that it has no successor, with 8 unsent readings
  round 40: mint gets a new battery, with 268 left in the old one
  round 40: sage gets a new battery, with 132 left in the old one
  round 41: mint becomes a collector
  round 42: sage attaches to mint
  round 49: mint wants to resign: a neighbor has much more charge
  round 49: sage takes the job from mint
  round 49: mint hands over to sage, with 2 unsent readings
  round 50: mint attaches to sage
  round 61: sage wants to resign: a neighbor has much more charge
  round 61: mint takes the job from sage
  round 61: sage hands over to mint, with 2 unsent readings
  round 62: sage attaches to mint
  round 69: mint wants to resign: a neighbor has much more charge
  round 69: sage takes the job from mint
  round 69: mint hands over to sage, with 2 unsent readings
  round 70: mint attaches to sage
  round 73: sage wants to resign: a neighbor has much more charge
  round 73: mint takes the job from sage
  round 73: sage hands over to mint, with 2 unsent readings
  round 74: sage attaches to mint
  round 77: mint wants to resign: a neighbor has much more charge
  round 77: sage takes the job from mint
  round 77: mint hands over to sage, with 2 unsent readings
  round 78: mint attaches to sage
  round 80: sage wants to resign: it's running low
  round 80: sage reports that it has no successor, with 8 unsent readings
  round 80: mint gets a new battery, with 268 left in the old one
  round 80: sage gets a new battery, with 132 left in the old one
  round 81: mint becomes a collector
  round 82: sage attaches to mint
  round 89: mint wants to resign: a neighbor has much more charge
  round 89: sage takes the job from mint
  round 89: mint hands over to sage, with 2 unsent readings
  round 90: mint attaches to sage
  round 101: sage wants to resign: a neighbor has much more charge
  round 101: mint takes the job from sage
  round 101: sage hands over to mint, with 2 unsent readings
  round 102: sage attaches to mint
  round 109: mint wants to resign: a neighbor has much more charge
  round 109: sage takes the job from mint
  round 109: mint hands over to sage, with 2 unsent readings
  round 110: mint attaches to sage
  round 113: sage wants to resign: a neighbor has much more charge
  round 113: mint takes the job from sage
  round 113: sage hands over to mint, with 2 unsent readings
  round 114: sage attaches to mint
  round 117: mint wants to resign: a neighbor has much more charge
  round 117: sage takes the job from mint
  round 117: mint hands over to sage, with 2 unsent readings
  round 118: mint attaches to sage
  round 120: sage wants to resign: it's running low
  round 120: sage reports that it has no successor, with 8 unsent readings
  round 120: mint gets a new battery, with 268 left in the old one
  round 120: sage gets a new battery, with 132 left in the old one
  round 121: mint becomes a collector
  round 122: sage attaches to mint
  round 129: mint wants to resign: a neighbor has much more charge
  round 129: sage takes the job from mint
  round 129: mint hands over to sage, with 2 unsent readings
  round 130: mint attaches to sage
  round 141: sage wants to resign: a neighbor has much more charge
  round 141: mint takes the job from sage
  round 141: sage hands over to mint, with 2 unsent readings
  round 142: sage attaches to mint
  round 149: mint wants to resign: a neighbor has much more charge
  round 149: sage takes the job from mint
  round 149: mint hands over to sage, with 2 unsent readings
  round 150: mint attaches to sage
  round 153: sage wants to resign: a neighbor has much more charge
  round 153: mint takes the job from sage
  round 153: sage hands over to mint, with 2 unsent readings
  round 154: sage attaches to mint
  round 157: mint wants to resign: a neighbor has much more charge
  round 157: sage takes the job from mint
  round 157: mint hands over to sage, with 2 unsent readings
  round 158: mint attaches to sage
  round 160: sage wants to resign: it's running low
  round 160: sage reports that it has no successor, with 8 unsent readings

Events, fixed collectors
  round 1: mint becomes a collector
  round 2: sage attaches to mint
  round 24: mint wants to resign: it's running low
  round 24: mint reports that it has no successor, with 8 unsent readings
  round 40: mint gets a new battery, with 90 left in the old one
  round 40: mint takes up the job again
  round 42: sage attaches to mint
  round 43: mint wants to resign: it's running low
  round 43: mint reports that it has no successor, with 38 unsent readings
  round 80: mint gets a new battery, with 567 left in the old one
  round 80: mint takes up the job again
  round 82: sage attaches to mint
  round 83: mint wants to resign: it's running low
  round 83: mint reports that it has no successor, with 56 unsent readings
  round 120: mint gets a new battery, with 208 left in the old one
  round 120: mint takes up the job again
  round 122: sage attaches to mint
  round 123: mint wants to resign: it's running low
  round 123: mint reports that it has no successor, with 56 unsent readings

Season                      taking turns  fixed collectors  ratio
  rounds run                         160               160
  visits                               3                 3
  batteries changed                    6                 3   2.00
  times a sensor went flat             0                 0
  readings missed                      0                 0
  longest silence                      3                39   0.08

Readings
  taken                              320               320
  reached the house                  320               198   1.62
  still waiting                        0               122
  stranded in dead sensors             0                 0
  mean delay, in rounds             1.50             17.00

Collectors
  elected                              4                 1
  handovers                           20                 0
  readings handed over                40                 0
  reports of no successor              4                 4
    that reached the house             4                 4

Messages
  arrived                            460               339
  lost                                 0                 0

Energy, in microjoules
  sensing                            320               320
  whispering                       1,280               822
  listening                            0                 0
  uploading                        8,400             4,410
  remaining                          400               983
  thrown away                      1,200               865
  starting charge                  2,900             2,900
  new batteries                    8,700             4,500

A reading is missed in each round when a sensor takes none. "Longest silence" is the most rounds in
a row with no new reading from one sensor. A sensor that breaks counts only until then.

Each sensor, taking turns
  sensor  fate     on duty  heard until  taken  delivered  spent  remaining  changes  longest silence
  mint    running       84          160    160        160  4,928        268        3                3
  sage    running       76          160    160        160  5,072        132        3                3

Each sensor, fixed collectors
  sensor  fate     on duty  heard until  taken  delivered  spent  remaining  changes  longest silence
  mint    running       33          123    160        123  4,927        208        3               39
  sage    running        0           75    160         75    625        775        0               39
