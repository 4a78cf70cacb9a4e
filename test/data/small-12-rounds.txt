Events, taking turns
  round 1: basil becomes a collector
  round 2: mint attaches to basil
  round 9: basil wants to resign: a neighbor has much more charge
  round 9: mint takes the job from basil
  round 9: basil hands over to mint, with 2 unsent readings
  round 10: basil attaches to mint

Events, fixed collectors
  round 1: basil becomes a collector
  round 2: mint attaches to basil

Life, in rounds             taking turns  fixed collectors  ratio
  first battery flat                   -                 -      -
  half the batteries flat              -                 -      -
  all sensors heard until              -                 -      -
  half of them heard until             -                 -      -
  rounds run                          12                12   1.00

Readings
  taken                               24                24
  reached the house                   24                24   1.00
  still waiting                        0                 0
  stranded in dead sensors             0                 0
  mean delay, in rounds             1.50              1.50

Collectors
  elected                              1                 1
  handovers                            1                 0
  readings handed over                 2                 0
  reports of no successor              0                 0
    that reached the house             0                 0

Messages
  arrived                             33                31
  lost                                 0                 0

Energy, in microjoules
  sensing                            240               240
  whispering                         298               276
  listening                           54                50
  uploading                        6,250             6,240
  remaining                       32,158            32,194
  starting charge                 39,000            39,000

A sensor with no collector spends little, so its battery may outlast its usefulness. "Heard until"
is the round of the newest reading that the house got, and its summary leaves out broken sensors.

Each sensor, taking turns
  sensor  fate     on duty  heard until  taken  delivered  spent  remaining
  basil   running        9           12     12         12  4,461     15,539
  mint    running        3           12     12         12  2,381     16,619

Each sensor, fixed collectors
  sensor  fate     on duty  heard until  taken  delivered  spent  remaining
  basil   running       12           12     12         12  6,528     13,472
  mint    running        0           12     12         12    278     18,722
