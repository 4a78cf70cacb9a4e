Events, taking turns
  round 1: basil becomes a collector
  round 2: mint attaches to basil
  round 9: basil wants to resign: a neighbor has much more charge
  round 9: mint takes the job from basil
  round 9: basil gets no answer, and stays on

Events, fixed collectors
  round 1: basil becomes a collector
  round 2: mint attaches to basil

Life, in rounds             taking turns  fixed collectors  ratio
  first battery flat                   -                 -      -
  half the batteries flat              -                 -      -
  all sensors heard until              -                 -      -
  half of them heard until             -                 -      -
  rounds run                          12                12   1.00

Readings
  taken                               24                24
  reached the house                   24                24   1.00
  still waiting                        0                 0
  stranded in dead sensors             0                 0
  mean delay, in rounds             1.67              1.67

Collectors
  elected                              1                 1
  handovers                            0                 0
  readings handed over                 0                 0
  reports of no successor              0                 0
    that reached the house             0                 0

Messages
  arrived                             28                22
  lost                                11                 9

Energy, in microjoules
  sensing                            240               240
  whispering                         351               281
  listening                           48                32
  uploading                        8,310             6,260
  remaining                       30,051            32,187
  starting charge                 39,000            39,000

A sensor with no collector spends little, so its battery may outlast its usefulness. "Heard until"
is the round of the newest reading that the house got, and its summary leaves out broken sensors.

Each sensor, taking turns
  sensor  fate     on duty  heard until  taken  delivered  spent  remaining
  basil   running       12           12     12         12  6,572     13,428
  mint    running        3           12     12         12  2,377     16,623

Each sensor, fixed collectors
  sensor  fate     on duty  heard until  taken  delivered  spent  remaining
  basil   running       12           12     12         12  6,537     13,463
  mint    running        0           12     12         12    276     18,724
