Events, taking turns
  round 1: basil becomes a collector
  round 2: mâche attaches to basil
  round 9: basil wants to resign: a neighbor has much more charge
  round 9: mâche takes the job from basil
  round 9: basil hands over to mâche, with 18 unsent readings
  round 10: basil attaches to mâche
  round 16: mâche wants to resign: it's running low
  round 16: mâche reports that it has no successor, with 32 unsent readings, but the house doesn't hear
  round 17: basil becomes a collector
  round 18: mâche attaches to basil
  round 20: basil wants to resign: it's running low
  round 20: basil reports that it has no successor, with 8 unsent readings, but the house doesn't hear
  round 106: basil goes flat
  round 170: mâche goes flat

Events, fixed collectors
  round 1: basil becomes a collector
  round 2: mâche attaches to basil
  round 12: basil wants to resign: it's running low
  round 12: basil reports that it has no successor, with 24 unsent readings, but the house doesn't hear
  round 51: basil goes flat
  round 495: mâche goes flat

Life, in rounds             taking turns  fixed collectors  ratio
  first battery flat                 106                51   2.08
  half the batteries flat            106                51   2.08
  all sensors heard until              0                 0      -
  half of them heard until             0                 0      -
  rounds run                         170               495   0.34

Readings
  taken                              274               544
  reached the house                    0                 0      -
  still waiting                        0                 0
  stranded in dead sensors           274               544
  mean delay, in rounds                -                 -

Collectors
  elected                              2                 1
  handovers                            1                 0
  readings handed over                18                 0
  reports of no successor              2                 1
    that reached the house             0                 0

Messages
  arrived                            218               101
  lost                                 6                 4

Energy, in microjoules
  sensing                          5,480            10,880
  whispering                       8,796            16,398
  listening                        1,110               500
  uploading                       39,600            27,200
  remaining                           14                22
  starting charge                 55,000            55,000

A sensor with no collector spends little, so its battery may outlast its usefulness. "Heard until"
is the round of the newest reading that the house got, and its summary leaves out broken sensors.

Each sensor, taking turns
  sensor  fate         on duty  heard until  taken  delivered   spent  remaining
  basil   flat in 106       13            0    105          0  29,988         12
  mâche   flat in 170        7            0    169          0  24,998          2

Each sensor, fixed collectors
  sensor  fate         on duty  heard until  taken  delivered   spent  remaining
  basil   flat in 51        12            0     50          0  29,997          3
  mâche   flat in 495        0            0    494          0  24,981         19
