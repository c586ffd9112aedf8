Solved frame at tick 485, on birch.
Messages: 862 sent, 0 lost.

Workstation   Peak memory  Solved  Helped  Refused  Spilled  Crashes
ash          1196 of 1200       4       2        0        0        0
birch          866 of 900       5       0        1        0        0
cedar          786 of 800       3       3        0        0        0
elm            588 of 600       3       2        0        0        0

Critical path  Owner  Solved at  Computing  Queued  No room  Refused  Messages
left-rafter    cedar         74         40      30        0        0         4
left-beam      cedar        124         50       0        0        0         0
left           ash          323        105       0       57       25        12
frame          birch        485        135       0       15        0        12
Total                                  330      30       72       25        28

The root was held up most by waiting for room, above all at left.
