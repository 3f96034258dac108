Stage       Start  Took     Plan  Ended at   Heat  Result
dry ramp     0:00  1:00     1:00      100°   0.00  ok
dry hold     1:00  0:30     0:30      100°   0.00  ok
climb ramp   1:30  6:05  5:33:20     1100°   1.06  ok
top ramp     7:35  3:00     2:00     1220°  64.41  slow
top hold    10:35  0:15     0:15     1220°  15.00  ok
drop ramp   10:50  0:25        -     1050°   6.56  ok
drop hold   11:15  0:20     0:20     1050°   0.30  ok
kiln off    11:35  1:30        -      720°   0.14  ok

Peak 1220°, recorded heat 87.47, cone 8

Shelf top: peak 1225°, recorded heat 98.12, cone 8
Shelf middle: peak 1205°, recorded heat 62.74, cone 6
  witness 6 fits; offsets from -27 to -11 would fit
Shelf bottom: peak 1200°, recorded heat 55.93, cone 6
  witness 5 doesn't fit; offsets from -63 to -28 would fit

test tiles: in range
celadon bowls: overfired
  top ramp: total heat 98.12 fells cone 7, which needs 69.21
stoneware mugs: in range
porcelain cups: underfired
  top ramp: total heat 62.73 is under the 69.21 that cone 7 needs
planters: uncertain
  top ramp: witness cone 5 is cooler than the log allows on this shelf
