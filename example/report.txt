Stage       Start  Took     Plan  Ended at   Heat  Result
dry ramp     0:00  1:00     1:00      100°   0.00  ok
dry hold     1:00  0:30     0:30      100°   0.00  ok
climb ramp   1:30  6:05  5:33:20     1100°   1.06  ok
top ramp     7:35  3:00     2:00     1220°  64.41  slow
top hold    10:35  0:15     0:15     1220°  15.00  ok
drop ramp   10:50  0:25        -     1050°   6.56  ok
drop hold   11:15  0:20     0:20     1050°   0.30  ok
kiln off    11:35  1:30        -      720°   0.14  ok

Peak 1220°, recorded heat 87.47

stoneware mugs: in range
runny blue bowls: overfired
  top ramp: total heat 87.47 is over its limit of 70
porcelain vase: underfired
  top hold: held 0:15 of the 0:30 it needs
thick sculpture: in range
  warning, drop ramp: 408° an hour is over its limit of 200°
