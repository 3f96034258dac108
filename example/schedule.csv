name,ramp,target,hold
dry,80,100,0:30
climb,180,1100,
top,60,1220,0:15
drop,full,1050,0:20
