name,min_heat,max_heat,max_temperature,max_ramp,holds
stoneware mugs,45,100,1250,,
runny blue bowls,45,70,,,
porcelain vase,70,130,,,top 0:30
thick sculpture,40,110,,200,dry; top
