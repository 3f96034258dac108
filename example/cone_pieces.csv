name,cone,shelf
test tiles,6 to 8,
celadon bowls,6,top
stoneware mugs,6,middle
porcelain cups,7 to 8,middle
planters,5 to 6,bottom
