name,offset,witness
top,5,
middle,-15,6
bottom,-20,5
