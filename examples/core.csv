pit,top,bottom,soc,bd
core,0,10,25,1.1
core,10,20,18,
core,20,30,12,1.4
