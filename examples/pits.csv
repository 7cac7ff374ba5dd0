pit,horizon,top,bottom,clay,pH
meadow,A,0,10,20,6.0
meadow,Bt,10,30,35,NA
meadow,C,40,50,12,7.5
ridge,A,0,12,18,5.1
ridge,Bw,10,35,22,5.4
