pit,horizon,top,bottom,soc,bd,stones
forest,Oa,0,8,380,0.2,0
forest,A,8,20,45,1.0,10
forest,Bw,20,55,9,1.4,40
forest,R,55,,,,100
