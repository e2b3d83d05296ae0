date,share,new,old
1962-05-29,Acme Steel,2,1
