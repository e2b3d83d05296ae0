scanned,printed,cost
l,1,1
I,1,1
O,0,1
S,5,1
B,8,1
3,5,2
5,3,2
3,8,3
8,3,3
1,7,2
7,1,2
5,6,3
6,5,3
0,8,3
8,0,3
4,8,3
8,4,3
%,⅜,1
%,⅝,1
%,⅞,1
+,-,3
-,+,3
,-,2
, ,1
',,1
