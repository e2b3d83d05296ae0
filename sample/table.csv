date,share,high,low,close,change
1962-05-24,Acme Steel,45 1/2,44 7/8,45,+1/4
1962-05-24,Union Zinc,7 3/16,7,7 1/16,-1/16
1962-05-25,Acme Steel,4S 3/4,45,45 3/8,+5/8
1962-05-25,Union Zinc,7½,7,7%,+5/16
1962-05-28,Acme Steel,46,45 1/2,45 3/4,+l/8
1962-05-28,Union Zinc,7½,7¼,7⅜,...
1962-05-29,Acme Steel,23 1/4,22 3/4,23,+1/8
1962-05-29,Union Zinc,7½,7¼,7¼,x+⅛
1962-05-31,Acme Steel,23 1/2,23,23 1/4,+1/4
1962-05-31,Union Zinc,7⅜,7⅛,7¼,unch
1962-06-04,Acme Steel,24 1/2,24,24,-1/2
1962-06-04,Union Zinc,7⅛,6⅞,7,+⅛
1962-06-05,Acme Steel,24 3/4,24,24 3/8,+5/8
1962-06-05,Union Zinc,7⅛,7,7,...
