date,share,amount,rounding
1962-05-29,Union Zinc,0.20,down 1/8
