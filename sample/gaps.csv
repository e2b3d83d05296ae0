date,reason
1962-05-30,no trading
1962-06-01,missing
