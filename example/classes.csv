company,class,votes_per_share,issued,from,to
MS,ordinary,1,1000,2020-01-01,
KM,ordinary,1,1100,2020-01-01,
AL,ordinary,1,100,2020-01-01,
BW,ordinary,1,100,2020-01-01,
HF,founder,10,100,2020-01-01,
HF,preferred,0,5000,2020-01-01,2024-03-31
HF,preferred,0,6000,2024-04-01,
OF,ordinary,1,10,2020-01-01,2023-06-30
