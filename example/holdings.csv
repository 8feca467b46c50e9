holder,company,class,shares,from,to
MT,MS,ordinary,1000,2020-01-01,
MT,KM,ordinary,300,2020-01-01,
KM,KM,ordinary,100,2020-01-01,
MS,KM,ordinary,220,2022-04-01,
MT,AL,ordinary,40,2020-01-01,
BW,AL,ordinary,60,2020-01-01,
MT,BW,ordinary,40,2020-01-01,
AL,BW,ordinary,60,2020-01-01,
MS,HF,founder,70,2020-01-01,
OF,HF,founder,10,2020-01-01,
NP,HF,preferred,5000,2020-01-01,
MT,HF,preferred,1000,2024-03-15,
MT,OF,ordinary,10,2020-01-01,2023-06-30
