company,status,from,to
MS,wholly owned,2020-01-01,
KM,associate,2020-01-01,
AL,subsidiary,2020-01-01,
BW,associate,2020-01-01,
HF,subsidiary,2020-01-01,
OF,wholly owned,2020-01-01,2023-06-30
