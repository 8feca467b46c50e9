company,name,dissolved
MT,Marlowe Trading,
MS,Marlowe Shipping,
KM,Kestrel Metals,
AL,Alder Logistics,
BW,Birch Warehousing,
HF,Harbour Foods,
OF,Old Fleet,2023-06-30
NP,Northern Pension Fund,
