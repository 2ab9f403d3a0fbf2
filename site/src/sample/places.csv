name,kind,own_herd,cleared_on
Jaburu Meats,plant,,
Tucano Beef,plant,,
Seriema Packing,plant,,
Curió Foods,plant,,
Fim da Linha,ranch,400,2025-02-18
Terra Nova,ranch,260,2025-05-20
Sol Poente,ranch,220,2025-08-15
Três Irmãos,ranch,30,
Santa Luzia,ranch,40,
Ipê Roxo,ranch,150,
Água Fria,ranch,60,
Ponte Velha,ranch,,
Bela Vista,ranch,300,
Palmeiral,ranch,200,
Pedra Lisa,ranch,250,
Buriti,ranch,90,
Lagoa Seca,ranch,0,
Morro Alto,ranch,400,
