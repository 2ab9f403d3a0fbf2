id,date,from,to,head
S01,2025-01-20,Fim da Linha,Água Fria,50
S02,2025-03-12,Fim da Linha,Três Irmãos,160
S03,2025-03-29,Terra Nova,Ponte Velha,70
S04,2025-04-02,Fim da Linha,Pedra Lisa,35
S05,2025-04-15,Ipê Roxo,Santa Luzia,20
S06,2025-04-25,Palmeiral,Jaburu Meats,90
S07,2025-05-05,Três Irmãos,Santa Luzia,150
S08,2025-05-14,Morro Alto,Curió Foods,110
S09,2025-05-22,Água Fria,Bela Vista,80
S10,2025-06-05,Sol Poente,Palmeiral,40
S11,2025-06-08,Terra Nova,Lagoa Seca,30
S12,2025-06-22,Terra Nova,Ponte Velha,60
S13,2025-06-25,Buriti,Seriema Packing,40
S14,2025-07-03,Santa Luzia,Jaburu Meats,130
S15,2025-07-12,Lagoa Seca,Pedra Lisa,30
S16,2025-07-22,Fim da Linha,Três Irmãos,90
S17,2025-08-01,Morro Alto,Lagoa Seca,140
S18,2025-08-09,Ponte Velha,Bela Vista,110
S19,2025-08-18,Pedra Lisa,Tucano Beef,140
S20,2025-08-30,Três Irmãos,Santa Luzia,100
S21,2025-09-10,Terra Nova,Tucano Beef,45
S22,2025-09-20,Sol Poente,Ponte Velha,75
S23,2025-10-08,Bela Vista,Jaburu Meats,180
S24,2025-10-15,Ponte Velha,Buriti,120
S25,2025-10-20,Ipê Roxo,Tucano Beef,100
S26,2025-10-27,Lagoa Seca,Curió Foods,140
S27,2025-11-05,Santa Luzia,Jaburu Meats,160
S28,2025-11-18,Buriti,Seriema Packing,170
S29,2025-11-26,Palmeiral,Jaburu Meats,120
S30,2025-12-12,Sol Poente,Palmeiral,85
