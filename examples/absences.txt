# An invented group of eight. Two of them will miss the Town Hall.
title: Te Kapa Iti
performers wāhine: Hinewai, Aroha, Mere, Kiri, Te Ao
performers tāne: Tama, Hēmi, Nikau
group long poi: Aroha, Te Ao
understudy Tama: Hēmi, Nikau

stage: Town Hall
  size: 9 x 6
  margin: 0.5
  away: Mere, Tama

item: Poi
  room: 1 x 1
  poi: 0.75
  spread: 2 x 2
  formation: Two rows
    row may fold: 5 wāhine
    row: 3 tāne
  formation: Wedge
    row: Hinewai
    row: long poi, gap, long poi
    row: 2 anyone, Tama, 2 anyone
