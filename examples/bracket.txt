# An invented group of twenty, with a short bracket.
title: Te Kapa o Te Awaiti

performers wāhine: Hinewai, Aroha, Mere, Kiri, Ngaire, Marama, Anahera, Wikitōria
performers wāhine: Moana, Rīpeka, Te Ao
performers tāne: Tama, Wiremu, Hēmi, Nikau, Rāwiri, Manaaki, Tāwhiri, Ihaia, Pita
group long poi: Aroha, Marama, Moana, Te Ao

stage: Rehearsal hall
  size: 16 x 10
  margin: 0.5

stage: Town Hall
  size: 12 x 8
  margin: 0.5

stage: Marae ātea
  size: 10 x 7

item: Whakaeke
  room: 0.9 x 1
  formation: Wedge
    row: Hinewai
    row: 2 wāhine
    row: wāhine, Tama, wāhine
    row: 2 wāhine, 2 tāne, 2 wāhine
    row: wāhine, 3 tāne, gap, 3 tāne, wāhine
  formation: Three rows
    row: 3 wāhine, Hinewai, 3 wāhine
    row: tāne, 4 wāhine, tāne
    row: 3 tāne, Tama, 3 tāne

item: Waiata-ā-ringa
  room: 1 x 1.1
  formation: Long rows
    row may fold: 11 wāhine
    row: 4 tāne, Tama, 4 tāne
  formation: Open windows
    row: 3 wāhine, Hinewai, 3 wāhine
    row: 6 anyone
    row: 7 tāne

item: Poi
  room: 1 x 1
  poi: 0.75
  spread: 2 x 2
  formation: Long poi forward
    row: 2 long poi, Hinewai, 2 long poi
    row: 6 wāhine
    row: 5 tāne
    row: 4 tāne

item: Haka
  room: 1.1 x 1.2
  formation: Tāne forward
    row: Tama
    row: 4 tāne
    row: wāhine, 2 tāne, gap, 2 tāne, wāhine
    row: 4 wāhine, Hinewai, 4 wāhine
