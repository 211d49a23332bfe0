# Stage formation floor sheets

Fits a kapa haka group's formations to each stage, gives everyone their places with the least
walking at each change, and saves floor plans, tape mark measurements and a card for each performer.

    stet build
    tmp/main examples/bracket.txt                     # prints each stage's spacing and walking
    tmp/main examples/bracket.txt --out tmp/sheets    # saves the sheets too
    tmp/main examples/bracket.txt --out tmp/sheets --stage "Town Hall"

Each stage gets a folder:

| File | What it is |
|-|-|
| `plan-01.svg`, … | Each formation to scale, as the tutors see it from the audience |
| `tape-marks.txt` | Each mark's distance from the front edge and the centre line |
| `card-aroha.svg`, … | One performer's marks, moves and neighbours, as they see the stage |
| `print.html` | All of those on A4 pages, to print from a browser |

It exits with 1 if a stage is too small or the groupings can't be kept, with 2 for a mistake in the
show file or the command, and with 3 if the output couldn't be written.

## The show file

    # Lengths are metres, across x deep.
    title: Te Kapa Iti
    performers wāhine: Hinewai, Aroha, Mere, Kiri, Te Ao
    performers tāne: Tama, Hēmi, Nikau
    group long poi: Aroha, Te Ao

    stage: Town Hall
      size: 9 x 6
      margin: 0.5

    item: Poi
      room: 1 x 1
      poi: 0.75
      spread: 2 x 2
      formation: Two rows
        row may fold: 5 wāhine
        row: 3 tāne
      formation: Wedge
        row: Hinewai
        row: long poi, gap, long poi
        row: 2 anyone, Tama, 2 anyone

- `performers` lists people, and puts them in a group if one is named. `group` makes another group
  of people who are listed. Both may be repeated.
- `margin` is kept clear along all four edges of the stage.
- `room` is the floor that each performer has to themself. `poi` is how far a swung poi reaches from
  the performer's mark, counting the arm, and everyone is kept at least twice that apart.
- Spacing grows with the stage, up to `spread`, or to twice what's needed if that's left out.
- Rows go from front to back, and from left to right as the audience sees them. A performer's name
  is a fixed place, a group's name is a place for any of its members, `anyone` is a free place and
  `gap` is an empty one. A number repeats it. A formation needs just one place for each performer.
- Rows are centred, so a row of six stands in the windows of a row of seven. A `gap` at one end
  shifts a row by half a step.
- On a stage that's too narrow for a `row may fold`, every second place steps back into a new row.

`title`, `group`, `margin`, `poi` and `spread` are optional, and so is the indenting.

## How sure it is

**Proved,** for every plan that's made: everyone has the item's room and the whole swing of their
poi to themself, inside the stage's margins.

**Checked on every run,** by checks that are proved to be enough. The search itself isn't proved,
and the program would stop if its answer failed them.
- Everyone has exactly one place in each formation, and no place is shared.
- A fixed place goes to its performer, and a group's place to one of its members.
- At each change, no other allowed way to fill the places has less walking in total, with each walk
  measured in a straight line to the nearest millimetre.
- When the search finds that a formation can't be filled, there's no way to fill it.

**Only tested:** reading the show file; that the places have the shape and order of the tutors' rows,
and folding; that a stage is only refused when it's too small; and all that's printed and drawn,
including that the cards, plans and tape marks agree.
