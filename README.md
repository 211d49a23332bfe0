# Stage formation floor sheets

This program tells everyone in a performing group where to stand, on each stage that they visit.

It's made for the tutors of kapa haka, which is Māori group song and dance. A group rehearses in one
hall, and then performs on stages of other sizes. Each song or dance is called an item, and has one or
more formations, which are arrangements of people in rows. Some items need extra room for poi, which
are balls that the performers swing on cords.

You describe your performers, stages and formations in a text file, called the show file. The program
fits the rows to each stage, and gives everyone their places with the least total walking at each
change of formation. It saves floor plans, measurements for marking the floor with tape, and a card
for each performer.

## Running it

Run `stet build` in this folder to make the program, `tmp/main`. Then give it a show file. This
command plans one stage for an invented group of twenty:

    $ tmp/main examples/bracket.txt --stage "Town Hall" --out tmp/sheets
    Town Hall, 12.00 x 8.00 m
       Formation                     Spacing        Total walk  Longest
    1  Whakaeke: Wedge               1.20 x 1.40 m
    2  Whakaeke: Three rows          1.20 x 1.40 m     54.36 m   5.73 m
    3  Waiata-ā-ringa: Long rows     1.00 x 2.20 m     18.48 m   2.42 m
    4  Waiata-ā-ringa: Open windows  1.00 x 2.20 m     31.02 m   3.33 m
    5  Poi: Long poi forward         1.80 x 1.70 m     26.12 m   3.23 m
    6  Haka: Tāne forward            1.20 x 1.70 m     62.28 m   5.14 m

Each line gives a formation's spacing, which is how far apart the places in a row are, and then how
far apart the rows are. It also says how far the whole group walks to get there, and the longest walk
that any one person has.

The command saves these sheets in `tmp/sheets/town-hall`:

| File | What it is |
|-|-|
| `plan-01.svg` to `plan-06.svg` | Each shows a formation to scale, as the tutors see it from the audience. |
| `tape-marks.txt` | It gives each mark's distance from the front edge and the centre line. |
| `card-aroha.svg` and 19 more | Each has one performer's marks, moves and neighbours, as they see the stage. |
| `print.html` | It has all of those on A4 pages, to print from a browser. |

Without `--stage`, every stage is planned, and each gets its own folder. You may also repeat `--stage`,
and each stage that you name is planned once, in the show file's order. Without `--out`, nothing is
saved. A second `--out` is refused.

The program exits with 1 if a stage is too small, a group can't fill the places that are kept for it,
everyone's away from a stage or the understudies can't cover a formation. It exits with 2 for a mistake
in the show file or the command, and with 3 if the output couldn't be written. For a stage that's too
small, it lists each item that doesn't fit, and then the size that would hold the whole show.

## The show file

This is examples/absences.txt. Its first two groups are the women (wāhine) and the men (tāne).

    # An invented group of eight. Two of them will miss the Town Hall.
    title: Te Kapa Iti
    performers wāhine: Hinewai, Aroha, Mere, Kiri, Te Ao
    performers tāne: Tama, Hēmi, Nikau
    group long poi: Aroha, Te Ao
    understudy Tama: Hēmi, Nikau

    stage: Town Hall
      size: 9 x 6
      margin: 0.5
      away: Mere, Tama

    item: Poi
      room: 1 x 1
      poi: 0.75
      spread: 2 x 2
      formation: Two rows
        row may fold: 5 wāhine
        row: 3 tāne
      formation: Wedge
        row: Hinewai
        row: long poi, gap, long poi
        row: 2 anyone, Tama, 2 anyone

- Lengths are in metres, and a size gives the distance across and then the depth.
- A line that starts with `#` is a comment.
- `performers` lists people, and puts them in a group if one is named. `group` makes another group
  of people who are listed. Both may be repeated, and a performer may be in several groups.
- A group serves the whole show, wherever it's listed. It may take several lines, but a `stage`, `item`
  or `formation` line between them is a mistake, so give each item's soloist a different group name.
- `margin` is kept clear along all four edges of the stage.
- `room` is the floor that each performer has to themself. `poi` is how far a swung poi reaches from
  the performer's mark, counting the arm, and everyone is kept at least twice that apart.
- Spacing grows with the stage, up to `spread`, or to twice what's needed if that's left out.
- Rows go from front to back, and from left to right as the audience sees them. A performer's name
  is a fixed place, a group's name is a place for any of its members, `anyone` is a free place and
  `gap` is an empty one. A number repeats it. A formation needs just one place for each performer.
- Someone who has a fixed place is called a leader, and the places that are kept for a group are called
  a grouping.
- Rows are centred, so a row of six stands in the windows of a row of seven, which are the spaces
  between its people. A `gap` at one end shifts a row by half a step.
- On a stage that's too narrow for a `row may fold`, every second place steps back into a new row.
  If either half is all gaps, the other stays in the row's own position, and no row is added.

You may leave out `title`, `group`, `understudy`, `margin`, `away`, `poi` and `spread`. The indenting
is optional too.

## When people are away

In that show file, Mere and Tama will miss the Town Hall, and Tama has two understudies.

    $ tmp/main examples/absences.txt --out tmp/away
    Town Hall, 9.00 x 6.00 m
       Formation      Spacing        Total walk  Longest
    1  Poi: Two rows  1.60 x 1.60 m
    2  Poi: Wedge     1.60 x 1.60 m     11.30 m   3.58 m
    Away: Mere, Tama
    In 1, leave empty: A5, B3
    In 2, Hēmi stands in for Tama
    In 2, leave empty: C1, C5
    Changed marks: Kiri, Hēmi, Nikau

The last line says whom to re-teach: everyone with a mark that differs from the whole group's plan.
Their cards, in `tmp/away/town-hall`, say so too. Hēmi's has "Mark C3, standing in for Tama, usually C2".
Plans outline the empty places, and they and every page of every card name who's away. Someone who's
away gets no card.

- `away` names performers who miss that stage, and may be repeated. To add people for every chosen
  stage without editing the file, give the command an option such as `--away "Aroha, Kiri"`.
- The tape marks stay as they are for the whole group, and rows don't close up. Fixed places are filled
  first. The rest are ranked by row from the front, then nearest the centre line, then the audience's
  left first, and each in turn is filled if the groupings allow. So holes go to the back and the ends.
- `understudy` serves the whole show. An absent leader's fixed place goes to one of those listed,
  whatever their groups, who's present, has no fixed place in that formation and covers nobody else
  there. Leaders choose in the order of their lines, and each takes the first in their list that
  still lets the later ones be covered. With no `understudy` line, the place stays empty.
- A solo, which is a place for a group with just one member, counts as that member's fixed place, even
  in a row that may fold. So it's filled first, its owner covers nobody in that formation, and their
  understudy takes it when they're away. A larger group doesn't become a solo when the rest are away.
- As many people as possible stay on their usual marks, which are theirs in the whole group's plan for
  that stage. In the first formation, the others move as short a way from theirs as they can, in total.
  After that, the least walking comes first, then usual marks, and then sharing the walking evenly.

## Warnings and limits

- **If a save fails, run it again before you use any sheet.** It can leave old and new sheets together.
- **Replace all of a stage's cards whenever its absences change.** "Changed marks" doesn't compare with
  your last run, so it leaves out someone who was re-taught and is now back on their usual marks. A card
  is out of date if its "Away" line differs from the new plans'.
- A save deletes nothing. A plan or a card that's left in the stage's folder from an earlier run, such
  as the card of someone who's now away, is pointed out and isn't in print.html. Don't hand it out.
- Only a whole line is a comment. A `#` later in a line is read with the rest, as part of a name, say.
- Folding doesn't keep an aisle: the gaps fold too, so people may stand where you drew them.
- Room is only kept for people who are standing on their marks. Walks are straight lines, and may cross.
- Drawings show the whole stage, so on a large field, give just the area that you'll use as its `size`.
  At 60 x 40 m, names print about 1.5 mm high, and a card has no arrow for a walk under about 3 m.
- Long names print very small even at 22 x 12 m: at 1 m spacing, "Te Ao Mārama Ngata" is 3 points.
- With someone away and more than 13 present, **the plan can change more marks than it needs to.** The
  search stops after a fixed amount of work at each change, and takes the best way that it has found.
  That only happens when very many ways are within a millimetre of the least walking, as they are with
  long, nearly parallel walks. The larger the group, the fewer alternatives it follows up: 320 for 25
  people, 20 for 100, and none from 448 on.

## How sure it is

It's proved, for every possible show, that a plan follows your rows and gives everyone the room that you
asked for. On every run, the program checks that everyone present has exactly one place, that your fixed
places and groups are kept, and that the walking at each change is the least, to within a millimetre.
If a check failed, it would stop before it saved anything. Most of reading your file, and all of the
printing and drawing, is only tested, which means that it has been tried on many examples. So look over
the sheets before you hand them out.

The rest of this section gives the details. The proofs start from the show as it was read, and end at
the plan or refusal that's handed over to be printed and drawn. Their terms are in
src/layout_rules.stet, src/plan_rules.stet and src/turnout_rules.stet. It isn't proved that the program
never stops on an internal error. `stet prove --thorough` checks the proofs, and
`stet test --thorough --scripts` runs the tests.

### What's proved

These hold for every plan that's made.

- It has each formation of each item once, in the show's order.
- A formation's places are just those of the tutors' rows, each where they drew it and for the leader
  or group that they named. A row folds only if it may and is too wide, and then as described above.
  Folding never adds a row that has no place in it.
- Every place has its own item's room and the whole swing of the poi to itself, inside the stage's
  margins. Spacing is never less than that, and grows no further than the spread. That's for people
  standing on their marks.
- Each run plans for the whole group first. The plan for those who aren't away has the same places,
  with none moved, added or removed, and only a solo can become a fixed place. With nobody away, the
  two plans are the same.
- Whoever stands in for a leader is on that leader's list, and the leader is away.
- A stage's sheets are only drawn from such a plan, made for that stage.

These hold for refusals.

- A stage is refused as too small just when an item doesn't fit it. Then no other spacing or choice
  of rows to fold would fit either, as long as rows stay centred, start from the front, and are
  spaced by at least the room and twice the poi's reach, both across and back.
- The refusal names every such item and no other, in the show's order, each with a size. The item fits
  a stage of that size or larger, with the same margins. Any extra width is the least that would do.
  The item can't fit in less depth, at that width or at the stage's own.
- Every item fits the size that's given for the whole show, which is never narrower or shallower than
  the stage. It adds the least width that would do, and then the least depth for that width.
- A show file is never accepted if a formation has too many or too few places, or a performer's name in
  a row that may fold.

### What's checked on every run

The search for everyone's places isn't proved. Its answers are checked, and the checks are proved to be
enough for these rules.

- Everyone present has exactly one place in each formation, nobody who's away has any, and no place is
  shared. With nobody away, none is empty.
- A fixed place is where the tutors wrote the name, a row further back for each row in front that
  folds into two. It only goes to its owner or, when they're away, to their understudy, and it's empty
  just when they're away with no understudy line. The same goes for a solo. Any other group's place
  only goes to one of its members.
- A place that isn't fixed is only empty if filling it would empty a fixed or higher-ranked one, or
  break a grouping.
- At each change, from where everyone was standing, the total of the straight walks is the least
  that's allowed to the filled places, to within a millimetre. Other starting places may give a
  shorter first change.
- With anyone away, the first formation leaves as many people as possible on their usual marks, and
  then puts the others as near to theirs as possible, in total. In each later formation, no way with
  exactly the least walking changes fewer marks. With up to 13 present, nor does any way that's within a
  millimetre of the least.
- The whole group's plan for a stage that's large enough is only refused if there's no way to fill one
  of the show's formations. The places in that refusal do outnumber everyone who may stand in them,
  and all of each named group's places are counted.

### What's only tested

- The rest of reading the show file is tested, including that a good one is accepted and means what it
  says, and that a group that's listed under different headings is refused. So is reading `--away` and
  `--stage`.
- Tests check that the whole group's plan comes out the same whoever's away, so that the tape marks and
  usual marks match the sheets from a run with nobody away.
- They also cover how wide the spacing is between its limits, that an item's formations share it, the
  whole group's starting places, and sharing the walking evenly.
- With more than 13 present, the number of changed marks is compared with an exact model, on rows of 14
  to 36 that shift sideways. On other shows it can miss the fewest, as the warning above says.
- Tests check which understudy is chosen, and that absences are refused just when everyone's away or the
  leaders can't all be covered. The choice and the cover are compared with trying every way, on small
  shows.
- They check the wording of messages, that each stage that's too small gets one, the exit codes, saving
  the files, and the examples on this page.
- All that's printed and drawn is only tested. test/sheets_agree.py reads back the sheets of three shows,
  and checks the plans and cards against the tape marks: where everyone is drawn, where each arrow starts
  and ends, the size of the room and the poi circles, and each card's directions. It does two of them
  again with people away, and checks the empty places, the changed marks, that the tape sheet is the
  same, and that each page of each card says who's away, clear of the rest.
