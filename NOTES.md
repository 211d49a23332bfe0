# Notes

## Rules that must always hold
1. I have exactly one place in each formation, and nobody else has it. If I'm away, I have none.
2. A place that the tutors kept for a group goes to nobody else, except by rule 13. A fixed place only
   goes to its owner or, when they're away, to their understudy.
3. At each change, no other way to fill the same places would save even a millimetre of walking in
   total.
4. I always have the room that the item asks for: nobody stands in it, our poi can't meet, and all
   of it is on the stage.
5. A show is only refused if it really can't be done, and then the tutors are told why.
6. My card, the floor plan and the tape marks all send me to the same spot, with left and right as
   I see them when I face the audience.
7. Lists that the tutors wrote under different headings are never merged into one group.
8. A stage that's enlarged to the size given for the whole show is no longer too small. With a
   centimetre less, on a side that had to grow, it still is.
9. Folding never adds a row that nobody stands in when the whole group is there.
10. An absence never changes the tape sheet.
11. A place that isn't fixed is only empty if filling it would empty a fixed or higher-ranked one, or
    break a grouping.
12. In each formation, no other way that's allowed leaves more people on their usual marks, which are
    theirs in the whole group's plan for that stage. A way is allowed if it fills the same places with
    the same stand-ins, keeps rules 1 and 2 and, after the first formation, has the least walking.
    With more than 13 present, where being sure would take too long, the best way that's found within
    the millimetre will do. It never changes more marks than a way with exactly the least walking.
13. A solo is a place for a group that's listed with just one member. A soloist who's present always
    has their solo. When they're away, it's covered just as a fixed place is.
14. After a save that succeeds, every stage that the tutors named has new sheets, and its new cards
    and plans name the same people as away.

## Other rules
- A grouping is a named set of performers, such as wāhine or altos. The tutors mark places for it,
  and only its members stand there. A performer may be in several.
- Formations follow each other in the file's order, and the step from one item to the next is a
  change like any other. Walking on and off the stage isn't counted.
- Walking is least at each change, to within a millimetre, from wherever the formation before left
  everyone. A longer move is never taken to save walking later.
- The whole group's first formation starts in the listed order, and is rearranged while that shortens
  the first change. This doesn't always find the best start, where the first two formations keep
  places for different groups. The tutors can fix more of the first formation's places.
- With anyone away, the first formation leaves the most people on their usual marks, and then has the
  least total distance between the others' usual marks and their new ones. It takes no account of the
  first change.
- Each stage gets its own least walking, so a free performer's place may differ between stages. To
  rehearse for one, lay its tape marks in the hall.
- Of the ways with the least walking that leave the most people on their usual marks, one that shares
  the walking most evenly is taken. A way that's more even still may be taken if it leaves as many on
  their marks, and adds less than a millimetre in all. A tie goes the same way on every run.
- An item's formations share one spacing and one set of marks. Marks are lettered by row from the
  front, and numbered from the audience's left, so a row in one formation may skip numbers.
- Spacing that's between the room and the spread is rounded down to 10 cm.
- The first row is half a step behind the front margin. A formation is never slid off the centre
  line to make it fit, and gaps at its sides and back need no floor.
- Room is kept only in the formations. A move is a straight line, and two lines may cross.
- An item's poi reach applies to everyone in it. Rows stay a full swing apart, even if they stand in
  each other's windows, and a stage that's too shallow for that is refused.
- A stage that's too narrow for a row is refused, unless the tutors have said that the row may fold.
- A row that may fold can't name a performer. It folds once, and the rows behind it move back.
  Its gaps fold with it. A half that's all gaps takes no row, so the other half stands in the row's
  own position, and nobody moves back. A row of gaps that the tutors wrote never folds, and takes a row.
- If several names given to `--stage` are unknown, the first is reported. A second `--out` is refused
  even if it names the same folder.
- If any chosen stage is too small, nothing is saved. Each such stage is reported with every item
  that doesn't fit, and a size that would hold that item. If the stage is too narrow, that's the
  least width, and otherwise the width that the rows take on it. The depth is the least at that width.
- A stage's report ends with a size for the whole show: the least width at which every item can fit,
  and the least depth at that width, neither less than the stage's own. Fewer rows may fold there, so
  it may be shallower than the size that's given for one item.
- A refusal gives the true size even above 1000 m, though a show file can't have a stage that large.
- A stage that's too small for the whole group, or a formation that the whole group can't fill, is
  refused whoever's away.
- Each chosen stage that everyone's away from, and each formation whose leaders can't all be covered
  there, is reported along with any other refusal. A formation's line names all of its absent leaders
  who have understudy lines, in the order of those lines.
- An understudy only covers the leader whose line names them, and never for another understudy. A
  line for someone who has no fixed place or solo does nothing.
- Where anyone's away, a solo is drawn as a fixed place on the plans, and its owner's card says "your
  fixed place". With nobody away, it's drawn and worded as its group's place.
- These are mistakes in `away`, `--away` or `understudy`: a name that isn't a performer's, an empty
  list, `away` outside a stage, a second line for one leader, and someone understudying themself. They
  count even under a stage that isn't chosen. Naming someone twice is harmless.
- Under the table, stand-ins are in the order of the understudy lines, marks in the tape sheet's
  order, and names as the performers were listed.
- A card's neighbour is the nearest person in the row, even across an empty place. A card's file has
  the same name whoever's away.
- Sheets are replaced one at a time, and none is ever deleted. A plan or a card that's left in a
  stage's folder from an earlier run, such as the card of someone who's now away, is pointed out, and
  isn't in print.html. No others are: the
  folder of a stage that's been renamed, removed or left out by `--stage` keeps its old sheets, with
  no warning. A save that fails partway leaves old and new sheets together, and its message only
  names the file that failed.
- A drawing shows the whole stage, however little of it is used.
- A group has the same colour on every floor plan. There are six, so from the seventh group on, its
  places and its entry in the legend have its number too.
- An arrow stops at the edge of the place that it leads to. A walk that's too short on paper for an
  arrow's head has only a dot at its start, and the card's words.
- The "Away" line on a plan or a card is never wrapped, so a long one is in smaller type.
- A card has six formations to a page, and goes on in `card-NAME.2.svg`.
- Names match whatever their case, but macrons count. A performer or a group can't be called
  `anyone`, `gap` or `gaps`, have a comma, or begin with a number and a space.
- Lengths are whole centimetres up to 1000 m, and a repeat in a row is from 1 to 1000.
- Only a whole line can be a comment. Any kind of line break ends a line, including a soft one.
