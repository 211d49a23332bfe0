# Notes

## Rules that must always hold
1. I have exactly one place in each formation, and nobody else has it. If I'm away, I have none.
2. A place that the tutors kept for a group only goes to one of its members, except for a solo, which
   counts as a fixed place. If I'm present, I have my fixed place. If I'm away, only my understudy may.
3. At each change, from wherever the formation before left everyone, no other way to fill the same
   places would save even a millimetre of walking in total.
4. I always have the room that the item asks for: nobody stands in it, our poi can't meet, and all
   of it is on the stage.
5. A show is only refused if it really can't be done, and then the tutors are told why. A stage that's
   enlarged to the size given for the whole show is no longer too small. With a centimetre less, on a
   side that had to grow, it still is.
6. My card, the floor plan and the tape marks all send me to the same spot, with left and right as
   I see them when I face the audience.
7. Lists that the tutors wrote under different headings are never merged into one group.
8. Folding never adds a row that nobody stands in when the whole group is there.
9. An absence never changes the tape sheet.
10. A place that isn't fixed is only empty if filling it would empty a fixed or higher-ranked one, or
    break a grouping.
11. In each formation, no other way that's allowed leaves more people on their usual marks, which are
    theirs in the whole group's plan for that stage. A way is allowed if it fills the same places with
    the same stand-ins, and keeps rules 1 to 3. With more than 13 present, where being sure would take
    too long, the best way that's found will do. It never changes more marks than a way with exactly
    the least walking.
12. After a save that succeeds, every stage that the tutors named has new sheets, and its new cards
    and plans name the same people as away.

## Other rules

### The show file and the command
- Names match whatever their case, but macrons count. A performer or a group can't be called
  `anyone`, `gap` or `gaps`, have a comma, or begin with a number and a space.
- Lengths are whole centimetres up to 1000 m, and a repeat in a row is from 1 to 1000.
- Any kind of line break ends a line, including a soft one.
- These are mistakes in `away`, `--away` or `understudy`: a name that isn't a performer's, an empty
  list, `away` outside a stage, a second line for one leader, and someone understudying themself. They
  count even under a stage that isn't chosen. Naming someone twice is harmless.
- If several names given to `--stage` are unknown, the first is reported.

### Fitting the rows
- Spacing that's between the room and the spread is rounded down to 10 cm.
- The first row is half a step behind the front margin. A formation is never slid off the centre
  line to make it fit, and gaps at its sides and back need no floor.
- In an item with poi, rows stay a full swing apart, even if they stand in each other's windows.
- A row folds at most once. A row of gaps that the tutors wrote never folds, and takes a row.

### Choosing places
- The step from one item to the next is a change like any other. Walking on and off the stage isn't
  counted.
- The whole group's first formation starts in the listed order, and is rearranged while that shortens
  the first change. This doesn't always find the best start, where the first two formations keep
  places for different groups. The tutors can fix more of the first formation's places. With anyone
  away, the first formation isn't rearranged again to suit the first change.
- Each stage is planned by itself, so a free performer's place may differ between stages. To rehearse
  for one, lay its tape marks in the hall.
- Of the shortest ways that keep rule 11, one that shares the walking most evenly is taken. A way that's
  more even still may be taken if it keeps rules 3 and 11. A tie goes the same way on every run.
- An understudy only covers the leader whose line names them, and never for another understudy. A
  line for someone who has no fixed place or solo does nothing.

### Refusals
- If any chosen stage is refused, nothing is saved.
- The size that's given for an item that doesn't fit has the least width if the stage is too narrow, and
  otherwise the width that the rows take on it. Fewer rows may fold at the size for the whole show, so
  that may be shallower than one item's. Either may be above the 1000 m that a show file allows.
- A stage that's too small for the whole group, or a formation that the whole group can't fill, is
  refused whoever's away.
- Each chosen stage that everyone's away from, and each formation whose leaders can't all be covered
  there, is reported along with any other refusal. A formation's line names all of its absent leaders
  who have understudy lines, in the order of those lines.

### What's printed and saved
- An item's formations share one set of marks. Marks are lettered by row from the front, and numbered
  from the audience's left, so a row in one formation may skip numbers.
- Under the table, stand-ins are in the order of the understudy lines, marks in the tape sheet's
  order, and names as the performers were listed.
- Where anyone's away, a solo is drawn as a fixed place on the plans, and its owner's card says "your
  fixed place". With nobody away, it's drawn and worded as its group's place.
- A group has the same colour on every floor plan. There are six, so from the seventh group on, its
  places and its entry in the legend have its number too.
- An arrow stops at the edge of the place that it leads to. A walk that's too short on paper for an
  arrow's head has only a dot at its start, and the card's words.
- The "Away" line on a plan or a card is never wrapped, so a long one is in smaller type.
- A card's neighbour is the nearest person in the row, even across an empty place.
- A card has six formations to a page, and goes on in `card-NAME.2.svg`. Its file has the same name
  whoever's away.
- The folder of a stage that's been renamed, removed or left out by `--stage` keeps its old sheets, with
  no warning. The message for a failed save only names the file that failed.
