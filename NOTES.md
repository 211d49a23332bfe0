# Notes

## Open questions about the spec
- **What is a grouping?** Here it's a named set of performers, such as wāhine or altos. The tutors
  mark places for it, and only its members stand there. A performer may be in several.
- **Is walking least at each change, or over the whole bracket?** At each change, as the spec says,
  from wherever the formation before left everyone. A longer move is never taken to save walking later.
- **What if a row is too wide for a stage?** The formations are the tutors' own, so the stage is
  refused, with the size that's needed, unless the tutors have said that the row may fold in two.
- **Is the room kept during a move?** No, only in the formations. A move is a straight line, and two
  lines may cross.
- **Should places be the same on every stage?** Each stage gets its own least walking, so a free
  performer's place may differ between stages. To rehearse for one, lay its tape marks in the hall.

## Rules that must always hold
1. I have exactly one place in each formation, and nobody else has it.
2. A place that the tutors fixed for a leader, or kept for a group, goes to nobody else.
3. At each change, no other way to fill the places has less walking in total.
4. I always have the room that the item asks for: nobody stands in it, our poi can't meet, and all
   of it is on the stage.
5. A show is only refused if it really can't be done, and then the tutors are told why.
6. My card, the floor plan and the tape marks all send me to the same spot, with left and right as
   I see them when I face the audience.
