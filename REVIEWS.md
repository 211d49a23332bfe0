# Reviews

## 2027-01-08, at 14b501c

### Bug: a long row that shifts sideways has far more changed marks than it needs

Run this with `--away p1`:

    performers: p1, p2, p3, p4, p5, p6, p7, p8, p9, p10, p11, p12
    performers: p13, p14, p15, p16, p17, p18, p19, p20, p21, p22, p23, p24
    stage: Arena
      size: 30 x 20
    item: One
      room: 1 x 1
      formation: Left
        row: 24 anyone, 6 gaps
    item: Two
      room: 1 x 1.05
      formation: Right
        row: 6 gaps, 24 anyone

**The right answer** changes at most 8 people's marks. In formation 2, put p3 on A1, p6 on A3, p9 on
A6, p12 on A9, p15 on A12, p18 on A15, p21 on A18 and p24 on A21, and leave the rest on their usual
marks. That fills the same places and walks 0.60 mm more than the least, in all. The owner has settled
that walking is least "to within a millimetre", so this way is allowed. The ticket's first must-hold,
which is rule 12 in NOTES.md, says that no allowed way leaves more people on their usual marks.

**The program** names 20 of the 23 under "Changed marks", and exits with 0 and no warning, in 0.6 s.
Its own way isn't the exact least either, but 0.06 mm more. So twelve more people are re-taught, to
save half a millimetre among them all.

NOTES.md's open question names this gap, but its example is "hundreds of people on a field", and the
owner hasn't agreed to it. Groups of an ordinary size meet it, with walks of about 6 m. With 20 people,
`20 anyone` in both rows and Two's room at `1 x 1.1`, 16 are moved where 9 would do. It showed in 4 of
1,500 random shows of 16 to 80 people, all on a 30 x 20 m stage. I didn't find it on a smaller one.

### For the owner to decide

None of these breaks a written rule, but each could hurt a user.

- **An understudy can empty a solo.** With `group solo: Hana`, `understudy Tama: Hana, Pita`, and
  `row: solo` in front of `row: anyone, Tama, anyone`, Tama's absence sends Hana to his place. The
  solo at front and centre is left empty, though Pita was free. The only sign is "leave empty: A1".
- **A second `--stage` silently replaces the first,** though `--away` may be repeated. On the example,
  `--stage "Town Hall" --stage "Marae ātea" --away Mere` plans only the second. With `--out`, Town
  Hall's folder keeps its old sheets, with Mere in them, and there's no warning.
- **A save that fails partway leaves sheets that disagree,** as NOTES.md says. After one with Mere away,
  the plans were new and Ngaire's card still had her old marks. It exits with 3, and names only the
  file that failed. A card doesn't say who's away, so an old one looks like a new one with no changes.
- **One absence can still change half the group's marks,** since the least walking comes first. In the
  example, with only Moana away from Marae ātea, 11 of the 19 are named.
- **Walks can meet head on.** `row: Hana, Mere` and then `row: Mere, Hana`, in a poi item, sends them
  along the same line with no warning. The owner has settled that room is kept only in formations.

### What else was tried, with no bug found

- 6,000 random shows of up to 8 people, with overlapping groups, gaps, folds, poi, absences and
  understudies, against a separate model that tries every way. The saved cards agreed on places,
  stand-ins, holes, least walking, usual marks and evenness. So did the refusals, the size for the
  whole show and "Changed marks", and no absence changed a tape sheet.
- The 1,500 larger shows above, against a separate solver. Walking was always least to a millimetre.
- Each person of the example away from each stage. Two plans and a card, looked at in a browser.
- Names with markup, emoji, combining macrons, other scripts, 200 letters or clashing file names.
  Lengths with commas, signs, units and too many digits.
- The example cut short at every byte, given twice over, in UTF-16, through a pipe and through a link.
  Saving through a link, onto a file and over an earlier run, and printing to a full device.
- 1,000 people. Six formations took 4 s, or 9 s with three away. Three formations of a single row of
  1,000 took 9 s, or 30 s with three away.
