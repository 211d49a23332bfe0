# Reviews

## 2027-01-08, at 14b501c

### Bug: a long row that shifts sideways has far more changed marks than it needs

Run this with `--away p1`:

    performers: p1, p2, p3, p4, p5, p6, p7, p8, p9, p10, p11, p12
    performers: p13, p14, p15, p16, p17, p18, p19, p20, p21, p22, p23, p24
    stage: Arena
      size: 30 x 20
    item: One
      room: 1 x 1
      formation: Left
        row: 24 anyone, 6 gaps
    item: Two
      room: 1 x 1.05
      formation: Right
        row: 6 gaps, 24 anyone

**The right answer** changes at most 8 people's marks. In formation 2, put p3 on A1, p6 on A3, p9 on
A6, p12 on A9, p15 on A12, p18 on A15, p21 on A18 and p24 on A21, and leave the rest on their usual
marks. That fills the same places and walks 0.60 mm more than the least, in all. The owner has settled
that walking is least "to within a millimetre", so this way is allowed. The ticket's first must-hold,
which is rule 12 in NOTES.md, says that no allowed way leaves more people on their usual marks.

**The program** names 20 of the 23 under "Changed marks", and exits with 0 and no warning, in 0.6 s.
Its own way isn't the exact least either, but 0.06 mm more. So twelve more people are re-taught, to
save half a millimetre among them all.

NOTES.md's open question names this gap, but its example is "hundreds of people on a field", and the
owner hasn't agreed to it. Groups of an ordinary size meet it, with walks of about 6 m. With 20 people,
`20 anyone` in both rows and Two's room at `1 x 1.1`, 16 are moved where 9 would do. It showed in 4 of
1,500 random shows of 16 to 80 people, all on a 30 x 20 m stage. I didn't find it on a smaller one.

### For the owner to decide

None of these breaks a written rule, but each could hurt a user.

- **An understudy can empty a solo.** With `group solo: Hana`, `understudy Tama: Hana, Pita`, and
  `row: solo` in front of `row: anyone, Tama, anyone`, Tama's absence sends Hana to his place. The
  solo at front and centre is left empty, though Pita was free. The only sign is "leave empty: A1".
- **A second `--stage` silently replaces the first,** though `--away` may be repeated. On the example,
  `--stage "Town Hall" --stage "Marae ātea" --away Mere` plans only the second. With `--out`, Town
  Hall's folder keeps its old sheets, with Mere in them, and there's no warning.
- **A save that fails partway leaves sheets that disagree,** as NOTES.md says. After one with Mere away,
  the plans were new and Ngaire's card still had her old marks. It exits with 3, and names only the
  file that failed. A card doesn't say who's away, so an old one looks like a new one with no changes.
- **One absence can still change half the group's marks,** since the least walking comes first. In the
  example, with only Moana away from Marae ātea, 11 of the 19 are named.
- **Walks can meet head on.** `row: Hana, Mere` and then `row: Mere, Hana`, in a poi item, sends them
  along the same line with no warning. The owner has settled that room is kept only in formations.

### What else was tried, with no bug found

- 6,000 random shows of up to 8 people, with overlapping groups, gaps, folds, poi, absences and
  understudies, against a separate model that tries every way. The saved cards agreed on places,
  stand-ins, holes, least walking, usual marks and evenness. So did the refusals, the size for the
  whole show and "Changed marks", and no absence changed a tape sheet.
- The 1,500 larger shows above, against a separate solver. Walking was always least to a millimetre.
- Each person of the example away from each stage. Two plans and a card, looked at in a browser.
- Names with markup, emoji, combining macrons, other scripts, 200 letters or clashing file names.
  Lengths with commas, signs, units and too many digits.
- The example cut short at every byte, given twice over, in UTF-16, through a pipe and through a link.
  Saving through a link, onto a file and over an earlier run, and printing to a full device.
- 1,000 people. Six formations took 4 s, or 9 s with three away. Three formations of a single row of
  1,000 took 9 s, or 30 s with three away.

## 2027-01-08, a second look, at 2e358bf

I found no new bug. The code hasn't changed since the review above, so its bug is still open.

### For the owner to decide

Each of these could fairly be meant, but could hurt a user.

- **A second absence can change someone's marks without naming them.** In the example, run Town Hall
  with Hinewai away, and teach Pita his new C5, D3 and C4. Then add Aroha to `--away`. Pita is back on
  his usual B9, C4 and B3, so "Changed marks" leaves him out, though the card that he holds is now
  wrong. That happens to someone in 22 of the 380 ways to lose one person and then another there.
- **An understudy line does nothing for a soloist who's written as a group,** as README.md suggests.
  With `group solo: Hana`, `understudy Hana: Mere`, and `row: solo` in front of `row: 2 anyone`, Hana's
  absence leaves the solo empty, though Mere is free. The only sign is "leave empty: A1".
- **Folding can put people in an aisle.** With room and spread at `1 x 1` on a stage 7 m wide,
  `row may fold: 3 anyone, 2 gaps, 3 anyone` becomes two lopsided rows. A2 and B2 stand 0.50 m either
  side of the centre line, just where the tutors drew their gaps. Nothing printed says that it folded.
- **Starting places look only one formation ahead.** Take performers `a` to `h`, 1 m apart, in
  `8 anyone` twice and then `h, g, f, e, d, c, b, a`. They walk 32 m at the second change, where
  another start would need no walking at all. The owner has settled that a start may not be the best.
- **Full names print too small to read on a stage of ordinary size.** On 22 x 12 m at 1 m spacing, a plan
  has "Te Ao Mārama Ngata" in 1.04 mm type, which is 3 points. README.md only warns about large fields.
- **A `#` later in a line becomes part of a name.** `performers: Hana, Mere, # Kiri` still gives Kiri
  a place and a card. NOTES.md says that only a whole line can be a comment, but README.md doesn't.
- **Formations that can't be filled are reported one at a time.** With one person in `solo`, a formation
  with `2 solo` hides a later one with `3 solo`. Small stages and uncovered leaders are all told at once.
- **Spacing can stop short of a spread that fits.** `8 anyone` with a room of 1 m and a spread of 1.25 m
  needs 10 m at its widest, but on a stage 10.3 m wide it's rounded down to 1.20 m.

### What else was tried, with no bug found

- 1,500 shifting rows of 9 to 13 people with one or two away, against a separate exact solver. The saved
  cards always had the least walking and the most usual marks, as NOTES.md promises up to 13.
- 5,000 random shows of 1 to 60 people, with room from 1 cm to 9 m, up to nine groups, long runs of gaps
  and up to all but one away. I looked only for panics and delays. None panicked, and the slowest took 4.4 s.
- Every pair of the example away from Town Hall. "Changed marks" always named just those whose cards'
  marks differ from a separate run with nobody away.
- The sheets are the same byte for byte for one stage alone or all together, for absences given in the file
  or the command, after someone's away and back, and after six runs save to one folder at once.
- Printing print.html to PDF in Chromium, for 6 formations and for 108. The counts of upright and sideways
  pages were right. Cutting the 108 back to 6 pointed out all 442 old sheets.
- A show file that's where a sheet would be saved, which is left unharmed. Names that differ only by an
  apostrophe's shape, a full stop or an invisible space, which each get a card of their own.
- Blocks of people that regroup between two formations. 2,000 took at most 6.3 s, and 1,000 with a tenth
  of them away took at most 1.7 s.
