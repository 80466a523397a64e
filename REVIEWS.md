# Reviews

## 2027-01-09, at 6431a94
**No bug found.** Four things work as NOTES.md says, but could hurt a user. They're listed below.

### What was tried
All of it was typed into the built program, on a terminal.
- 150 random rehearsals without fixtures, against a model written for this review: about 13,600
  actions, 1,000 warnings and 600 retimes, with undo, refused retimes and their questions. The clock,
  the warnings, the laying order and the bathroom's opening times all agreed.
- 72 random rehearsals with fixtures as thin as 1 mm, retimed as they went. None panicked. For the 41
  that finished, the pieces as printed covered the floor exactly.
- Odd times, offsets and sizes on the form, the same fixture twice, pastes and stray keys at a
  warning or a dialog, Ctrl-T twice, and screens from 1 x 1 up.
- `--save` through a link, to a folder and to a full device, and after four signals and a closed
  terminal. The plan was saved, or else printed with the reason.
- Ctrl-T on finished floors took 0.4 s for 6 x 4.8 m in 300 mm tiles, and 16 s and 25 MB for
  20 x 19.8 m in 600 mm tiles, after 10,000 keys. With 50 mm tiles in the largest room, a reach of
  1500 makes it 0.2 s a stride, which is four times what README.md's half a minute suggests.

### For the owner to decide
Worst first. Each starts from the sample form with room 800 x 1200, door 800 at 0, no bathroom door
or fixtures, tiles of 800 x 400, a row offset of 0, reach 1000 and supplies outside. "Retime" means:
press r, change the field, and press Ctrl-T.

1. **One mistyped retime can shut out the right times, without warning.** Start, and press f, Tab
   twice, Space twice, z, Z, Up three times, Space four times and e. She's out after 24h 9m 36s.
   Retime with Setting time `2m`, meaning `2h`. It's accepted, and the `Z` is dropped with no word.
   Now `2h`, and even the original `24h`, are refused: "You'd step on the tile at 0, 800 before it
   had set." She has to undo back to that wait and do the rest again. Should a dropped `Z` come back
   when it's needed, or should she be asked before it goes?
2. **Enter in place of Ctrl-T throws away a finished rehearsal, without asking.** Start, and press
   f, Space six times and r. Type `48h` as the Setting time, and press Enter. A new rehearsal starts,
   and the old one can no longer be retimed. `q` then prints and saves its plan, with "Keep off each
   tile for 24h". Should Enter ask here too, now that a finished rehearsal is worth keeping?
   Likewise, if she finishes a second room, presses `u` and quits, the first room's plan is saved.
3. **"The bathroom opens again" can name a moment when it shuts again.** With room 800 x 1300,
   bathroom door `700 at 0 right` and reach 1100, start, and press f, Space, y, Space, Z, Space, y and
   Space five times. The plan says that it opens again at 24:04:30, but the next spread starts at that
   second, so nobody can use it until 48:15:00. The second closing is listed, but with no time of its
   own. Should the plan say how long the bathroom stays open?
4. **A field that Ctrl-T ignores can stop it, and the message can blame the times.** Start, and press
   f and Space twice. Retime with Room `800 x 1300` and To cut `30m`. The form says "The adhesive would
   dry before a tile could be cut and laid.", though her rehearsal has no cuts. With Room put back,
   the same times are accepted. Should Ctrl-T read only its six fields?

## 2027-01-09, at 07ef01e
**One bug found:** the form refuses a room that has a wide enough way through. Four more things are
for the owner to decide, and the four above are still open.

### What was tried
This review looked where the last one didn't. All of it was typed into the built program.
- 1,600 random jobs with fixtures, offsets and first tiles, against a model written for this review.
  The refusals, the counts and the piece that the form names all agreed.
- 392 random rehearsals with fixtures, against the same model: about 75,000 keys and 5,300 warnings.
  The status and each warning agreed. So did SETTING OUT, the laying order, the bathroom's times and
  the cuts in the 341 plans. The model shares her 100 mm strides, so it couldn't find the bug below.
- `best` in 328 small rooms with fixtures, against trying every first tile. It agreed, ties included.
- Mouse clicks, Ctrl-Z and `fg`, resizing, and help over the plan. Nothing was lost. With its output
  sent to a file or a pipe, the program refuses to start, so `--save` is the only way to a file.

### The bug
**A gap of 679 mm between two fixtures' corners doesn't let her through, so the job is refused.**
- **Input:** the sample form with Room `3000 x 3000`, Door `800 at 2000`, Bathroom door
  `700 at 100 far` and Fixtures `1210 x 600 at 0, 1690; 1310 x 600 at 1690, 610`. That's a counter
  from each side wall, one further in than the other. Their nearest corners are at 1210, 1690 and
  1690, 1210, which are 679 mm apart.
- **Right answer:** the job is accepted. NOTES.md says "A gap of 500 mm always lets her through",
  and nothing here is narrower. Her 400 x 400 mm would pass straight between the counters' ends, with
  40 mm to spare on each side.
- **What it did:** the form says "The fixtures leave no way to the bathroom.", and Enter does nothing.
  With no bathroom door, it says "The piece at 0, 0 is out of reach." With the second fixture as
  `1300 x 600 at 1700, 610`, both jobs are accepted.

If the 500 mm was meant to be measured parallel to a wall, neither NOTES.md nor README.md says so.

### For the owner to decide
Worst first. Each starts from the sample form.

1. **Ctrl-C loses an unfinished rehearsal, without asking.** Start, lay some tiles and press Ctrl-C.
   The program ends at once, and nothing is kept. Rule 8 names only Enter and `q`. Should Ctrl-C ask?
2. **A shallow cupboard is refused, though she could tile it from the doorway.** With Room
   `900 x 700`, Door `800 at 50`, no bathroom door and Fixtures `900 x 350 at 0, 0`, the form says
   "The fixtures leave no way in." Yet all of the floor is within 350 mm of the door's wall. With a
   fixture 300 deep, it's accepted. Must her whole body fit in the room? No rule says so.
3. **A thin fixture can be missing from the map.** With Row offset `0` and Fixtures
   `900 x 10 at 0, 600`, as for a shower screen, start and press Up nine times. She's told "There's no
   room for you there.", but the map shows only an ordinary joint. NOTES.md warns of this for thin
   pieces alone. Should a fixture always show?
4. **Ctrl-T can take minutes where README.md says half a minute.** Use Room `20000 x 20000`, Door
   `500 at 0`, no bathroom door or fixtures, Tile `50 x 50`, Row offset `0` and Supplies `outside`.
   Press f, spread on a piece in the middle of the doorway, and say yes. After 500 presses of `z`,
   Ctrl-T took 92 s. With Reach `1500`, it took 68 s after only 100. In a room of 4 x 3 m, each
   action took under 0.01 s. Should README.md give the slower figure?
