# Reviews

## 2027-01-09, at 6431a94
**No bug found.** Four things work as NOTES.md says, but could hurt a user. They're listed below.

### What was tried
All of it was typed into the built program, on a terminal.
- 150 random rehearsals without fixtures, against a model written for this review: about 13,600
  actions, 1,000 warnings and 600 retimes, with undo, refused retimes and their questions. The clock,
  the warnings, the laying order and the bathroom's opening times all agreed.
- 72 random rehearsals with fixtures as thin as 1 mm, retimed as they went. None panicked. For the 41
  that finished, the pieces as printed covered the floor exactly.
- Odd times, offsets and sizes on the form, the same fixture twice, pastes and stray keys at a
  warning or a dialog, Ctrl-T twice, and screens from 1 x 1 up.
- `--save` through a link, to a folder and to a full device, and after four signals and a closed
  terminal. The plan was saved, or else printed with the reason.
- Ctrl-T on finished floors took 0.4 s for 6 x 4.8 m in 300 mm tiles, and 16 s and 25 MB for
  20 x 19.8 m in 600 mm tiles, after 10,000 keys. With 50 mm tiles in the largest room, a reach of
  1500 makes it 0.2 s a stride, which is four times what README.md's half a minute suggests.

### For the owner to decide
Worst first. Each starts from the sample form with room 800 x 1200, door 800 at 0, no bathroom door
or fixtures, tiles of 800 x 400, a row offset of 0, reach 1000 and supplies outside. "Retime" means:
press r, change the field, and press Ctrl-T.

1. **One mistyped retime can shut out the right times, without warning.** Start, and press f, Tab
   twice, Space twice, z, Z, Up three times, Space four times and e. She's out after 24h 9m 36s.
   Retime with Setting time `2m`, meaning `2h`. It's accepted, and the `Z` is dropped with no word.
   Now `2h`, and even the original `24h`, are refused: "You'd step on the tile at 0, 800 before it
   had set." She has to undo back to that wait and do the rest again. Should a dropped `Z` come back
   when it's needed, or should she be asked before it goes?
2. **Enter in place of Ctrl-T throws away a finished rehearsal, without asking.** Start, and press
   f, Space six times and r. Type `48h` as the Setting time, and press Enter. A new rehearsal starts,
   and the old one can no longer be retimed. `q` then prints and saves its plan, with "Keep off each
   tile for 24h". Should Enter ask here too, now that a finished rehearsal is worth keeping?
   Likewise, if she finishes a second room, presses `u` and quits, the first room's plan is saved.
3. **"The bathroom opens again" can name a moment when it shuts again.** With room 800 x 1300,
   bathroom door `700 at 0 right` and reach 1100, start, and press f, Space, y, Space, Z, Space, y and
   Space five times. The plan says that it opens again at 24:04:30, but the next spread starts at that
   second, so nobody can use it until 48:15:00. The second closing is listed, but with no time of its
   own. Should the plan say how long the bathroom stays open?
4. **A field that Ctrl-T ignores can stop it, and the message can blame the times.** Start, and press
   f and Space twice. Retime with Room `800 x 1300` and To cut `30m`. The form says "The adhesive would
   dry before a tile could be cut and laid.", though her rehearsal has no cuts. With Room put back,
   the same times are accepted. Should Ctrl-T read only its six fields?
