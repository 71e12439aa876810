# Reviews
Bugs 1 to 3 have been fixed, and so has what questions 1 and 10 describe. The owner has chosen to leave what the other questions describe.

## 2027-01-08, of a9751c9
Two bugs, both in reading an edit list. In each, an event is dropped without a word, and someone who said no looks cleared.

The examples use the shoot in `three_takes` (src/importing.tests), at 25 fps. Street has frames 1–500 and starts at 10:00:00:00, with Rosa logged in 100–200, and she refuses broadcast. Roof has frames 1001–1400. Both bugs were seen on the built server and through the page.

### Bug 1: a dissolve's line that lacks a field becomes black
Import this list, whose third line has a blank reel:

    001  ROOF   V  C      00:00:04:00 00:00:05:00 01:00:00:00 01:00:01:00
    002  ROOF   V  C      00:00:05:00 00:00:05:00 01:00:01:00 01:00:01:00
    002         V  D 010  10:00:04:00 10:00:05:00 01:00:01:00 01:00:02:00
    * FROM CLIP NAME: Roof
    * TO CLIP NAME: Street
    003  ROOF   V  C      00:00:05:00 00:00:06:00 01:00:02:00 01:00:03:00

- **The right answer:** it's refused, with line 3 as unreadable, as a `C` line with a blank reel is. NOTES.md says that a line beginning with a digit is only passed over if it's plainly not picture, and that one whose track can't be made out is refused. With its reel, the list gives Street 101–125, and broadcast is uncleared in 26–50.
- **What it did:** the preview gave no fault, 3 pieces, 75 frames and nothing uncleared. The cut became Roof 1101–1125, **25 frames of black**, and Roof 1126–1150. The report had no rows, and Rosa was told of no frames in the cut.
- The server does the same if line 3 has no track (`002  STREET  D 010 …`), if its reel runs into its track (`002  STREETV  D 010 …`), or if it's a wipe with a blank reel (`002  V  W001 010 …`).

### Bug 2: an event after a no-break space or a byte order mark becomes black
Import this list, with a no-break space (U+00A0) before `002`, as text that's pasted from a mail may have:

    001  ROOF   V  C  00:00:04:00 00:00:05:00 01:00:00:00 01:00:01:00
    002  STREET V  C  10:00:04:00 10:00:05:00 01:00:01:00 01:00:02:00
    003  ROOF   V  C  00:00:05:00 00:00:06:00 01:00:02:00 01:00:03:00

- **The right answer:** Roof 1101–1125, Street 101–125 and Roof 1126–1150, with broadcast uncleared in 26–50. NOTES.md says that the spaces around a line never matter. Refusing line 2 would at least be safe.
- **What it did:** as in bug 1. It gave no fault, put black in place of Street, and made a report with no rows.
- A byte order mark before `002` does the same, as when two UTF-8 files are joined and the second has no title. On the server, so do U+2003, U+3000 and U+200B. A mark at the very start of the file is fine.
- Other lines are lost in the same way. After U+00A0, an `M2` speed change was accepted. With U+00A0 after its `*`, a `FROM CLIP NAME: Street` was ignored, and the event went by its reel, ROOF. At the end of an event's line, U+00A0 gets it refused as unreadable.

### For the owner to decide
Each was seen, and may be what's wanted. The first five are in NOTES.md or README.md.
1. **Should a take's start timecode follow its first frame?** Shorten Street to 100–500, and its start stays 10:00:00:00, with no warning. Source 10:00:04:05–10:00:05:05 is Street 106–130, which shows Rosa. It's now imported as 205–229, and is cleared.
2. **Should a take be protected while an undo needs it?** After an import that leaves Sky out, deleting Sky is accepted. The undo is then refused, and the cut that was built by hand is gone for good.
3. **Should an import that changes no piece keep the earlier undo?** Import a wrong list twice, and the undo only brings back that list's cut.
4. **Should logging someone who is disabled enable them?** Someone who has only said no can be disabled, and then logged. Their frames are uncleared, but they can't sign in to look.
5. **Are the limits on size enough?** 999 pieces of one take work with 3,400 appearances, and are refused for memory with 3,600. The largest list's timelines take 0.4 s with one person on screen, 3.5 s with 11, and 9 s with 32. All are far past a music video.
6. **Should an import refuse to guess a take?** With a take called "1" and none called "1.3", the clip name `1.3` is imported as take "1", since what follows the last dot is dropped. The preview names no takes, so nothing shows it.
7. **Should a range keep its order beside a name in Arabic or Hebrew?** On the clearance screen, a take "شارع" with frames 100–110 is drawn with 110 on the left, and so are the frames after a person's name. That's right for someone reading from the right, and backward for anyone else.
8. **Should takes that look alike be refused?** "Street wide" with one space and with two are both accepted, as are "Sky" with and without a zero-width space.

### What else was tried, with no bug found
- **Callers:** a visitor, a performer and a demoted editor on editors' calls, an editor inviting over an admin's invitation, and ADMIN_EMAIL set to a performer's address.
- **Undoing and importing:** eight undos at once after a kill, an import sent twice, stale trims, and the largest numbers as frames.
- **Lists:** one that's cut short or has its events twice, overlaps, faults on either side of a dissolve, accents and capitals in names, and 99 hours of black.
- **Saved data:** a journal that's cut short opens with a warning in the log, and an emptied one is refused.
- **The page:** yes and no in quick turns over a lost, late, repeated or dead connection, where the last no always stood or was reported as failed. Also double clicks, forms left open while the cut or the log changed, a cut shortened while zoomed in, random steps, and names with formulas, quotes, markup or nothing visible.

### What's called proved
In a scratch copy, these three slips together passed `stet prove`, and tests failed. README.md now calls these jobs only tested.
- `PlacedPiece.shots` left out a dissolve's outgoing take, so that it's never listed as unlogged.
- `State.has_the_cut_of` overlooked trims and moves, so that they don't end an undo, and the store's rule on editors doesn't see them.
- `State.frames_in_use` left out the pieces, so that a take can be shortened past one.

## 2027-01-08, second review, of ad9263a
One small bug, in how a timeline is drawn. The code is the same as in the review above, so its two bugs are still open, and matter more. The examples use the same shoot, on the built server, with the page in Chromium.

### Bug 3: a short stretch at the end of the cut isn't drawn
Add a take "Dance" with frames 1–6000, and log Maya, who allows broadcast, in all of it. Make the cut Dance 1–5900 and Street 3–102, which is four minutes. Open the clearance screen or the cut's screen, in a window of 1280 × 1000.

- **The right answer:** the broadcast timeline has a red mark at its right end, since Rosa is in the cut's 5998–6000. SPEC.md says that the app draws a timeline "marking the stretches that aren't cleared". A stretch of just one frame in the middle of the cut does get a mark.
- **What it did:** the broadcast timeline was green from end to end, with no red pixel, just like the cleared one for online. The total and the list of stretches were right, and picking the stretch zooms in and shows it.
- Stretches of one and three frames were missing on both screens at all eight widths that were tried, from 360 to 1920. On a phone, so was one of six. At one other window size, the clearance screen drew a line of one pixel.
- A stretch at the start is hidden too, under the playhead, until that's moved. With Street 186–285 and then Dance 1–5900, the clearance screen opens with no red for 1–15.

### For the owner to decide
Each was seen, and may be what's wanted. The numbers go on from those above.

9. **Should changing the frame rate warn that an imported cut may be wrong?** The settings say "The rate only changes timecodes", but it also decides which frames an import takes. At the default 25 fps, `001 STREET V C 10:00:08:00 10:00:09:00 01:00:00:00 01:00:01:00` gives Street 201–225, which is cleared. Correct the rate to 24, and that cut stays, still cleared. Imported at 24, it's Street 193–216, with Rosa in its first eight frames.
10. **Should logging stop at a name that's typed but not picked?** Under "Who appears", pick Maya, type "Rosa", press Tab, and give the frames. Only Maya is logged, with no message. "Rosa" stays in the box.
11. **Should a clip's name under an event's sound line count for its picture too?** With `001 ROOF V C …`, then `001 ROOF AA C …`, then `* FROM CLIP NAME: Street`, the picture goes by its reel, and is imported as Roof with no fault.
12. **Should Undo import be offered when the timelines are too large?** A list of 300 pieces, each of which keeps all 1,200 appearances of one take, is previewed and imported. Its timelines are then refused for memory, and the cut's screen says only "Something went wrong", with no way to undo or to remove a piece. With 960 appearances they take 16 s. That's far past a music video, but well under README.md's 1,000 pieces and 3,500 appearances.

### What else was tried, with no bug found
- **Whole videos:** three random shoots of 60 people, 150 takes and 300 events, with dissolves, black and gaps, imported through the page. Every row of each downloaded report matched a separate frame-by-frame model.
- **Accounts:** joining at an invited address, addresses in other capitals, invitations that are disabled or have expired, and restarting after the first admin is demoted.
- **Mail:** a relay that refuses, defers or stalls on some addresses among good ones, one that's down over a restart, and SITE_URL with a closing slash. An invitation that the relay refuses shows only in the server's log.
- **A shared browser:** an old tab after someone else signs in, Back after signing out, a no that's held up until its session has ended, and eight windows at once.
- **Editing:** frames typed in odd ways, two corrections that cross, quick moves over a slow line, a piece that's dropped where it was, a list that's mended and chosen again, the playhead's keys, and the cast's search and filter.
- **Saved data:** data from before there were removals (5c82759), with takes that are now shown alike, then an import and an undo. Also a write that fails, and two servers on one folder.

Backups weren't tried, since `stet deploy docker` needs a tool that this copy of Stet lacks.
