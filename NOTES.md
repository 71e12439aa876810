# Notes

## Rules that always hold
### Who may see and do what
- A visitor can only join, sign in or reset a password.
- A performer is anyone with an account. They see the video's title, their own answers, where they appear, their own removals, and the cut's length if they're in it. They see nothing about anyone else.
- An editor also logs takes, builds or imports the cut, undoes an import, invites performers, and sees everyone's answers, the timelines and every removal.
- An admin is an editor who also gives out roles.

### Permission
- Only I can change my permission. An editor or an admin can't.
- A use that I haven't answered isn't allowed.
- An answer is for one use, and leaves my others as they were.
- My yes covers the video however it's later cut.
- Each person answers from their own address, or stays untraced and uncleared.
- I can always take back a yes, and that counts at once in every piece that I appear in.
- Nobody can disable my account while a yes of mine stands, while I'm logged in a take, or once I have a removal.
- A yes from a screen that's out of date never undoes a later no.
- Nobody in the cast is ever renamed, so my appearances and answers stay under my name.
- My answers are kept with their dates, and nobody can alter or erase them.

### Takes and the cut
- Only editors change the takes, who is logged in them, and the cut.
- The form that logs an appearance never logs some of the people named in it and silently leaves out others. While "Who appears" holds anything but spaces that hasn't been picked, it logs nobody, says why, and keeps what was entered.
- No two takes have the same name, whatever its capitals.
- Every appearance and every piece lies within its take's frames.
- A take that's in the cut can't be deleted, and nor can a person who is logged in a take.
- The frames that play on in a dissolve are in the cut for every rule. They lie over the start of the incoming piece, and never outlast it.
- A black piece shows nobody, and never counts as unlogged.
- A black piece, or one that begins with a dissolve, can be moved or removed whole, but not trimmed or split.

### Importing an edit list
- Each event in an edit list is read as picture, passed over as sound, or refused by its line.
- After an import, each frame of the cut shows exactly the take frames that the list puts there.
- An import replaces the whole cut or nothing, and changes nothing else but what can be undone. A preview changes nothing.
- Confirming is refused if the cut has changed since the preview, or the list would now give different pieces.
- A list with a fault is refused, with every faulty line's number and why. So is one that gives no pieces.
- Changing a take's start timecode moves no piece or appearance.
- An edit that changes a take's first frame and not its start timecode is only saved once the editor has chosen to move the start or keep it. Moving it leaves every frame at its timecode.

### Undoing an import
- An undo brings back exactly the cut that the import replaced, or changes nothing.
- It never takes back an answer or a change to the log. The timelines, the report and what performers see go by today's.
- Any editor can undo the last import, once. There's no redo.
- Once the cut has been changed by hand, the import can't be undone, even if that change is reversed.
- An undo is refused if there's been another import since the editor was asked to confirm, even of the same list.
- It's also refused if a take no longer has frames that the earlier cut used, on either side of a dissolve. A refusal says why.

### Removals
- Every frame that leaves a person's log is in a removal, and nobody can alter or erase one.
- A change saves one removal for each person and take that lost frames, with exactly those frames, in order and joined. A frame that another appearance of theirs still covers isn't lost.
- A change that loses no frame, or is refused, saves none.
- A removal changes no timeline, and stays readable after its take or its person has gone.

### Clearance
- A frame of the cut is uncleared for a use exactly when it shows someone who hasn't allowed that use, on either side of a dissolve.
- Uncleared stretches that touch or overlap are one stretch, even across pieces, whoever is missing in each.
- A stretch names everyone whose permission is missing in it, and nobody else.
- An appearance that's trimmed out of the cut never counts.
- A timeline with an uncleared stretch in view never looks fully cleared. Each has a red mark that can be seen, however short it is, wherever it and the playhead are, in any window from 360 pixels wide.
- A report with no rows means that every use is cleared and every take in the cut has someone logged.

## Other rules
- A server holds one video, with one cut.
- A person can answer 1,000 times. After that a yes is refused and a no is still taken, though repeating a no adds nothing to their history.
- A range of frames includes both ends, so 10–12 is three frames.
- The cut's first frame is 1. A take may be numbered from any frame, from 0 to 9,999,999.
- An editor can add someone untraced, such as a passer-by. They have no account, so their frames aren't cleared. Once they're found, an editor moves their appearances to their account.
- People who share a name, not counting what's in brackets after it, are shown to editors with their email addresses, or numbered if they have none. An editor who is choosing whom to log or identify always sees addresses.
- The report goes to outsiders, so it gives each person's name as it was typed, with no address or number added. Namesakes get an entry each.
- The characters that set text's direction are left out of a take's name wherever it's shown. A name that would then be blank, or the same as another take's, is refused. In older data, a blank one is shown as "Unnamed take", and two that are shown alike stay separate takes, neither of which can be edited without giving it a new name.
- Deleting a take deletes its appearances. A take can't be shortened past an appearance or a piece.
- Inviting an address again sends a new link, and gives the new invitation's role. It's refused under another name, so to correct a name, withdraw the invitation first.
- Someone whose invitation is withdrawn stays in their takes, as untraced.
- An editor can withdraw the invitation of someone who has a removal. Editors still see the removal, but that person never does, even if they're invited again.
- A frame with nobody logged in it is cleared. The clearance screen points out any take in the cut that has nobody logged at all, and on the cut's screen its pieces say "Nobody logged" in place of their "cleared" badges. A piece that begins with a dissolve says in which take, and still shows what's uncleared.
- An uncleared stretch is drawn at least four pixels wide, so a short one may cover cleared frames beside it. The playhead passes behind a short stretch.
- Timecodes start at 00:00:00:00 on the cut's frame 1, and don't drop frames. A stretch's second timecode is that of its last frame.
- Editors can disable a performer who allows nothing and has never been logged, such as a stranger who joined. A refusal says why. An editor who leaves with a yes standing is demoted instead.
- Someone who is disabled can be logged, and stays disabled until they're enabled, even if they have a removal. They can't look meanwhile, though their frames are uncleared and editors see their removals.
- Deleting or correcting an appearance, deleting a take and identifying someone untraced can each save removals. Logging the frames again doesn't take one back. Data from before there were removals opens with none.
- A removal has the date and time, the person, the take's name at that time, the frames, the editor, and whom the person was identified as, if anyone.
- Editors see all removals in one list, newest first. Someone there who has left the cast counts as having no account. A performer sees their own beside where they appear, without the editor.
- A new piece goes at the end of the cut. Removing one closes the gap, and a take's frames may be used more than once.
- The report has a row for each uncleared stretch, so a use that's cleared has none. After those it has a row for each piece whose take has nobody logged, in the cut's order, with the use "All". It treats the frames that play on in a dissolve as a piece just before the incoming one, and never lists black.
- In a dissolve, the report's row for an unlogged take lists only that take's frames. A stretch's row lists both takes.
- A take's start timecode is that of its first frame, and is 00:00:00:00 if it's left blank. A new one has to be possible at the frame rate. It stays as it was typed when the rate changes, and can't move with the first frame while it's impossible.
- An editor is only asked about the start if their edit is otherwise accepted. Cancelling goes back to the form, with what they typed. They're asked again if the start, or the timecode that it would move to, has changed meanwhile.
- In an edit list, capitals never matter, and nor do spaces, U+200B or U+FEFF at either end of a line or of a clip's name. Reel `BL` is black whatever name is under it, and a name that two older takes share is refused.
- An event whose track looks like sound is still refused if a later word could be a picture's track, as when its reel is `CAM A`, or its transition is `K B`.
- Four timecodes in a row make a line an event even if they're drop-frame, or have something such as a quotation mark against them.
- A refusal gives one reason for each faulty line. If a take runs out during a dissolve, the `D` line is the faulty one.
- A dissolve of no frames is a plain cut. A timecode is four pairs of digits, and its hours may pass 23.
- A preview can still be confirmed after changes to answers or to the log, or after a change to the cut that was reversed or an import that was undone.
- The cut's screen offers Undo import until the import is undone or the cut is changed by hand. It asks first, with the import's date and time, and the pieces and length that would come back. Data from before there was undoing has nothing to undo.
- A preview, a refused import or edit, a trim to the same frames and a move to the same place don't count as changing it by hand.
- A take isn't protected while an undo needs it. Once it's out of the cut, it can be deleted or shortened.
- If a take has been shortened past the earlier cut, giving it those frames again lets the undo go ahead. If it's been deleted, a new take of the same name doesn't.
- On the cut's screen, a piece's ranges of frames never break across lines.
