# Notes

## Rules that always hold
### Who may see and do what
- A visitor can only join, sign in or reset a password.
- A performer is anyone with an account. They see the video's title, their own answers, where they appear, their own removals, and the cut's length if they're in it. They see nothing about anyone else.
- Only an editor changes the takes, the log or the cut, or undoes an import. Editors also invite performers, and see everyone's answers, the timelines and every removal.
- An admin is an editor who also gives out roles.

### Permission
- Only I can change my permission. An editor or an admin can't.
- A use that I haven't answered isn't allowed.
- An answer is for one use, and leaves my others as they were.
- My yes covers the video however it's later cut.
- Each person answers from their own address, or stays untraced and uncleared.
- I can always take back a yes, and that counts at once in every piece that I appear in.
- Editors can disable me, unless a yes of mine stands, I'm logged in a take, or I have a removal. A refusal says why. If I'm logged while I'm disabled, my frames are uncleared, and I can't look at them or my removals until I'm enabled.
- A yes from a screen that's out of date never undoes a later no.
- Nobody in the cast is ever renamed, so my appearances and answers stay under my name.
- My answers are kept with their dates, and nobody can alter or erase them.

### Takes and the cut
- The form that logs an appearance logs everyone who is named in it, or nobody. While "Who appears" holds anything but spaces that hasn't been picked, it logs nobody, says why, and keeps what was entered.
- No two takes have the same name, whatever its capitals.
- Every appearance and every piece lies within its take's frames, so a take can't be shortened past one.
- A take that's in the cut can't be deleted, and nor can a person who is logged in a take.
- The frames that play on in a dissolve are in the cut for every rule. They lie over the start of the incoming piece, and never outlast it.
- A black piece shows nobody, and never counts as unlogged.
- A black piece, or one that begins with a dissolve, can be moved or removed whole, but not trimmed or split.
- Editing a take moves no piece or appearance. An edit that changes its first frame and not its start timecode is only saved once the editor has chosen to move the start or keep it. Moving it leaves every frame at its timecode.

### Importing an edit list
- Each event in an edit list is read as picture, passed over as sound, or refused by its line.
- After an import, each frame of the cut shows exactly the take frames that the list puts there.
- An import replaces the whole cut or nothing, and changes nothing else but what can be undone. A preview changes nothing.
- Confirming is refused if the cut now differs from the one in the preview, or the list would now give different pieces. Other changes meanwhile don't stop it.
- A list with a fault is refused, with every faulty line's number and one reason for each. So is one that gives no pieces.

### Undoing an import
- An undo brings back exactly the cut that the import replaced, or changes nothing and says why.
- It never takes back an answer or a change to the log. The timelines, the report and what performers see go by today's.
- Any editor can undo the last import, once. There's no redo.
- Once the cut has been changed by hand, the import can't be undone, even if that change is reversed. A preview, a refused import or edit, a trim to the same frames and a move to the same place aren't changes.
- An undo is refused if there's been another import since the editor was asked to confirm, even of the same list.
- A take that's out of the cut can be deleted or shortened even if an undo needs it. The undo is refused while the take lacks frames that the earlier cut used, on either side of a dissolve. Giving it those frames again lets the undo go ahead, but a new take of the same name doesn't.

### Removals
- Every frame that leaves a person's log is in a removal. Nobody can alter or erase one, even by logging the frames again.
- A change saves one removal for each person and take that lost frames, with exactly those frames, in order and joined. A frame that another appearance of theirs still covers isn't lost.
- A change that loses no frame, or is refused, saves none.
- A removal changes no timeline, and stays readable after its take or its person has gone.

### Clearance
- A frame of the cut is uncleared for a use exactly when it shows someone who hasn't allowed that use, on either side of a dissolve. So an appearance that's trimmed out never counts, and a frame with nobody logged is cleared.
- Uncleared stretches that touch or overlap are one stretch, even across pieces, whoever is missing in each.
- A stretch names everyone whose permission is missing in it, and nobody else.
- A timeline with an uncleared stretch in view never looks fully cleared, wherever the playhead is, in any window from 360 pixels wide. Each stretch is drawn in red at least four pixels wide, so a short one may cover cleared frames beside it, and the playhead passes behind it.
- A report with no rows means that every use is cleared and every take in the cut has someone logged.

## Other rules
### Frames and timecodes
- A server holds one video, with one cut.
- A range of frames includes both ends, so 10–12 is three frames. The cut's first frame is 1, and a take's frames may be numbered from 0 to 9,999,999.
- Timecodes start at 00:00:00:00 on the cut's frame 1, and don't drop frames. A stretch's second timecode is that of its last frame.
- A take's start timecode is 00:00:00:00 if it's left blank, and a new one has to be possible at the frame rate. It stays as it was typed when the rate changes, and can't move with the first frame while it's impossible.
- An editor is only asked about the start if their edit is otherwise accepted. Cancelling goes back to the form, with what they typed. They're asked again if the start, or the timecode that it would move to, has changed meanwhile.

### People
- After a person's 1,000th answer, repeating a no adds nothing to their history.
- Once someone untraced is found, an editor identifies them, which moves their appearances to their account.
- People who share a name, not counting what's in brackets after it, are shown to editors with their email addresses, or numbered if they have none. An editor who is choosing whom to log or identify always sees addresses.
- Inviting an address again sends a new link, and gives the new invitation's role. It's refused under another name, so to correct a name, withdraw the invitation first.
- Someone whose invitation is withdrawn stays in their takes, as untraced. Editors still see their removals, but they never do, even if they're invited again.

### Takes, removals and the cut
- The characters that set text's direction are left out of a take's name wherever it's shown. A name that would then be blank, or the same as another take's, is refused. In older data, a blank one is shown as "Unnamed take", and two that are shown alike stay separate takes, neither of which can be edited without giving it a new name.
- Deleting a take deletes its appearances. That can save removals, and so can deleting or correcting an appearance, or identifying someone untraced.
- A removal has the date and time, the person, the take's name at that time, the frames, the editor, and whom the person was identified as, if anyone.
- Editors see all removals in one list, newest first. Someone there who has left the cast counts as having no account. A performer sees their own beside where they appear, without the editor.
- A new piece goes at the end of the cut. Removing one closes the gap, and a take's frames may be used more than once.
- The clearance screen points out any take in the cut that has nobody logged at all. On the cut's screen, its pieces say "Nobody logged" in place of their "cleared" badges. A piece that begins with a dissolve says in which take, and still shows what's uncleared.
- On the cut's screen, a piece's ranges of frames never break across lines.
- Undo import is offered for as long as the import hasn't been undone or changed by hand. It asks first, with the import's date and time, and the pieces and length that would come back.
- Data from before there were removals opens with none, and data from before undoing has nothing to undo.

### The report
- It goes to outsiders, so it gives each person's name as it was typed, with no address or number added. Namesakes get an entry each.
- It has a row for each uncleared stretch, so a use that's cleared has none. In a dissolve, that row lists both takes.
- After those it has a row for each piece whose take has nobody logged, in the cut's order, with the use "All" and only that take's frames. The frames that play on in a dissolve count as a piece just before the incoming one.

### Edit lists
- Capitals never matter, and nor do spaces, U+200B or U+FEFF at either end of a clip's name. Reel `BL` is black whatever name is under it, and a name that two older takes share is refused.
- An event whose track looks like sound is still refused if a later word could be a picture's track, as when its reel is `CAM A`, or its transition is `K B`.
- Four timecodes in a row make a line an event even if they're drop-frame, or have something such as a quotation mark against them.
- If a take runs out during a dissolve, the `D` line is the faulty one.
- A dissolve of no frames is a plain cut. A timecode is four pairs of digits, and its hours may pass 23.
