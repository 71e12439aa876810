# Releases Along the Cut

A clearance timeline for a music video, written in Stet. Dancers and neighbors sign in, see where they appear, and allow or refuse broadcast, online and advertising use of their image. Editors log who appears in which frames of each take, and build the cut from pieces of those takes, by hand or from their editing program's edit list. The app draws a timeline for each use, with every uncleared stretch exact to the frame and the names of those who are missing, and offers the same as a spreadsheet. Frames that leave someone's log are kept as a removal, which that person and the editors can see. NOTES.md has the rules.

## Starting it

    stet build
    SMTP=log ADMIN_EMAIL=you@example.com ADMIN_PASSWORD=… tmp/main    # then open http://127.0.0.1:8080

Sign in with those to be the first editor. SMTP=log prints invitations and codes to join in the server's log, in place of mailing them. Without that or real mail (below), nobody can join, be invited or reset a password. Anyone can join as a performer. Admins give out roles, and can demote each other.

To work on it, use `SMTP=log stet run --watch`, `stet prove` and `stet test --scripts`. The tests need Node 22.15 or later, Chromium and Python 3.

## Importing an edit list
On the cut's screen, an editor chooses a CMX 3600 edit list (EDL), sees the cut's figures now and after, and confirms. That replaces the whole cut. First log each take under its clip's name or its reel, and give it the start timecode of its first frame.

**Set the frame rate before importing,** in the video's settings, since it decides which frames a list's timecodes stand for. If you correct the rate afterward, import the list again, or the cut keeps the wrong frames.

If you later change a take's first frame and not its start timecode, you're asked about the start. Neither choice moves a piece or an appearance.
- **Move the start** if you're dropping the take's first frames, or adding earlier ones. Every frame keeps its timecode, so a list still gives the same frames. That isn't offered if the start would be impossible, such as before 00:00:00:00.
- **Keep the start** if you're renumbering the same footage, as from 1–100 to 1001–1100. Then correct any appearances and pieces, which still have the old numbers.

An event is picture if its track is B or contains V. It's passed over as sound if its track is NONE, or begins with A and has no V. Cuts, dissolves and black can be imported. A list is refused, with every faulty line's number and why, for:
- an event that can't be read, such as one with no reel, no track or an unknown track
- a line that has four timecodes in a row, but begins with neither a digit nor `*`
- a timecode that's impossible at the video's frame rate, including a take's start
- an unknown take, or frames outside the take, including those that play on in a dissolve
- an out before its in, or source and record lengths that differ
- a record in before the previous event's record out
- any other transition, such as a wipe or a key, a `D` without its `C` ending where it starts, or a dissolve that's longer than its incoming piece
- a line that begins `M2` (a speed change), `SPLIT:` or `FCM: DROP FRAME`.

A list that gives no pieces is refused too, and so is a file of over 500 kB (500,000 bytes). The file is read as UTF-8, so in another encoding a name with an accent won't find its take. Except inside a clip's name, every Unicode space counts as an ordinary one, and zero-width spaces (U+200B) and byte order marks (U+FEFF) are ignored.

**A speed change or a clip's name is ignored if its line has stray text before it,** such as the `> ` of a quoted mail, or an invisible U+2060. Its event then plays at normal speed, or goes by its reel, so someone could look cleared. Import the file that your editing program wrote, and not a copy that has been pasted.

**Undo import,** on the same screen, brings back the cut from just before the last import. Any editor can do that once, until the cut is changed by hand. Undo before you tidy the takes, since it's refused if one that the earlier cut used has been deleted, or no longer has those frames.

## What's proved
These hold for any saved data. src/meaning.stet defines the words that the claims use, such as who appears in a frame and which answer stands.

The proofs don't rule out a call that panics or runs out of memory, and they trust Stet's store and its sign-in. Apart from the one on the report, they cover what the server sends, and not what the page shows.

The timelines that the server sends an editor (src/overview.stet):
- Each use has one. A frame is marked exactly when it shows someone with no standing yes to that use, on either side of a dissolve. So an appearance that's trimmed out never counts, and black shows nobody.
- The stretches are in order, and no two touch.
- Each stretch lists everyone who is missing in it once, with their exact frames in order and joined, and names nobody else.
- Every piece is listed in order, with its dissolve and with no gaps, at the same frames that the timelines go by.
- A take in the cut is listed as unlogged exactly when nobody is logged in it. Finding the cut's takes for that list, on both sides of each dissolve, is only tested.
- Straight after a no, every frame that the performer was shown as theirs is marked for that use.

The report that the page makes from those (site/src/report.stet):
- It has no rows exactly when no use has an uncleared stretch and no take is listed as unlogged. What a row says, and writing it to the file, are only tested.

Answers (src/release.stet, src/people.stet):
- A no is never refused. A yes is taken exactly when what the performer's screen showed for that use is still current, and they've answered fewer than 1,000 times.
- An answer that's taken is then in force, and changes no other use and nobody else's. The performer and the editors are sent the answers that are in force.
- If a no overtakes a yes that's on its way, the no stands, even if it repeats an earlier one.
- Each answer that's taken is added to the person's history, apart from a repeated no after their 1,000th answer.
- A call to disable someone fails while a yes of theirs stands, while they're logged in a take, or if they have a removal. The compiler checks that no other code of ours disables an account, and that none calls the library's functions for setting someone else's password or address.

What a performer is told (src/screen_time.stet, src/removals.stet, src/privacy.stet):
- They get exactly their own frames, in order and joined: in the cut, in each take that they're logged in, and which of those the cut keeps, counting dissolves. They get the cut's length only if they're in it.
- They get the time, the take's name and the frames of each of their own removals, and of no others.
- The five queries that they can call give the same reply, or the same refusal, whatever anyone else's name, address, answers, appearances and removals are, and whichever editor made their own removals. That says nothing of how long a reply takes, and a new query needs its own proof.

A take's name (src/footage.stet):
- As it's shown, it has none of the characters that set text's direction. The compiler checks that code outside that file can't read the name as it was typed.

Editing a take (src/takes.stet):
- If the editor gives no new start timecode, each frame keeps its timecode, unless they chose to keep the start, which then stays as it was.
- It changes nothing that's saved but the takes, so it moves no piece or appearance.

Edits to the cut (src/cut.stet):
- A move is accepted if its pieces exist. It puts the piece where it was asked to go, keeps every piece's frames and dissolve, and leaves the others in order.
- A split makes two pieces of one, at the frame that was asked for, and the cut plays the same frames as before.
- A new piece is accepted exactly when its frames were filmed, and goes last. Adding, trimming or removing a piece changes no other.
- A black piece, or one that begins with a dissolve, is never trimmed or split.

An import that's accepted (src/importing.stet, src/conform.stet). These go by the events that were read from the file, and by each take's start timecode as it was typed. Reading the file is only tested, and an event that it missed would be left out or become black, so nobody in it would be marked.
- Each frame of the cut then shows exactly the take frames that the events put there, and the cut runs from the first record in to the last record out.
- Anyone whom the events put in a frame, and who has no standing yes to a use, has that frame marked on its timeline.
- The cut that it replaces and the pieces that it saves are the ones that the editor's page confirmed.
- It changes nothing that's saved but the cut and what can be undone. One that's refused changes nothing at all.

Undoing an import (src/undoing.stet, src/importing.stet, src/state.stet):
- An undo brings back exactly the pieces that the import replaced, with their order, black and dissolves, and leaves nothing more to undo.
- It changes no answer, appearance, removal or take. One that's refused changes nothing at all.
- It's accepted exactly when the last import hasn't been undone or marked as changed by hand, the takes still have all of the earlier cut's frames, and the editor was asked about that same import.
- The editor is asked with the import's time, and the earlier cut's number of pieces and length.
- Once the server has noticed a change to the imported cut, that import can never be undone. Noticing it is only tested.
- An import that's undone straight away always gives back the cut that was there.

Edits to the log (src/appearances.stet, src/cast.stet, src/takes.stet):
- Logging an appearance logs each chosen person in just those frames. Correcting or deleting one changes no other.
- Identifying a passer-by moves every appearance of theirs, with its frames, and nobody else's.
- No edit to the cut or to a take's name or frames changes who is logged, and nor does withdrawing an invitation. A take is only deleted if it isn't in the cut, even in a dissolve, and the other takes keep their appearances.

Removals (src/state.stet, src/removals.stet and the edits to the log):
- Any change that the server can save, even by code that's added later, saves removals of exactly the frames in which it leaves someone no longer logged.
- Correcting or deleting an appearance, deleting a take and identifying a passer-by each save at most one removal for each person and take. It has at least one frame, with its frames in order and joined, and has the change's time, the person, the take's name as it was then shown, the editor, and whom the person was identified as.
- Editors are sent every removal's time, take's name and frames, with the highest number first.

Every change that the server can save (src/state.stet). These are also checked as it's saved:
- Nobody records an answer for someone else, and no answer is altered or erased.
- A new answer follows the person's last one, says yes or no to one use, and leaves the other uses as they were.
- After a person's 1,000th answer, only a no that changes where they stand is saved.
- Only editors and admins change the takes, the appearances, the cut or what can be undone, or save a removal. That the server notices every change to the cut is only tested.
- No removal is altered or erased.
- An appearance, a piece or a dissolve is only saved with frames that its take has.
- A take can't be shortened past the frames that are found to be in use. Finding them is only tested.
- Whoever is logged stays in the cast.
- Nobody in the cast is renamed.

## What's only checked as it runs
- That only an editor sets someone else's name, that no two takes share a name, and that no dissolve outlasts its piece.

## What's only tested
- That a late yes is still refused when several answers have overtaken it. Also the list of past answers, and their dates.
- That someone who is disabled can't say yes, even at the same moment, and that an invitation can't be withdrawn once it's accepted.
- That performers are refused the editors' calls, and that no mutation tells one performer about another. The compiler also checks that saved names, addresses, answers and removals are only opened for their owner, for editors, and for the store's rules on answers and names.
- That each event in an edit list is read as picture, passed over as sound or refused, on generated lists with damaged events and odd spaces.
- Reading an edit list's lines, names and timecodes, that a fair list is accepted and a faulty one refused, and which lines a refusal gives and why. Also a preview's figures, and that it names the cut and the pieces that confirming then checks.
- That an undo is still offered after a restart, after other changes, and after an edit that leaves the cut as it was. Also which reason its refusal gives.
- That data from before importing opens with the same cut and timelines, and data from before undoing with the same cut and nothing to undo.
- That an editor is only asked about a take's start when that's needed, and is offered the move whenever it's possible.
- That the form logs nobody while a name in it is typed but not picked.
- That takes are saved as they were typed, and that a name which would be shown as another take's is refused.
- That the list of characters which set text's direction is Unicode's, and that the rest of a name is shown.
- The names that editors are shown, and that no two are the same. Letters of different alphabets can still look alike, so go by the address.
- That the report adds no email address to a name.
- That removals are numbered as they're saved, and so are listed newest first, and the names that editors are shown in them.
- That someone who allows nothing and was never logged can be disabled.
- That a fair trim, split, removal or edit to the log is accepted, and that an editor isn't refused the timelines.
- Several editors at once, old screens, lost replies and crashes. The whole server is also compared with a plain model, on generated edits, imports, undos and answers.
- That performers can be invited and can join, on a server that's started with the settings above.
- That every uncleared stretch in view has a red mark, in pictures that test/red_marks.py takes in Chromium. No other browser is tried.
- All that the page shows, including the drawings, totals, timecodes, the warnings about unlogged takes and the report's text.

The app never sees the footage, so a timeline is only as right as the editors' log. A removal shows that the log has shrunk, but not that someone was never logged.

## How large a shoot can be
The timelines take time and memory for each piece, times the appearances in its take. 1,000 pieces of one take that has 6,000 appearances are refused their timelines, since the request runs out of memory. With that many pieces, the limit is about 3,500 appearances. It's far lower if every piece keeps all of its take's appearances: 300 such pieces with 1,200 are refused.

A list of 999 events is previewed in under a second, and imported and drawn in about two. The largest file can give 17,855 pieces. With one person on screen, the server answers each call for those, including an undo, in under two seconds. With 32 people the timelines take nine. The cut's screen takes over half a minute to draw that many pieces.

## Ready-made parts
The page uses Stet's look, icons, avatars, data tables, sortable list, dialogs, toasts, tabs, menus, tooltips, shortcuts, MultiSelect, and the uploads' file button and drop zone. It leaves out these:
- extra/zoomable enlarges a picture both ways, labels and all. A timeline has to stretch only along time, in whole frames.
- widgets/range_slider can't land on an exact frame of a long take, so frames are typed, with a preview.
- The uploads' queue is for files that are kept. An edit list is read on the page and sent as text, so that the same text is previewed and confirmed.
- `dialog.confirm` drops its question if the button that asked it goes. Undo import uses a plain dialog, so that an editor whose undo has been overtaken is told why. The question about a take's start has its own dialog too, since it has three answers.
- extra/panes would take width from the timelines, and no screen has two parts that compete for room.

## Putting it online
Stet's pages are experimental. Replace SMTP=log with real mail before performers use the app, since whoever reads a link in the log can sign in as that person.

For a hosting service, run `stet release --verify --target x86_64-linux-gnu` and then `stet deploy docker`, which adds a Dockerfile and out/backup. Ship everything in out/, and give it these settings. `stet doc DEPLOY BACKUPS` has the rest.
- HOST=0.0.0.0 serves other machines, and PORT is 8080 by default. HOSTS lists the names that people call it by, separated by commas, such as notes.example.com or a router's nas.lan or nas.fritz.box. The server refuses any other, apart from an address or a local name such as localhost.
- STET_BEHIND_PROXY=https says that a proxy in front of it handles TLS. With no proxy, as on a local network, set it to `none`. Passwords and cookies then travel unencrypted.
- DATA is the folder that it saves in, which has to be on a disk that lasts. After the first start, set DATA_THERE=1, so that it won't start empty if that disk is missing. Back it up with `out/backup --from FOLDER --to NEW_FOLDER`, and never with cp. Restoring a backup loses any no that was given since, so ask the performers to check their answers afterward. It loses any later removal too, and undoes the edit that made it. Once a removal has been saved, a release from before there were removals won't start on the data. One from before importing may not either, once a take or a piece has been saved, and one from before undoing refuses the data once there's been an import.
- ADMIN_EMAIL and ADMIN_PASSWORD add an admin. Use an address that's yours, since its mail can reset the password. If no admin can sign in, a new address adds another.
- SMTP is the mail relay's HOST:PORT, and SMTP_LOGIN is user:password@HOST if it needs a login. MAIL_FROM is the sender's address, and SITE_URL is where a mail's links lead.
