# Releases Along the Cut

This web app shows the editors of a music video exactly which frames feature someone who hasn't agreed to a use of their image.

Dancers and neighbors sign in, see where they appear, and allow or refuse broadcast, online and advertising use. Editors log who appears in which frames of each take, and build the cut from pieces of those takes. The app then draws a timeline for each use, which marks every uncleared stretch and names whoever is missing. It offers the same as a spreadsheet, called the report.

The app never sees the footage, so a timeline is only as right as the editors' log. When frames leave someone's log, they're kept as a *removal*, which that person and the editors can see. Nothing shows that someone was never logged.

## Try it
Build the server and start it, from this folder:

    stet build
    SMTP=log ADMIN_EMAIL=you@example.com ADMIN_PASSWORD=only-for-trying tmp/main

Open http://127.0.0.1:8080, and sign in with that address and password. You're the first admin, and so also an editor.

1. Under **Cast**, choose **Add someone untraced**. Describe them as `Man with a dog`, and choose **Add to the cast**.
2. Under **Takes**, choose **Log a take**. Name it `Street`, give it frames `1` to `500`, and choose **Add take**.
3. Under **Who appears**, type `Man` and pick him from the list. Give frames `100` to `200`, and choose **Log appearance**.
4. Under **Cut**, choose **Add a piece**. Give frames `51` to `150`, and choose **Add to the cut**.
5. Open **Clearance**. Each use has 51 frames uncleared, in this one stretch:

| Cut frames | Timecodes | Missing | Take frames |
|-|-|-|-|
| 50–100 | 00:00:01:24 – 00:00:03:24 | Man with a dog | Street: 100–150 |

The rest of his appearance was trimmed out, so it doesn't count. He has no account, and so can't agree. Someone who can is invited under **Cast**, or joins from the sign-in screen. SMTP=log prints their link or code in the server's log, in place of mailing it. Without that or real mail, nobody can join, be invited or reset a password.

## Importing an edit list
You can also build the cut from your editing program's CMX 3600 edit list (EDL). First log each take under its clip's name or its reel, and give it the start timecode of its first frame. Then choose **Import an edit list** on the cut's screen, compare the cut's figures now and after, and confirm. That replaces the whole cut.

**Set the frame rate before importing,** in the video's settings, since it decides which frames a list's timecodes stand for. If you correct the rate afterward, import the list again, or the cut keeps the wrong frames.

If you later change a take's first frame and not its start timecode, you're asked about the start. Neither choice moves a piece or an appearance.
- **Move the start** if you're dropping the take's first frames, or adding earlier ones. Every frame keeps its timecode, so a list still gives the same frames. That isn't offered if the start would be impossible, such as before 00:00:00:00.
- **Keep the start** if you're renumbering the same footage, as from 1–100 to 1001–1100. Then correct any appearances and pieces, which still have the old numbers.

An event is picture if its track is B or contains V. It's passed over as sound if its track is NONE, or begins with A and has no V. Cuts, dissolves and black can be imported. A list is refused, with every faulty line's number and why, for:
- an event that can't be read, such as one with no reel, no track or an unknown track
- a line that has four timecodes in a row, but begins with neither a digit nor `*`
- a timecode that's impossible at the video's frame rate, including a take's start
- an unknown take, or frames outside the take, including those that play on in a dissolve
- an out before its in, or source and record lengths that differ
- a record in before the previous event's record out
- any other transition, such as a wipe or a key, a `D` without its `C` ending where it starts, or a dissolve that's longer than its incoming piece
- a line that begins `M2` (a speed change), `SPLIT:` or `FCM: DROP FRAME`.

A list that gives no pieces is refused too, and so is a file of over 500 kB (500,000 bytes). The file is read as UTF-8, so in another encoding a name with an accent won't find its take. Except inside a clip's name, every Unicode space counts as an ordinary one, and zero-width spaces (U+200B) and byte order marks (U+FEFF) are ignored.

**A speed change or a clip's name is ignored if its line has stray text before it,** such as the `> ` of a quoted mail, or an invisible U+2060. Its event then plays at normal speed, or goes by its reel, so someone could look cleared. Import the file that your editing program wrote, and not a copy that has been pasted.

**Undo import,** on the same screen, brings back the cut from just before the last import. Any editor can do that once, until the cut is changed by hand. Undo before you tidy the takes, since it's refused if one that the earlier cut used has been deleted, or no longer has those frames.

## What's proved and what's only tested
A proved rule holds for any saved data. The proofs trust Stet's store and its sign-in, and don't rule out a call that panics or runs out of memory. They cover what the server saves and sends. **All that the page shows is only tested,** including its drawings, totals, timecodes and warnings.

### Timelines and the report
These are proved:
- A frame is marked for a use exactly when it shows someone with no standing yes to that use, on either side of a dissolve.
- Touching stretches are joined, and each names just those who are missing in it, with their exact frames.
- The pieces are listed in order, at the same frames that the timelines go by.
- The report has no rows exactly when no stretch is uncleared and no take is listed as having nobody logged.

Finding the cut's takes for that list is only tested, and so are the report's text and that an editor isn't refused the timelines. That every stretch gets a visible red mark is tested in Chromium alone.

### Answers
These are proved:
- Nobody answers for someone else, and no answer is altered or erased.
- A no is never refused. A yes is taken exactly when the performer's screen was up to date for that use, and they've answered fewer than 1,000 times. So a no that overtakes a yes stands.
- An answer that's taken is in force at once, and changes no other use.
- Nobody is disabled while a yes of theirs stands, while they're logged in a take, or if they have a removal.

It's only tested that a late yes is refused when several answers have overtaken it, and that someone who is disabled can't say yes. So is the list of past answers.

### Who sees and changes what
These are proved:
- A performer is sent exactly their own frames and removals. The replies to their five queries don't depend on anyone else's name, address, answers, appearances or removals.
- Only editors and admins change the takes, the log or the cut, or save a removal.
- Nobody in the cast is renamed.

It's only tested that performers are refused the editors' calls, that saving something tells them nothing about others, and that the server notices every change to the cut. Joining, inviting, the names that tell namesakes apart, and that the report has no addresses are only tested too. Letters of different alphabets can look alike, so go by the address.

### Takes, the log and the cut
These are proved:
- An appearance or a piece is only saved with frames that its take has, and a take that's in the cut isn't deleted.
- Logging an appearance logs each chosen person in just those frames, and correcting or deleting one changes no other. Identifying a passer-by moves all of theirs, and nobody else's.
- Any change that takes frames out of someone's log saves removals of exactly those frames. No removal is altered or erased.
- Editing a take moves no piece or appearance. Unless you give a new start or choose to keep the old one, each frame keeps its timecode.
- Adding, trimming or removing a piece changes no other. A move changes only the order, and a split leaves the cut playing the same frames.

It's only tested that a fair edit is accepted, that takes are saved as they were typed, and that you're asked about a start just when that's needed. So is finding the frames that a take can't be shortened past. Three rules aren't proved, but are checked on every call: that no two takes share a name, that no dissolve outlasts its piece, and that only an editor sets someone else's name.

### Importing and undoing
These are proved:
- After an import, each frame of the cut shows exactly the take frames that the list's events put there.
- An import saves the pieces that you confirmed, over the cut that you confirmed it against.
- An undo brings back exactly the cut that the import replaced.
- Neither changes an answer, an appearance, a removal or a take, and one that's refused changes nothing.

**Reading the events from the file is only tested.** One that was missed would be left out or become black, so nobody in it would be marked. What a preview offers, the reasons for a refusal, and noticing the change by hand that ends an undo are only tested too.

### The whole server
Tests cover several editors at once, old screens, lost replies, crashes and data from earlier releases. They also compare the server with a plain model, on generated edits, imports, undos and answers.

## How large a shoot can be
The timelines take time and memory for each piece, times the appearances in its take. 1,000 pieces of one take that has 6,000 appearances are refused their timelines, since the request runs out of memory. With that many pieces, the limit is about 3,500 appearances. It's far lower if every piece keeps all of its take's appearances: 300 such pieces with 1,200 are refused.

A list of 999 events is previewed in under a second, and imported and drawn in about two. The largest file can give 17,855 pieces. With one person on screen, the server answers each call for those, including an undo, in under two seconds. With 32 people the timelines take nine. The cut's screen takes over half a minute to draw that many pieces.

## Putting it online
Stet's pages are experimental. Replace SMTP=log with real mail before performers use the app, since whoever reads a link in the log can sign in as that person.

For a hosting service, run `stet release --verify --target x86_64-linux-gnu` and then `stet deploy docker`, which adds a Dockerfile and out/backup. Ship everything in out/, and give it these settings. `stet doc DEPLOY BACKUPS` has the rest.
- HOST=0.0.0.0 serves other machines, and PORT is 8080 by default. HOSTS lists the names that people call it by, separated by commas, such as notes.example.com or a router's nas.lan or nas.fritz.box. The server refuses any other, apart from an address or a local name such as localhost.
- STET_BEHIND_PROXY=https says that a proxy in front of it handles TLS. With no proxy, as on a local network, set it to `none`. Passwords and cookies then travel unencrypted.
- DATA is the folder that it saves in, which has to be on a disk that lasts. After the first start, set DATA_THERE=1, so that it won't start empty if that disk is missing.
- ADMIN_EMAIL and ADMIN_PASSWORD add an admin. Choose a password of your own, and an address that's yours, since its mail can reset the password. Admins give out roles, and can demote each other. If no admin can sign in, a new address adds another.
- SMTP is the mail relay's HOST:PORT, and SMTP_LOGIN is user:password@HOST if it needs a login. MAIL_FROM is the sender's address, and SITE_URL is where a mail's links lead.

Back up the data with `out/backup --from FOLDER --to NEW_FOLDER`, and never with cp. Restoring a backup loses any no that was given since, so ask the performers to check their answers afterward. It loses any later removal too, and undoes the edit that made it.

An earlier release may not start on today's data. One from before there were removals won't once a removal has been saved, and one from before undoing won't once there's been an import. One from before importing may not once a take or a piece has been saved.

## For programmers
AGENTS.md says how the code is laid out and checked, and NOTES.md has the rules in full. The page uses Stet's ready-made parts, apart from these:
- extra/zoomable enlarges a picture both ways, and a timeline has to stretch only along time.
- widgets/range_slider can't land on an exact frame of a long take.
- extra/panes would take width from the timelines.
- The uploads' queue is for files that are kept, and an edit list isn't.
- `dialog.confirm` drops its question if its button goes, as Undo import's may. It also has only two answers, where the question about a take's start has three.
