# Releases Along the Cut

A clearance timeline for a music video, written in Stet. Dancers and neighbors sign in, see where they appear, and allow or refuse broadcast, online and advertising use of their image. Editors log who appears in which frames of each take, and build the cut from pieces of those takes. The app draws a timeline for each use, with every uncleared stretch exact to the frame and the names of those who are missing, and offers the same as a spreadsheet. NOTES.md has the rules.

## Starting it

    stet build
    SMTP=log ADMIN_EMAIL=you@example.com ADMIN_PASSWORD=… tmp/main    # then open http://127.0.0.1:8080

Sign in with those to be the first editor. SMTP=log prints invitations and codes to join in the server's log, in place of mailing them. Without that or real mail (below), nobody can join, be invited or reset a password. Anyone can join as a performer. Admins give out roles, and can demote each other.

To work on it, use `SMTP=log stet run --watch`, `stet prove` and `stet test --scripts`. The tests need Node 22.15 or later, Chromium and Python 3.

## What's proved
About the calculation, for any cut and any log (share/clearance.stet):
- A frame is marked exactly when it shows someone who hasn't said yes to that use. So an appearance that's trimmed out never counts.
- The stretches are in order, and no two touch.
- Each stretch gives the exact frames of everyone who is missing in it, and names nobody else.

About every change that the server can save (src/state.stet):
- Nobody records an answer for someone else, and no answer is altered or erased.
- Only editors and admins change the takes, the appearances or the cut.
- Appearances and pieces stay within their takes, and whoever is logged stays in the cast.

The proofs are about calls that return, and trust Stet's store and its sign-in.

## What's only tested
- Reading the saved cut and each person's latest answers into the calculation, and so that a no takes effect at once.
- That an answer is saved as it was given, that a late yes doesn't undo a no, and that nobody is locked out while their yes stands.
- That a performer learns nothing about another. The compiler also checks that saved names, addresses and answers are only opened by two functions in src/access.stet, one for their owner and one for editors.
- That edits to the cut do what was asked, with several editors at once, old screens, lost replies and crashes.
- All that the page shows, including the drawings, totals, timecodes and the report.

The app never sees the footage, so a timeline is only as right as the editors' log.

## Ready-made parts
The page uses Stet's look, icons, avatars, data tables, sortable list, dialogs, toasts, tabs, menus, tooltips, shortcuts and MultiSelect. It leaves out these:
- extra/zoomable enlarges a picture both ways, labels and all. A timeline has to stretch only along time, in whole frames.
- widgets/range_slider can't land on an exact frame of a long take, so frames are typed, with a preview.
- extra/panes would take width from the timelines, and no screen has two parts that compete for room.

## Putting it online
Stet's pages are experimental. Replace SMTP=log with real mail before performers use the app, since whoever reads a link in the log can sign in as that person.

For a hosting service, run `stet release --verify --target x86_64-linux-gnu` and then `stet deploy docker`, which adds a Dockerfile and out/backup. Ship everything in out/, and give it these settings. `stet doc DEPLOY BACKUPS` has the rest.
- HOST=0.0.0.0 serves other machines, and PORT is 8080 by default. HOSTS lists the names that people call it by, separated by commas, such as notes.example.com or a router's nas.lan or nas.fritz.box. The server refuses any other, apart from an address or a local name such as localhost.
- STET_BEHIND_PROXY=https says that a proxy in front of it handles TLS. With no proxy, as on a local network, set it to `none`. Passwords and cookies then travel unencrypted.
- DATA is the folder that it saves in, which has to be on a disk that lasts. After the first start, set DATA_THERE=1, so that it won't start empty if that disk is missing. Back it up with `out/backup --from FOLDER --to NEW_FOLDER`, and never with cp.
- ADMIN_EMAIL and ADMIN_PASSWORD add an admin. Use an address that's yours, since its mail can reset the password. If no admin can sign in, a new address adds another.
- SMTP is the mail relay's HOST:PORT, and SMTP_LOGIN is user:password@HOST if it needs a login. MAIL_FROM is the sender's address, and SITE_URL is where a mail's links lead.
