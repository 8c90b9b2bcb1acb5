# Which Bundles Missed the Word

An announcement board for an overnight vote count. Table leaders ask about doubtful papers, and the supervisor answers with an instruction for the whole hall. Each leader acknowledges it by entering the last bundle that their table finished. The app then lists the bundles that need another look, each once and with all the instructions that it missed, and the leaders tick them off.

The supervisor sees which tables are behind and when the hall is all clear. There's also a display for the wall, and a record of the night to download. [NOTES.md](NOTES.md) has the rules, and the questions that the brief left open.

## Starting it

    ADMIN_EMAIL=you@example.com ADMIN_PASSWORD=a-long-password stet run --watch

That needs Node 22.15 or later. The server starts without those settings too, but then nobody is in charge.

1. Open http://127.0.0.1:8081 and sign in. The admin can do all that a supervisor can.
2. Under **Set-up**, add each table with its run of bundles.
3. Have the leaders create accounts, or invite them under **People**. With no mail settings, the server prints each code and link.
4. Under **People**, give each leader a table. An admin can also make supervisors there, and can demote or disable any other admin.

## What's proved
`stet prove` shows these for all inputs, taking Stet's store and sign-in on trust.

- A table's list has exactly the bundles that need another look, each once, with all the instructions that it missed and no others (src/rechecks.stet).
- A tick clears the instructions that were sent with it, for that bundle, and changes nothing else on any list. It isn't refused if it's from the table's leader and any of them is still listed (src/ticking.stet).
- The server never calls the hall clear while there's an instruction to acknowledge, a bundle to look at or a question to answer (src/hall.stet).
- A saved question's text can only be opened for a leader of its table or for a supervisor (src/access.stet).
- No mutation breaks these rules, which are also checked on every save (src/state.stet):
  - Only a table's leaders acknowledge, tick off or ask for it, and nobody ticks a bundle off in advance.
  - Only a supervisor sets up tables, gives them leaders, issues an instruction or answers a waiting question.
  - An instruction is never changed or removed, and it takes a new one to replace it.
  - No change to a table's set-up drops a bundle that it has reported finished.
  - Whatever changes an instruction, an acknowledgement or a tick adds a line to the record, and no line is edited or removed.

## What's only tested
`stet test --thorough --scripts` runs these.

- Everything on the page, including that it draws the server's list, and that a tick sends just the instructions that were on the screen.
- That an acknowledgement or an instruction is saved as it was typed, and that an impossible bundle number is refused. Generated nights compare the lists with a model that follows the paper.
- That the hall does become clear once nothing is left, and that the record's lines say what happened.
- That a stranger sees nothing, that a leader can't see another table's bundles, and that no reply passes on a question to the wrong person.
- Screens that are behind, people acting at once, lost replies, crashes and restarts, and a hall of 30,000 bundles.

Nothing can check that a leader typed the true number, or really looked at a bundle.

## The code
src/ is the server. Start with rows.stet and state.stet for what's saved, access.stet for who may do what, and rechecks.stet for the list. site/src/ is the page, which starts in app.stet. After changing a saved type, run `stet accept` and commit what it writes.

The page uses Stet's look, data tables, dialogs, menus, toasts, tooltips and icons. It leaves out a few parts that might have fitted:
- A leader's checklist isn't a data table, since a search or a second page could hide a bundle from them.
- A table's screen has no tabs, so that an instruction's detail can be read beside the list.
- A person leads one table from a short list, so that's picked from a menu and not a combobox or a MultiSelect.
- There are no keyboard shortcuts, since leaders work on phones and each tick should be deliberate.

## Putting it online
Stet's pages are experimental, and `stet doc KNOWN.pages` lists their known bugs.

For a hosting service, run `stet release --verify --target x86_64-linux-gnu` and then `stet deploy docker`, which adds a Dockerfile and out/backup. Ship everything in out/, and give it these settings. `stet doc DEPLOY BACKUPS` has the rest.
- HOST=0.0.0.0 serves other machines, and PORT is 8080 by default. HOSTS lists the names that people call it by, separated by commas, such as notes.example.com or a router's nas.lan or nas.fritz.box. The server refuses any other, apart from an address or a local name such as localhost.
- STET_BEHIND_PROXY=https says that a proxy in front of it handles TLS. With no proxy, as on a local network, set it to `none`. Passwords and cookies then travel unencrypted.
- DATA is the folder that it saves in, which has to be on a disk that lasts. After the first start, set DATA_THERE=1, so that it won't start empty if that disk is missing. Back it up with `out/backup --from FOLDER --to NEW_FOLDER`, and never with cp.
- ADMIN_EMAIL and ADMIN_PASSWORD add an admin. Use an address that's yours, since its mail can reset the password. If no admin can sign in, a new address adds another.
- SMTP is the mail relay's HOST:PORT, and SMTP_LOGIN is user:password@HOST if it needs a login. MAIL_FROM is the sender's address, and SITE_URL is where a mail's links lead.
