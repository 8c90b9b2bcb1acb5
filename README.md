# Which Bundles Missed the Word

This is an announcement board for an overnight vote count. When the supervisor gives a new instruction, some tables have already counted bundles of ballots without it, and the app works out which.

Table leaders ask about doubtful papers, and the supervisor answers with an instruction for the whole hall. Each leader acknowledges it by entering the last bundle that their table finished. The app then lists the bundles that need another look, each once and with all the instructions that it missed, and the leaders tick them off.

The supervisor sees which tables are behind and when the hall is all clear, and can hand a run of bundles from one table to another. There's also a display for the wall, and a record of the night to download. [NOTES.md](NOTES.md) has the rules.

## A first count

You need Stet, and Node 22.15 or later. Start the server from this folder:

    ADMIN_EMAIL=you@example.com ADMIN_PASSWORD=a-long-password stet run --watch

Those two settings add an admin, who can do all that a supervisor can. Wait until it prints `Open http://127.0.0.1:8081`. You'll play Ann too, who leads a table, so open that address in both an ordinary window and a private one.

1. **Add a table.** In the ordinary window, sign in with that address and password. Open **Set-up**, enter `40` under **Last bundle**, and press **Add table**. Table 1 now has bundles 1 to 40.
2. **Have Ann join.** In the private window, press **Create an account**. Enter `ann@example.com`, `Ann` and a password such as `anns-long-password`, and press **Join**. The server prints the mail that it would have sent her, in lines that begin with `mail:`. Enter the code from there, and press **Join** again.
3. **Make her the leader.** In the ordinary window, open **People**, press **No table** in her row, and choose **Table 1**. Her window changes to that table's screen.
4. **Give an instruction.** Open **Hall**, press **New instruction**, and enter `Count ticks as votes`. Choose **Yes, look again**, and press **Send to the hall**.
5. **Acknowledge it.** The instruction appears in Ann's window. Her table has finished three bundles, so enter `3` under **Last bundle finished**, and press **Acknowledge**. Her screen now lists these under **Needs another look**:

       Bundle 1    1  Count ticks as votes    Tick off
       Bundle 2    1  Count ticks as votes    Tick off
       Bundle 3    1  Count ticks as votes    Tick off

6. **Tick them off.** Press **Tick off** beside bundle 1, which moves it down to **Ticked off**. To do the rest in one go, as a *stretch*, press **Tick off several**, enter `2` and `3`, press **Continue**, and then press **Yes, tick off**.

Ann's screen now says "Nothing needs another look", and the supervisor's says "All clear." The count is saved in the folder data/, so delete that to start again.

On a real night, you can also invite people under **People**, where an admin can make supervisors, and can demote or disable any other admin. To move work between tables, open one from **Hall** and press **Hand bundles on**.

## Limits
- A leader is only stopped for an instruction that someone else adds while their list stays open, so reloading or leaving the screen starts afresh.
- A very long list is slow: 1,000 bundles with 30 instructions each take about 12 seconds to open on a desktop, and may take a minute on a phone.
- Lowering a first bundle doesn't ask again if a leader acts before the answer, so it can list more bundles than the question said, and that can't be undone.
- The agreement to let work go covers whatever is outstanding when the instruction is saved, even if that has grown since the box was ticked.
- If an instruction's replacement is itself replaced by a "from now on" one before a table acknowledges it, the record says "any finished bundles", and doesn't name those that had been listed.
- A supervisor isn't told when a leader's correction empties a list, even if that makes the hall all clear, though the record and the table's screen show it.
- A line about answering or withdrawing a question doesn't say which question it was.
- Raising the first bundle of a table that hasn't reported any finished doesn't ask first, even if it's behind, and the bundles that are cut off are never listed.
- A correction can't reach bundles that have been handed on, so their new holder has to correct that run too, and nothing tells either leader so.
- If the wall is on a leader's account and they're taken off their table, it shows a refusal until it's reloaded, even once they have another.

## What's proved
`stet prove` shows these for all inputs. They're all about the server.

- Every bundle is held by exactly one table. The list that's sent to a table's screen has exactly the bundles that it holds and that need another look, each once, with just the instructions that it needs the look for.
- The supervisor is sent every table's list. The hall is called clear exactly when there's nothing left to acknowledge, look at or answer.
- Only the leaders of the table that holds a bundle can acknowledge or tick off for it. A tick or a stretch clears just the listed instructions that were sent with each bundle, and changes no other bundle.
- Acknowledging or correcting lists a run's bundles up to the number that's given, unless they're ticked off for that instruction, or it has been replaced or is only "from now on".
- Handing on moves just the agreed bundles, and doesn't change which need another look. Editing a table takes nothing off a list.
- A "from now on" replacement only takes a bundle off a list if it was sent with the supervisor's agreement, and that table then gains a line in the record.
- Only a supervisor sets up tables, hands bundles on, issues an instruction or answers a question. An instruction is never changed or removed.
- Only a table's leaders and the supervisors can open its screen, or the saved text of its questions.
- A change to a table, or to its leaders, runs, acknowledgements, ticks or questions, adds a line to the record under that table, with the time and the account that made it. No line is ever edited or removed.
- A valid request to issue, acknowledge, correct, tick off, put back, hand on, ask, withdraw or answer is accepted, and any other is refused. Each one's claims say what's valid.

`stet prove --list-claims` prints every claim. The proofs take Stet's store and sign-in on trust. They start from what the page sends and end at the server's reply, and they don't rule out a panic, a full disk or a request that's refused for being beyond its limits.

A few things are only checked as the server runs. It panics if an instruction's replacement isn't a later one, or if the end of a run that's being handed on somehow has acknowledgements already. Rows that an earlier release saved are checked against `State.invariants` when a new one first starts, and not against the other rules.

## What's only tested
`stet test --thorough --scripts` runs the tests, which takes about ten minutes on eight cores.

- Everything on the page is only tested. That includes that a tick sends just the instructions that were shown, that a leader is stopped once for an instruction that someone else added, that a half-filled form keeps to its bundles, and that the wall fits a projector.
- So are the searches, the download, most of the record's words and the names in it, and most of what the screens are sent besides the lists, such as the questions.
- It's only tested that a valid change to the set-up or to people is accepted, and that those and a question are saved as they were typed.
- It's only tested that a stranger sees nothing, and that no reply or refusal tells a table about another's questions or bundles.
- Tests cover screens that are behind, people acting at once, lost replies, crashes, restarts and a hall of 30,000 bundles. Generated nights compare the lists, the refusals and the names in the record with a model that follows the paper.

Nothing can check that a leader typed the true number, or really looked at a bundle.

## The code
The server is in src/. Start with rows.stet and state.stet for what's saved, runs.stet for who holds what, access.stet for who may do what, and rechecks.stet for the list. The page is in site/src/, and starts in app.stet. [AGENTS.md](AGENTS.md) says how to change them, and where the tests are.

The page uses Stet's look, data tables, dialogs, menus, toasts, tooltips and icons. It leaves out a few parts that might have fitted:
- A leader's checklist isn't a data table, since a search or a second page could hide a bundle from them. A stretch is typed as two numbers, so it doesn't need one's row selection either.
- A table's screen has no tabs, so that an instruction's detail can be read beside the list.
- A person leads one table from a short list, so that's picked from a menu and not a combobox or a MultiSelect.
- A tick isn't stopped by `calls.deciding_on`, since that forgets a change after ten minutes. site/src/list_watch.stet does it instead.
- There are no keyboard shortcuts, since leaders work on phones and each tick should be deliberate.

## Putting it online
Stet's pages are experimental.

Data from before runs could be handed on is converted when this release first opens it, and the earlier release can't open it after that. So take a backup first.

For a hosting service, run `stet release --verify --target x86_64-linux-gnu` and then `stet deploy docker`, which adds a Dockerfile and out/backup. Ship everything in out/, and give it these settings. `stet doc DEPLOY BACKUPS` has the rest.
- HOST=0.0.0.0 serves other machines, and PORT is 8080 by default. HOSTS lists the names that people call it by, separated by commas, such as notes.example.com or a router's nas.lan or nas.fritz.box. The server refuses any other, apart from an address or a local name such as localhost.
- STET_BEHIND_PROXY=https says that a proxy in front of it handles TLS. With no proxy, as on a local network, set it to `none`. Passwords and cookies then travel unencrypted.
- DATA is the folder that it saves in, which has to be on a disk that lasts. After the first start, set DATA_THERE=1, so that it won't start empty if that disk is missing. Back it up with `out/backup --from FOLDER --to NEW_FOLDER`, and never with cp.
- ADMIN_EMAIL and ADMIN_PASSWORD add an admin. Use an address that's yours, since its mail can reset the password. If no admin can sign in, a new address adds another.
- SMTP is the mail relay's HOST:PORT, and SMTP_LOGIN is user:password@HOST if it needs a login. MAIL_FROM is the sender's address, and SITE_URL is where a mail's links lead.
