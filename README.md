# Which Bundles Missed the Word

An announcement board for an overnight vote count. Table leaders ask about doubtful papers, and the supervisor answers with an instruction for the whole hall. Each leader acknowledges it by entering the last bundle that their table finished. The app then lists the bundles that need another look, each once and with all the instructions that it missed, and the leaders tick them off, one at a time or a stretch in one go.

The supervisor sees which tables are behind and when the hall is all clear, and can hand a run of bundles from one table to another. There's also a display for the wall, and a record of the night to download. [NOTES.md](NOTES.md) has the rules.

## Starting it

    ADMIN_EMAIL=you@example.com ADMIN_PASSWORD=a-long-password stet run --watch

That needs Node 22.15 or later. The server starts without those settings too, but then nobody is in charge.

1. Open http://127.0.0.1:8081 and sign in. The admin can do all that a supervisor can.
2. Under **Set-up**, add each table with its run of bundles.
3. Have the leaders create accounts, or invite them under **People**. With no mail settings, the server prints each code and link.
4. Under **People**, give each leader a table. An admin can also make supervisors there, and can demote or disable any other admin.
5. To move work during the night, open a table from **Hall** and press **Hand bundles on**.

## Limits
- A leader is only stopped for an instruction that someone else adds while their list stays open, so reloading or leaving the screen starts afresh.
- A very long list is slow: 1,000 bundles with 30 instructions each take about 12 seconds to open on a desktop, and may take a minute on a phone.
- Lowering a first bundle doesn't ask again if a leader acts before the answer, so it can list more bundles than the question said, and that can't be undone.
- The agreement to let work go covers whatever is outstanding when the instruction is saved, even if that has grown since the box was ticked.
- If an instruction's replacement is itself replaced by a "from now on" one before a table acknowledges it, the record says "any finished bundles", and doesn't name those that had been listed.
- A supervisor isn't told when a leader's correction empties a list, even if that makes the hall all clear, though the record and the table's screen show it.
- A line about answering or withdrawing a question doesn't say which question it was.
- Raising the first bundle of a table that hasn't reported any finished doesn't ask first, even if it's behind, and the bundles that are cut off are never listed.
- A correction can't reach bundles that have been handed on, so their new holder has to correct that run too, and nothing tells either leader so.
- If the wall is on a leader's account and they're taken off their table, it shows a refusal until it's reloaded, even once they have another.

## What's proved
`stet prove` shows these for all inputs. They're all about the server. The page is only tested.

A *run* is a range of bundles that one table *holds* and works through in order. A *part* is the end of a run, cut off to be handed on. A bundle *needs another look* for an instruction if it was finished before that was acknowledged, and hasn't been ticked off for it. Only an instruction that applies to work done and hasn't been replaced counts.

**The lists, as the server sends them**
- Every bundle is held by exactly one table (src/runs.stet).
- A table's list has exactly the bundles that it holds and that need another look, each once, with just the instructions that it needs that look for. Its own come first, and then the others by where they began (src/rechecks.stet).
- A table's screen and a leader's first screen are sent that list, the table's runs, and the words of each instruction that the runs have acknowledged or still await. A table's screen is sent to its leaders and the supervisors, and refused to anyone else (src/worksheet.stet, src/home.stet).
- The supervisor is sent every table's list, and each table's count of listed bundles. The hall is called clear exactly when no run awaits an acknowledgement, and there's no bundle to look at or question to answer (src/hall.stet).
- A saved question's text can only be opened for a leader of its table or for a supervisor (src/access.stet).

**What each action does.** None of these changes any list in another way.

| Action | Is accepted exactly when | Does this |
|-|-|-|
| Issuing (src/instructions.stet) | Any instruction that it replaces is in force, no question that it answers has an answer, and the supervisor has agreed if it's "from now on" and lets work go | Saves it as it was sent, for every run to await. Answers just those questions, and takes the replaced instruction off every list |
| Acknowledging (src/acknowledging.stet) | A leader gives one number for each of their table's runs that awaits the instruction, and there is such a run. Each is 0 or a bundle in its run, no lower than any given for that run | Saves those numbers. If the instruction applies to work done, lists each run's bundles up to its number |
| Correcting (src/acknowledging.stet) | The holder's leader gives 0 or a bundle in the run that's in order with the run's other numbers, or keeps the saved one. Their form isn't out of date | Lists the bundles up to the new number instead, and keeps the ticks |
| Ticking off (src/ticking.stet) | The holder's leader sends an instruction that the bundle is still listed for | Clears just the instructions that were sent, for that bundle |
| Ticking off a stretch (src/stretches.stet) | A table's leader sends it, and at least one of its bundles is still on that table's list for an instruction that was sent with the bundle | Clears each of the stretch's bundles of just the instructions that were sent with it. No bundle changes that's outside the two numbers, began elsewhere or is held by another table. Each bundle that's ticked off gets one line under the table, in order of number. The reply counts them, and names the instructions that the stretch is still listed for |
| Putting back (src/ticking.stet) | The holder's leader sends an instruction that the bundle is ticked off for | Lists it again for each of those sent that it missed, unless that's been replaced |
| Handing on (src/handing_on.stet) | The giver holds the run, and a part begins within it, above its first bundle and every number reported for it. The taker is another table with under 20 runs, which has itself acknowledged all that's in force and has nothing waiting. What the supervisor agreed to is still true: which bundles go, how many are listed and whether the giver closes | Moves just those bundles to the taker. The same bundles need another look for the same instructions, and await the same acknowledgements. No tick, question or earlier acknowledgement changes |

It's also proved just when a question can be asked, withdrawn or answered (src/questions.stet). That it's saved with the words and the bundle that were sent is only tested.

Each question that's answered gets a line under its table, which says "Answered a question with instruction" and the number. For a new instruction, those follow its own line, in order of table. That no further such line is written is only tested.

**Letting work go** (src/instructions.stet, src/letting_go.stet)
- A "from now on" replacement only takes a bundle off a list if it was sent with the supervisor's agreement.
- After such a replacement, a table gains a line in the record if it had bundles listed for the old instruction, or if that applied to work done and the table had yet to acknowledge it. That the line names those bundles is only tested, and so is that no other table gains one.
- The dialog is sent how many bundles that is, and which tables have yet to acknowledge.

**Editing a table** (src/tables.stet)
- It takes nothing off any list, and changes no tick, acknowledgement or run's holder. All that the lists gain is bundles added before that table's first, for what they missed and aren't ticked off for.
- Before the first bundle is lowered at a table that has started or has handed bundles on, the page can ask how many more would be listed. Any number that it's sent is right at that moment, but can be out of date if a leader acts before the supervisor answers.

**The ticked-off bundles,** as they're worked out. Passing these on to a screen is only tested.
- They have just the ticks that keep a bundle off the list, each with who made it and when (src/ticking.stet).
- The map marks a bundle as ticked off exactly when it has such a tick and isn't listed (src/progress.stet).

**Rules that every change keeps,** even a kind that's added later. These are also checked on every save (src/state.stet).
- Only the leaders of the table that holds a run acknowledge or tick off for it, and nobody ticks a bundle off in advance. Only a table's leaders ask or withdraw its questions.
- Runs never join. A part begins above every number reported for its run, and starts with a copy of each of that run's acknowledgements, at 0. Handing on changes no tick and no other acknowledgement.
- Apart from those copies, an acknowledgement is of an instruction in force. It's never removed. Only its number changes, and it then says who changed it and when. The number is 0 or in its run, and never goes down from one of the run's acknowledgements to the next.
- Only a supervisor sets up tables, gives them leaders, hands bundles on, issues an instruction, answers a question or sets someone else's name.
- An instruction is never changed or removed, and it takes a new, later one to replace it.
- A question is only answered by an instruction that exists, and is then never changed or removed.
- No change to a table's set-up drops a bundle that it has reported finished, or undoes a tick. Once any of its bundles are handed on, its last is fixed and its first isn't raised. A table with a leader, an acknowledgement or a question isn't removed, and nor is one that has given or taken a run.
- Whatever changes a table, who leads it, which runs it holds, their acknowledgements or ticks, or its questions adds at least one line to the record under that table. A new instruction adds one under the whole hall. A line goes at the end, has the account that really made the change and the time, and is never edited or removed. What it says, and the name that's shown for that account, are only tested.

**Where the proofs stop**
- They take Stet's store and sign-in on trust. That includes saving all of a change or none of it, saving nothing of a refused call, and keeping all but supervisors out of an export that takes `Staff`.
- They start from what the page sends, and end at the server's reply. So it's proved that a tick clears only the instructions that were sent, and only tested that those are the ones that the leader was shown.
- "Accepted" is about a request that reaches the action and gets an answer. One that's too large, or has a number or a text beyond its limits, is refused before that. Nor does it rule out a panic or a full disk.

## What's only checked as it runs
- Following an instruction's replacements is proved to end, but that's because each step is checked, and panics unless it goes to a later instruction. The rules above keep such a row from being saved.
- Handing on a part panics if acknowledgements are somehow already saved for it.
- Rows that an earlier release saved are checked against `State.invariants` when a new one first starts. Nothing checks them against the rest of the rules.

## What's only tested
`stet test --thorough --scripts` runs these.

- Everything on the page, including that it draws the server's list, that a tick sends just the instructions that were on the screen, that an instruction names the questions that were picked for it, and that agreement is only sent if its box is ticked.
- That a stretch's numbers are refused unless they're from 1 to 999,999 and in order. That the page asks first, with the right count and ends, and sends just what was on the screen then. That a crash or a lost reply leaves a stretch saved whole or not at all, and that 1,000 bundles with 30 instructions go in one step from a phone.
- That a tick or a stretch is stopped once if someone else has added an instruction to a listed bundle, however long ago, and not for the leader's own changes. Generated shifts compare that with a model, with two leaders whose saves overlap.
- That a half-filled stretch, question or hand-over stays with its bundles while runs come and go, and a half-filled new table with its number while others are added and removed.
- That the page asks before handing bundles on, fills in a finished run's number, says that a table is closed, names a bundle by where it began, and fits 20 runs on a phone.
- That the page asks before lowering a started table's first bundle, and that the question and the record name the instructions that a removed table hadn't acknowledged.
- That the wall display fits a projector of 1920 by 1080, with the longest instruction and 100 tables behind, and counts any beyond those.
- The rest of what the screens are sent: the questions, who acknowledged or corrected a number, the map's other marks, the banner that calls a leader back, and the tables that the board and the wall are waiting for.
- That the searches of listed bundles, people and the record find a row by the words that it shows.
- The words of the record's other lines, including the name and address that stand for an account, and its screen and download.
- That a valid change to the set-up or to people is accepted, and saved as it was typed.
- That a stranger sees nothing, and that no reply or refusal tells a table about another's questions or bundles. The search for requests that break a rule can't use a mailed link, so only written scenes set a password by one.
- Screens that are behind, people acting at once, lost replies, crashes and restarts, and a hall of 30,000 bundles, with 20 full runs at one table and another's cut into 1,000, and one instruction that answers 1,400 questions.

Generated nights also compare the lists, the refusals and the names in the record with a model that follows the paper. They have mistyped and corrected numbers, stretches from screens that are behind, bundles put back, work let go, runs handed on and back, lowered first bundles and other changes of set-up, and a second leader who moves between tables and goes by someone else's name. A plain `stet test` plays only four of them.

Nothing can check that a leader typed the true number, or really looked at a bundle.

## The code
src/ is the server. Start with rows.stet and state.stet for what's saved, runs.stet for who holds what, access.stet for who may do what, and rechecks.stet for the list. site/src/ is the page, which starts in app.stet. After changing a saved type, run `stet accept` and commit what it writes.

The page uses Stet's look, data tables, dialogs, menus, toasts, tooltips and icons. It leaves out a few parts that might have fitted:
- A leader's checklist isn't a data table, since a search or a second page could hide a bundle from them. A stretch is typed as two numbers, so it doesn't need one's row selection either.
- A table's screen has no tabs, so that an instruction's detail can be read beside the list.
- A person leads one table from a short list, so that's picked from a menu and not a combobox or a MultiSelect.
- A tick isn't stopped by `calls.deciding_on`, since that forgets a change after ten minutes. site/src/list_watch.stet does it instead.
- There are no keyboard shortcuts, since leaders work on phones and each tick should be deliberate.

## Putting it online
Stet's pages are experimental, and `stet doc KNOWN.pages` lists their known bugs.

Data from before runs could be handed on is converted when this release first opens it, and the earlier release can't open it after that. So take a backup first.

For a hosting service, run `stet release --verify --target x86_64-linux-gnu` and then `stet deploy docker`, which adds a Dockerfile and out/backup. Ship everything in out/, and give it these settings. `stet doc DEPLOY BACKUPS` has the rest.
- HOST=0.0.0.0 serves other machines, and PORT is 8080 by default. HOSTS lists the names that people call it by, separated by commas, such as notes.example.com or a router's nas.lan or nas.fritz.box. The server refuses any other, apart from an address or a local name such as localhost.
- STET_BEHIND_PROXY=https says that a proxy in front of it handles TLS. With no proxy, as on a local network, set it to `none`. Passwords and cookies then travel unencrypted.
- DATA is the folder that it saves in, which has to be on a disk that lasts. After the first start, set DATA_THERE=1, so that it won't start empty if that disk is missing. Back it up with `out/backup --from FOLDER --to NEW_FOLDER`, and never with cp.
- ADMIN_EMAIL and ADMIN_PASSWORD add an admin. Use an address that's yours, since its mail can reset the password. If no admin can sign in, a new address adds another.
- SMTP is the mail relay's HOST:PORT, and SMTP_LOGIN is user:password@HOST if it needs a login. MAIL_FROM is the sender's address, and SITE_URL is where a mail's links lead.
