# Notes

There are no open questions.

## Rules that always hold

### Who may see and do what
| Who | Sees | Does |
|-|-|-|
| A visitor, or someone who has no table yet | Nothing of the count | Joins, signs in and waits |
| A table's leader | Every instruction, and which tables have yet to acknowledge it. The bundles that their table holds, and its questions | Asks and withdraws for their own table. Acknowledges, corrects, ticks off and puts back for the runs that it holds |
| A supervisor | Every table, every question, the people and the record | Sets up tables, gives them leaders, hands bundles on, issues instructions, answers questions and sets other people's names |
| An admin | The same as a supervisor | The same, and gives out roles |

1. Nobody sees or does more than this table gives them. So a supervisor can't act for a table unless they lead it, and no table can read another's question, which may describe a mark that identifies a voter.

### The lists
2. A bundle needs another look exactly when it was finished before an instruction that applies to work already done was acknowledged for its run, and it hasn't been ticked off for that instruction. An instruction that's been replaced doesn't count.
3. Every bundle is held by exactly one table. If it needs another look, it's listed there once, with exactly the instructions that it needs the look for.
4. A tick clears only instructions that were shown with the bundle and that it's listed for, so nobody ticks off in advance. If it has missed another meanwhile, it stays on the list for that one.
5. A stretch ticks off each of its bundles in that way, and changes no other, even one with the same number that began at another table. It's saved whole or not at all.
6. A change to a table's set-up takes no bundle off a list, and handing on never changes which bundles need another look, or for what. Neither undoes a tick.
7. A "from now on" replacement never takes a bundle off a list unless the supervisor agreed to that, and the record then names the bundle.
8. The hall isn't shown as clear while any run awaits an acknowledgement or has a bundle listed, or a question is waiting.

### What's saved
9. An instruction is never changed or removed. It takes a new, later instruction to end it.
10. An acknowledgement is made of an instruction in force, and is never removed. Its number is 0 or one of its run's bundles, and can't go down from one of that run's acknowledgements to the next. A corrected number says who last corrected it.
11. A question is answered by an instruction that's in force, and is then never changed or removed.
12. A table can only be removed while it has no leader, acknowledgement or question, and has never given or taken a run.
13. Every instruction, question, answer, acknowledgement and tick goes in the record, as does every change to one, to a table, to who leads it or to what it holds. A line is under the table that it's about, and has the time and the person who did it, with their email address. The record is never edited, and never has a question's words.

### On an open screen
14. While a leader's list is open, they never clear an instruction that someone else added to a listed bundle without being stopped once, so that they notice.
    - It may have been added by acknowledging, correcting or putting back, however long ago and whatever the leader has saved since, and the bundle may have left the list in between. What the leader adds on that screen stops nothing, but what they add on another does.
    - That bundle's next tick is stopped, and so is the next stretch, whatever it covers. One stop doesn't use up the other, but a stretch that goes through ends the stops on its own bundles. A double press counts as one.
15. Nothing that someone else does changes which table or bundles a half-filled form is about.
    - A stretch's form, a question and a hand-over follow what the table holds, and the Set-up form offers the number after the highest table's, until something is entered. From then on only the person changes that, even if no choice was showing. New choices are added, and none is taken away.
    - If those bundles have gone or that number is taken, the form is refused with the reason, and what was typed stays. A question that names no bundle is still sent.

## Other rules that you'd notice

### The hall
- A server holds one hall for one night. The next count starts with a new data folder.
- "All clear" doesn't say that counting is over. The app only learns how far a table has got when it acknowledges.
- A person leads at most one table, and a supervisor may lead one too. A table may have several leaders, as for shifts.
- Someone whose account is disabled loses their table, and can't be given one until it's enabled.

### Tables
- Each table starts with one run of up to 1,000 bundles, such as 201 to 240. Two tables may use the same numbers, so a bundle is known by the table where it began and its number.
- A table has started while any acknowledgement for the bundles that began there has a number other than 0. Its first bundle then can't be raised, and its last can't go below what it reported.
- Once any of the bundles that began at a table have been handed on, its last bundle is fixed and its first can't be raised, even if they've come back.
- In both cases a supervisor can lower the first bundle, until 1,000 began there. The screen first says that it can't be raised again and how many more bundles will be listed, and asks, even if there are none.
- The added bundles join the lowest run that began there, wherever it is. They count as finished before each of that run's acknowledgements whose number isn't 0, and are listed at once for what they missed.
- A table that's added late has to acknowledge every instruction that's in force.
- If a table is removed while it has instructions to acknowledge, the question before removing it and the record's line both name them. If they change while the table's dialog is open, the removal is stopped once.

### Handing on
- A supervisor can hand any run that a table holds to a different table, whole or from a given bundle to its end. Such a *part* becomes a run of its own, and must begin above the run's first bundle and every number reported for that run.
- Runs can be handed on again, or back, and never join up. A table holds up to 20.
- The taker must itself have acknowledged every instruction in force, and have none waiting.
- Before saving, the screen says which bundles go, how many of them are listed and whether the giver will close, and asks. If any of that changes before the answer, nothing is saved, and the supervisor can ask again.
- A run's list, ticks and acknowledged numbers go with it, still naming who made them. A part starts with 0 for each instruction acknowledged for its run, under the same names. The taker must acknowledge any other instruction in force for that run.
- Lists, maps and counts show a bundle under its holder. The table's own come first, then the others by the table where they began, each in order of number. Away from the table where it began, it's named like "bundle 31 from table 1".
- The record gains a line under each of the two tables, naming the bundles and the other table.
- A table that holds no run is closed. It counts among the hall's tables, but nothing waits for it to acknowledge. Handing it a run reopens it, so one that has missed an instruction stays closed.

### Replacing an instruction
- A wrong instruction that's in force is replaced with a new one, which every open table has to acknowledge, and which says for itself whether it applies to work already done. The old one stays on the board, marked as replaced.
- A "from now on" replacement lets work go if any bundle is listed for the old instruction, or if that applied to work done and a table has yet to acknowledge it. Once "from now on" is chosen, the dialog then says how many bundles and which tables, and has an unticked box: "Let these go without another look".
- Without that agreement it's refused, even if nothing was outstanding when the dialog opened. Nothing is saved, and what was typed stays.
- With it, the record gains a line under each table affected. That names both instructions, each bundle that the table held and was let go, and any run for which it hadn't acknowledged.

### Acknowledging and ticking off
- A leader acknowledges instructions in any order. Each takes one step, with the last finished bundle, or 0, for each run that awaits it. If any number is refused or missing, nothing is saved.
- A run that's already reported finished to its end has its number filled in.
- The bundle that's open when an instruction arrives isn't finished, so it isn't listed for that instruction. The leader is told to start it again.
- A leader can correct a mistyped acknowledgement without a supervisor, even downwards or to 0, unless its number has changed since their form opened. The ticks are kept.
- A leader can put back a bundle that was ticked off by mistake.

### Ticking off a stretch
- When two or more bundles are listed, a leader can press "Tick off several" and give a first and a last number. If the table holds bundles that began at more than one table, they also choose which, and its own comes first.
- The stretch is the table's listed bundles that began there, from the first number to the last, both included. It may cross runs. Numbers that aren't listed are passed over, even at the ends.
- It's refused, with the reason, if a number is missing or isn't a whole number from 1 to 999,999, if the last is below the first, or if it has no listed bundle.
- The screen says how many bundles that is, names the lowest, the highest and their instructions, and asks. On no, nothing is saved and the numbers stay as typed.
- On yes, each bundle is cleared of what the screen listed it for when the question was asked, and one that has since been ticked off or handed on is passed over. The message says how many were ticked off, whether any was passed over, and what the stretch is still listed for.
- Each bundle gets its own line in the record, in order of number, and is shown and put back as if it had been ticked off alone.
- A stretch's request may take 2 MiB, which is enough for 1,000 bundles that have each missed 500 instructions. A larger one is refused whole, and has to be ticked off in shorter stretches.

### Questions
- A table may ask any number of questions, and can withdraw one until it's answered.
- A question may name any bundle that the table holds. It stays with the table that asked, and needs an answer even once that's closed. A closed table can ask, but can't name a bundle.
- A half-typed question stays on the leader's phone until it's sent or they sign out, and is still about the same bundle. If it can't be put back in the form after a reload, as when that bundle's run has gone, its words are shown in a notice instead.
- One new instruction can answer several questions, and a supervisor can answer a question by pointing to an earlier one.
- Each answer gets a line such as "Answered a question with instruction 2", in the supervisor's name. For a new instruction those come straight after its own line, in order of table, and before any for work that's let go. A question that was withdrawn meanwhile gets none.
- An instruction isn't sent while a question that's picked for it has another answer. The supervisor can untick that question and send it.
- If the instruction that answered a question is replaced, the question shows the replacement.

### Searching
- A listed bundle or a person is found by any of the words in their row, in any order. A row needs every word that's typed, which may be part of a longer one. So "3 from table 1" also finds the others from table 1 that table 3 holds.
- The record's search reads who did what. It reads a line's table too if it has the word "table" or "hall", and never its time.

### The wall
- The wall needs a leader's or a supervisor's account, so anyone at that computer can act as them.
- At 1920 by 1080 it shows all of the latest instruction and up to 100 waiting tables, with no scrolling. Beyond 100, it shows the lowest 100 and says how many more there are.
- If more than 12 tables are waiting, each is shown by its number alone.
- The instructions' type shrinks until the wall fits. If the latest has too many lines to fit readably, they're run together.
