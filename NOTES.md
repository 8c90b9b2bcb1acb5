# Notes

There are no open questions.

## Rules that always hold

### Who may see and do what
| Who | Sees | Does |
|-|-|-|
| A visitor, or someone who has no table yet | Nothing of the count | Joins, signs in and waits |
| A table's leader | Every instruction, and which tables have yet to acknowledge it. The bundles that their table holds, and its questions | Asks for their own table, and acknowledges and ticks off for the runs that it holds |
| A supervisor | Every table, every question, the people and the record | Sets up tables, gives them leaders, hands bundles on, issues instructions and answers questions |
| An admin | The same as a supervisor | The same, and gives out roles |

### From the brief
1. Only the leaders of the table that holds a run can acknowledge, correct, tick off or put back for it. Being a supervisor isn't enough.
2. A bundle needs another look exactly when it was finished before an instruction that applies to work already done was acknowledged for its run, and it hasn't been ticked off for that instruction. An instruction that's been replaced doesn't count.
3. A bundle is listed once, with exactly the instructions that it missed and hasn't been ticked off for.
4. Ticking a bundle off clears only the instructions that were shown with it. If it has missed another meanwhile, it stays on the list for that one.
5. Only a supervisor issues an instruction.

### Added here
6. Nobody ticks a bundle off in advance, for an instruction that it isn't listed with.
7. An instruction is never reworded or removed, and nor does it change whether it applies to work already done. It takes a new, later instruction to end it.
8. Only a supervisor sets up a table, says who leads it or hands bundles on.
9. No change to a table's set-up takes a bundle off a list, or undoes a tick.
10. The hall isn't shown as clear while any run awaits an acknowledgement or has a bundle listed, or a question is waiting.
11. Only the table that asked a question, and the supervisors, can read it, since it may describe a mark that identifies a voter.
12. Every instruction, question, acknowledgement and tick goes in the record, as does every change to one, to a table, to who leads it or to what it holds. A line names the table that it's about, and the person who did it, with their email address. The record is never edited, and never has a question's words.
13. An acknowledgement is never removed. Its number is 0 or one of its run's bundles, and can't go down from one of that run's acknowledgements to the next. A corrected number says who last corrected it.
14. A question is answered by an instruction that's in force, and is then never changed or removed.
15. A table can only be removed while it has no leader, acknowledgement or question, and has never given or taken a run.
16. A "from now on" replacement never takes a bundle off a list unless the supervisor agreed to that, and the record then names the bundle.
17. Every bundle is held by exactly one table.
18. Handing on never changes which bundles need another look, or for which instructions, and undoes no tick.
19. Ticking off a stretch changes no bundle outside it, even one with the same number that began at another table. Rules 1, 4 and 6 hold for each bundle in it.
20. A stretch is saved in one step, so a crash or a lost connection never leaves it half saved.
21. While a leader's list is open, they never clear an instruction that someone else added to a listed bundle without being stopped once.
22. Nothing that someone else does changes which table or bundles a half-filled form is about.
23. A question that's answered gains a line under its table, never with its words.

## Other rules that you'd notice

### The hall
- A server holds one hall for one night. The next count starts with a new data folder.
- "All clear" says that nothing is outstanding, and not that counting is over. The app only learns how far a table has got when it acknowledges.
- A person leads at most one table. A table may have several leaders, as for shifts.
- A supervisor may make themselves a table's leader, and can then acknowledge and tick off there.
- Someone whose account is disabled loses their table, and can't be given one until it's enabled.

### Searching
- A listed bundle or a person is found by any of the words in their row, in any order. A row needs every word that's typed, which may be part of a longer one. So "3 from table 1" also finds the others from table 1 that table 3 holds.
- The record's search reads who did what. It reads a line's table too if it has the word "table" or "hall", and never its time.

### Half-filled forms
- A stretch's form, a question and a hand-over follow what the table holds until something is entered. From then on, where the bundles began, or which run is meant, only changes by the person's choice, even if no choice was showing. New choices are added, and none is taken away.
- If the table no longer holds those bundles, it's refused with the reason, and what was typed stays. A question that names no bundle is still sent.
- The Set-up form offers the number after the highest table's, until anything is typed in it. Only the supervisor then changes that. If it's been taken, they're told so, and what they typed stays.

### Tables
- Each table starts with one run of up to 1,000 bundles, such as 201 to 240, and a run is worked through in order. Two tables may use the same numbers, so a bundle is known by the table where it began and its number.
- A table has started while any acknowledgement for the bundles that began there has a number other than 0. Its first bundle then can't be raised, and its last can't go below what it reported.
- Once any of a table's bundles have been handed on, its last bundle is fixed and its first can't be raised, even if they've come back. Taking or passing on another table's run fixes nothing.
- A supervisor can still lower the first bundle, until 1,000 began there. The added bundles join the lowest run that began there, wherever it is. They count as finished before each of that run's acknowledgements whose number isn't 0, and are listed at once for what they missed.
- Before saving that, the screen says that the first bundle can't be raised again, says how many more bundles will be listed, and asks. It asks even if there are none.
- A table that's added late has to acknowledge every instruction that's in force.
- A table can be removed while it has instructions to acknowledge. The question before removing it and the record's line both name them. If they change while the table's dialog is open, the removal is stopped once.

### Handing on
- From a table's screen, a supervisor can hand any run that it holds to a different table, whole or from a given bundle to its end. A part becomes a run of its own, and must begin above the run's first bundle and every number reported for that run.
- Runs can be handed on again, or back, and never join up. A table holds up to 20.
- The taker must itself have acknowledged every instruction in force, and have none waiting.
- Before saving, the screen says which bundles go, how many of them are listed and whether the giver will close, and asks. If any of that changes before the answer, nothing is saved, and the supervisor can ask again.
- A run's list, ticks and acknowledged numbers go with it, still naming who made them. A part starts with 0 for each instruction acknowledged for its run, under the same names. The taker must acknowledge any other instruction in force for that run.
- Lists, maps and counts show a bundle under its holder. The table's own come first, then the others by the table where they began, each in order of number. Away from the table where it began, it's named like "bundle 31 from table 1".
- The record gains a line under each of the two tables, naming the bundles and the other table.
- A table that holds no run is closed, and nothing waits for it to acknowledge. It still counts among the hall's tables, but "Every table has acknowledged" leaves it out. Handing it a run reopens it, so one that has missed an instruction stays closed.

### Replacing an instruction
- A wrong instruction is replaced with a new one, which every open table has to acknowledge. The old one stays on the board, marked as replaced, and no longer sends any bundle back. The new one says for itself whether it applies to work already done.
- A "from now on" replacement lets work go if any bundle is listed for the old instruction, or if that applied to work done and a table has yet to acknowledge it. Once "from now on" is chosen, the dialog then says how many bundles and which tables, and has an unticked box: "Let these go without another look".
- Without that agreement it's refused, even if nothing was outstanding when the dialog opened. Nothing is saved, and what was typed stays. The agreement covers whatever is outstanding when the instruction is saved.
- The record then gains a line under each table affected. It names both instructions, each bundle that the table held and was let go, and any run for which it hadn't acknowledged.

### Acknowledging and ticking off
- A leader acknowledges in one step, with the last finished bundle, or 0, for each run that awaits the instruction. If any number is refused or missing, nothing is saved.
- A run that's already reported finished to its end has its number filled in.
- The bundle that's open when an instruction arrives isn't finished, so it isn't listed for that instruction. The leader is told to start it again.
- Instructions can be acknowledged in any order.
- A leader can correct a mistyped acknowledgement without a supervisor, even downwards or to 0, and can put back a bundle that was ticked off by mistake.
- If someone else gives a bundle on a leader's screen another instruction, by acknowledging, correcting or putting back, the leader's next tick of that bundle for it is stopped once, so that they notice. That's so even if it left the list in between. A double press counts as one.
- The stop lasts as long as the list stays open, whatever the leader saves meanwhile. What they add themselves on that screen stops nothing, but what they add on another does.

### Ticking off a stretch
- When two or more bundles are listed, a leader can press "Tick off several" and give a first and a last number. If the table holds bundles that began at more than one table, they also choose which, and its own comes first.
- The stretch is the table's listed bundles that began there, from the first number to the last, both included. It may cross runs. Numbers that aren't listed are passed over, even at the ends.
- It's refused, with the reason, if a number is missing or isn't a whole number from 1 to 999,999, if the last is below the first, or if it has no listed bundle.
- The screen says how many bundles that is, names the lowest, the highest and their instructions, and asks. On no, nothing is saved and the numbers stay as typed.
- On yes, each bundle is cleared of what the screen listed it for when the question was asked. Whatever has been listed since stays, and a bundle that has since been ticked off or handed on is passed over. The message says how many were ticked off, and whether either of those happened.
- If someone else has given any bundle on the leader's screen another instruction, their next stretch is stopped once, as a single tick is. One stop doesn't use up the other, but a stretch that goes through ends the stops on its own bundles.
- Each bundle gets its own line in the record, in order of number, and is shown and put back as if it had been ticked off alone.
- A stretch's request may take 2 MiB, which is enough for 1,000 bundles that have each missed 500 instructions. A larger one is refused whole, and has to be ticked off in shorter stretches.

### Questions
- A table may ask any number of questions, and can withdraw one until it's answered.
- A question may name any bundle that the table holds. It stays with the table that asked, and still needs an answer once that's closed. A closed table can still ask, but can't name a bundle.
- A half-typed question stays on the leader's phone until it's sent or they sign out, and is still about the same bundle. If it can't be put back in the form after a reload, as when that bundle's run has gone, its words are shown in a notice instead.
- One instruction can answer several questions, and a supervisor can answer a question by pointing to an instruction that's in force.
- Each question that a new instruction answers gets a line such as "Answered a question with instruction 2", in the supervisor's name. Those come straight after the instruction's own line, in order of table, and before any for work that's let go. One that was withdrawn meanwhile gets none.
- An instruction isn't sent while a question that's picked for it has another answer. The supervisor can untick that question and send it.
- If the instruction that answered a question is replaced, the question shows the replacement.

### The wall
- The wall needs a leader's or a supervisor's account, so anyone at that computer can act as them.
- At 1920 by 1080 it shows all of the latest instruction and up to 100 waiting tables, with no scrolling. Beyond 100, it shows the lowest 100 and says how many more there are.
- If more than 12 tables are waiting, each is shown by its number alone.
- The instructions' type shrinks until the wall fits. If the latest has too many lines to fit readably, they're run together.
