# Notes

There are no open questions.

## Rules that always hold

### Who may see and do what
| Who | Sees | Does |
|-|-|-|
| A visitor, or someone who has no table yet | Nothing of the count | Joins, signs in and waits |
| A table's leader | Every instruction, and which tables have yet to acknowledge it. Their own table's bundles and questions | Asks, acknowledges and ticks off, for their own table |
| A supervisor | Every table, every question, the people and the record | Sets up tables, gives them leaders, issues instructions and answers questions |
| An admin | The same as a supervisor | The same, and gives out roles |

### From the brief
1. Only a table's own leaders can acknowledge or tick off for it. Being a supervisor isn't enough.
2. A bundle needs another look exactly when its table had finished it before acknowledging an instruction that applies to work already done, and it hasn't been ticked off for that instruction. An instruction that's been replaced doesn't count.
3. A bundle is listed once, with exactly the instructions that it missed and hasn't been ticked off for.
4. Ticking a bundle off clears only the instructions that were shown with it. If it has missed another meanwhile, it stays on the list for that one.
5. Only a supervisor issues an instruction.

### Added here
6. Nobody ticks a bundle off in advance, for an instruction that it isn't listed with.
7. An instruction is never reworded or removed, and nor does it change whether it applies to work already done. It takes a new, later instruction to end it.
8. Only a supervisor sets up a table or says who leads it.
9. No change to a table's set-up takes a bundle off a list, or undoes a tick.
10. The hall isn't shown as clear while a table has an instruction to acknowledge, a bundle to look at or a question waiting.
11. Only the table that asked a question, and the supervisors, can read it, since it may describe a mark that identifies a voter.
12. Every instruction, question, acknowledgement and tick goes in the record, as does every change to one, to a table or to who leads it. A line names the table that it's about, and the person who did it, with their email address. The record is never edited, and never has a question's words.
13. An acknowledgement is never removed. Its number is 0 or one of the table's bundles, and can't go down from one acknowledgement to the next. A corrected number says who last corrected it.
14. A question is answered by an instruction that's in force, and is then never changed or removed.
15. A table can only be removed while it has no leader, acknowledgement or question.
16. A "from now on" replacement never takes a bundle off a list unless the supervisor agreed to that, and the record then names the bundle.

## Other rules that you'd notice

### The hall
- A server holds one hall for one night. The next count starts with a new data folder.
- "All clear" says that nothing is outstanding, and not that counting is over. The app only learns how far a table has got when it acknowledges.
- A person leads at most one table. A table may have several leaders, as for shifts.
- A supervisor may make themselves a table's leader, and can then acknowledge and tick off there.
- Someone whose account is disabled loses their table, and can't be given one until it's enabled.

### Tables
- Each table has one run of up to 1,000 bundles, such as 201 to 240, and works through it in order. Two tables may use the same numbers, so a bundle is known by its table and its number. Bundles don't move between tables.
- A table has started while any of its acknowledgements has a number other than 0. Its first bundle then can't be raised, and its last can't go below what it reported.
- A supervisor can lower a started table's first bundle. The added bundles count as finished before each of its acknowledgements whose number isn't 0, and are listed at once for what they missed.
- Before saving that, the screen says that the first bundle can't be raised again, says how many more bundles will be listed, and asks. It asks even if there are none.
- A table that's added late has to acknowledge every instruction that's in force.
- A table can be removed while it has instructions to acknowledge. The question before removing it and the record's line both name them. If they change while the table's dialog is open, the removal is stopped once.

### Replacing an instruction
- A wrong instruction is replaced with a new one, which every table has to acknowledge. The old one stays on the board, marked as replaced, and no longer sends any bundle back. The new one says for itself whether it applies to work already done.
- A "from now on" replacement lets work go if any bundle is listed for the old instruction, or if that applied to work done and a table has yet to acknowledge it. Once "from now on" is chosen, the dialog then says how many bundles and which tables, and has an unticked box: "Let these go without another look".
- Without that agreement it's refused, even if nothing was outstanding when the dialog opened. Nothing is saved, and what was typed stays. The agreement covers whatever is outstanding when the instruction is saved.
- The record then gains a line under each table affected. It names both instructions, and either each bundle that was let go or that the table hadn't acknowledged.

### Acknowledging and ticking off
- A table that has finished no bundle acknowledges with 0.
- The bundle that's open when an instruction arrives isn't finished, so it isn't listed for that instruction. The leader is told to start it again.
- Instructions can be acknowledged in any order.
- A leader can correct a mistyped acknowledgement without a supervisor, even downwards or to 0, and can put back a bundle that was ticked off by mistake.
- If a bundle gains an instruction from someone else's acknowledgement while it's on a leader's screen, their next tick on it is stopped once, so that they notice. That's so even if it left the list in between.

### Questions
- A table may ask any number of questions, and can withdraw one until it's answered.
- A half-typed question stays on the leader's phone until it's sent or they sign out.
- One instruction can answer several questions, and a supervisor can answer a question by pointing to an instruction that's in force.
- An instruction isn't sent while a question that's picked for it has another answer. The supervisor can untick that question and send it.
- If the instruction that answered a question is replaced, the question shows the replacement.

### The wall
- The wall needs a leader's or a supervisor's account, so anyone at that computer can act as them.
- At 1920 by 1080 it shows all of the latest instruction and up to 100 waiting tables, with no scrolling. Beyond 100, it shows the lowest 100 and says how many more there are.
- If more than 12 tables are waiting, each is shown by its number alone.
- The instructions' type shrinks until the wall fits. If the latest has too many lines to fit readably, they're run together.
