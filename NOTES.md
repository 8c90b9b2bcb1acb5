# Notes

## Open questions
The brief leaves these open. Each has the answer that the app gives today.

### To settle before a real count
Each of these lets the hall show "All clear" while a bundle that missed an instruction hasn't been looked at. The record shows what was done.

- **Should a replacement that's "from now on" empty the old instruction's lists?** It does, after a warning, and bundles that were counted under the old instruction stay as they are. It could instead have to apply to work done whenever the old one did.
- **May a table be removed while it has an instruction to acknowledge?** It may, once it has no leader, if it has never acknowledged or asked anything. The app can't tell whether it has counted. Refusing would mean that a table added by mistake needs a leader to acknowledge with 0.
- **Should a supervisor be able to lower a started table's first bundle?** They can't, so if it was typed too high, the bundles below it are never listed. To mend that, the leader corrects every acknowledgement to 0, the supervisor edits the table, and the leader puts the numbers back. Allowing it would list those bundles at once.
- **Should lowering an acknowledgement need a supervisor?** It doesn't, so a leader can empty their list by correcting to 0. Their table's screen says who did.
- **May a supervisor make themselves a table's leader?** They may, to cover for someone, and can then acknowledge and tick off there. It could instead take a second supervisor.

### Others
- **How are bundles numbered?** Each table is given one run of numbers, such as 1 to 40 or 201 to 240, and works through it in order. Two tables may use the same numbers, so a bundle is known by its table and its number. Bundles don't move between tables.
- **What about the bundle that's open when an instruction arrives?** It isn't finished, so it's never listed. The leader is told to start it again under the new instruction.
- **What if the supervisor gets an instruction wrong?** They replace it with a new one, which every table has to acknowledge. The old one stays on the board, marked as replaced, and no longer sends any bundle back. The new one says for itself whether it applies to work already done.
- **Who reads a question?** It may describe a mark that identifies a voter, so only the table that asked and the supervisors do. The hall reads the supervisor's instruction.
- **May a half-typed question stay on a leader's phone?** It does, so that a reload doesn't lose it, until it's sent or they sign out. It could be kept off the phone instead, and lost on a reload.
- **Should a table's questions be limited?** They aren't, and a supervisor can only get rid of one by answering it. So a leader could bury the others' questions under thousands of their own.
- **Who signs in for the wall display?** A leader or a supervisor, so anyone at that computer can act as them. There's no account that can only watch.
- **Is there more than one count?** No. A server holds one hall for one night, and the next count starts with a new data folder.

## Rules that always hold

### Who may see and do what
| Who | Sees | Does |
|-|-|-|
| A visitor, or someone who has no table yet | Nothing of the count | Joins, signs in and waits |
| A table's leader | Every instruction, and which tables have yet to acknowledge it. Their own table's bundles and questions | Asks, acknowledges and ticks off, for their own table |
| A supervisor | Every table, every question, the people and the record | Sets up tables, gives them leaders, issues instructions and answers questions |
| An admin | The same as a supervisor | The same, and gives out roles |

### From the brief
1. Only a table's own leaders can acknowledge or tick off for it. Being a supervisor isn't enough.
2. A bundle needs another look exactly when its table had finished it before acknowledging an instruction that applies to work already done, and it hasn't been ticked off for that instruction. An instruction that's been replaced doesn't count.
3. A bundle is listed once, with all the instructions that it missed.
4. Ticking a bundle off clears only the instructions that were shown with it. If it has missed another meanwhile, it stays on the list for that one.
5. Only a supervisor issues an instruction.

### Added here
6. Nobody ticks a bundle off in advance, for an instruction that it isn't listed with.
7. An instruction is never reworded or removed, and nor does it change whether it applies to work already done. It takes a new, later instruction to end it.
8. Only a supervisor sets up a table or says who leads it.
9. No change to a table's set-up takes a bundle off the list.
10. The hall isn't shown as clear while a table has an instruction to acknowledge, a bundle to look at or a question waiting.
11. Only the table that asked a question, and the supervisors, can read it.
12. Every instruction, question, acknowledgement and tick goes in the record, as does every change to one, to a table or to who leads it. A line names the table that it's about, and the person who did it, with their email address. The record is never edited, and never has a question's words.
13. An acknowledgement is never removed. Its number is 0 or one of the table's bundles, and can't go down from one acknowledgement to the next. A corrected number says who last corrected it.
14. A question is answered by an instruction that's in force, and is then never changed or removed.
15. A table can only be removed while it has no leader, acknowledgement or question.

## Other rules that you'd notice
- A person leads at most one table. A table may have several leaders, as for shifts.
- A table has at most 1,000 bundles.
- A table that has finished no bundle acknowledges with 0.
- A table that's added late has to acknowledge every instruction that's in force.
- Instructions can be acknowledged in any order.
- A leader can correct a mistyped acknowledgement, and put back a bundle that was ticked off by mistake.
- If a bundle gains an instruction from someone else's acknowledgement while it's on a leader's screen, their next tick on it is stopped once, so that they notice. That's so even if it left the list in between.
- Once a table has reported a finished bundle, its first number is fixed, and its last can't go below what it reported.
- One instruction can answer several questions, and a supervisor can answer a question by pointing to an instruction that's in force. A table can withdraw a question until it's answered.
- An instruction isn't sent while a question that's picked for it has another answer. The supervisor can untick that question and send it.
- If the instruction that answered a question is replaced, the question shows the replacement.
- Someone whose account is disabled loses their table, and can't be given one until it's enabled.
- "All clear" says that nothing is outstanding, and not that counting is over. The app only learns how far a table has got when it acknowledges.
