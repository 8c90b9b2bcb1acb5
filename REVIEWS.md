# Reviews

The four bugs below are fixed. Of the questions, an open stretch form now keeps to its table, and the record shows each answer. The owner left the rest as they are, and README.md gives them as limits.

## 2027-01-08, of 8b569b9

Two bugs, both on the page. I found none in the server.

**Tried**
- In scenes: odd numbers in a stretch, screens that are hidden, offline, slow or reloaded, and leaders moved or runs handed on while a form is open. Also corrections and replacements after a stretch, and the wall after 14 hours.
- On the built server: strangers and other tables' leaders, repeats, 20 overlapping stretches at once, and kills around a stretch's save. Also a stretch of 1,000 bundles with 500 instructions, a hall with 1.2 million ticks, odd names in the download, and data from before runs could be handed on.
- In Chromium, 390 wide: the ticket's case 7, double presses, and the longest unbroken instruction and question.

### Bugs
Both were seen in scenes, and in Chromium against the built server.

**1. A tick or a stretch isn't always stopped after someone else adds an instruction.**
- Input: Ann and Di lead table 1, which lists bundles 1 to 8 for instruction 1. Ann has her list open. Instruction 2 is issued, for work done, and Di acknowledges it with 9. Eleven minutes later, Ann ticks off bundle 9 by its button. She then ticks off the stretch 1 to 8, and says yes.
- Right answer: the stretch is stopped once, and saves nothing. NOTES.md says so if someone else has given any bundle on the screen another instruction, since Ann may have gone through those bundles for instruction 1 alone.
- It did: ticked off all eight for both instructions, and left the list empty. Nothing was stopped at any point, though the question did name both instructions.
- In scenes, a single tick on bundle 3 in place of the stretch also goes through, and that asks no question. Both are stopped if the wait is nine minutes. The stretch is also stopped after eleven if Ann hasn't pressed another bundle's button first.
- A second way, with no wait, seen in scenes: Ann's stretch of 2 to 4 takes three seconds to reach the server, and Di acknowledges meanwhile. Those three rightly stay listed for the new instruction. But Ann's next stretch, 5 to 8, isn't stopped, and clears it. The same happens if her slow request was a single tick.

**2. A question can be saved about the wrong bundle.**
- Input: table 3 holds its own bundles 1 to 20, and 1 to 40 from table 1. Its leader types a question, gives bundle 3, and chooses "It began at: Table 1". The supervisor hands table 1's run on to table 2. The leader then presses Ask.
- Right answer: a refusal, since the table no longer holds the bundle that was named. A bundle is known by where it began as well as its number (NOTES.md), and the stretch's form does refuse in the same situation.
- It did: saved a question about table 3's own bundle 3, with no warning. The supervisor sees "Table 3 · Bundle 3", and the record says "Asked a question about bundle 3", which can't be edited.
- The reverse was seen in a scene. If the choice is left at table 3, and table 3's own run is handed on, the question is saved about "bundle 3 from table 1".

### For the owner to decide
- **Should the stop in bug 1 last through a reload?** If Ann reloads after Di acknowledges, or opens Instructions and comes back, nothing stops her next tick or stretch. She sees the new instruction on each bundle, but isn't told that it's new.
- **Is case 7 quick enough on a phone?** In Chromium on a desktop, its list of 1,000 bundles with 30 instructions takes 12 s to open, and each press takes 2 to 3 s. With the processor slowed four times, to stand for a phone, that's 61 s and about 15 s. A list of 100 bundles with 5 instructions opens in 0.4 s on the desktop.
- **Should an open stretch form keep to the table that it began with?** Table 3 holds only table 1's bundles, and Cy types 1 and 3. Its own run is handed back, so a choice appears, set to table 3. Continue then asks about "3 bundles, from 1 to 3", and yes ticks off table 3's own.
- **Should lowering a first bundle ask again if its count changes?** README.md names this gap. The question said "This lists 0 more bundles", the leader acknowledged before the answer, and yes listed 50 more. That can't be undone.
- **Should the agreement to let work go lapse if there's more of it?** NOTES.md says that it covers whatever is outstanding. The box was ticked for 2 bundles, and stayed ticked when the count beside it became 10.
- **Should the record name bundles that are let go in two steps?** Replace an instruction with one that applies to work done, and replace that with a "from now on" one before anyone acknowledges. The supervisor has to agree, but the lines say only "any finished bundles", though the app had listed them by number.
- **Should a supervisor be told when a correction empties a list?** NOTES.md lets a leader correct to 0. Doing that took 20 unchecked bundles off a list and made the hall "All clear". It's in the record, and the table's screen says who corrected it.

## 2027-01-08, a second review, of f25de7f

Two more bugs, both small and both on a supervisor's screens. I found none in the server. The code hasn't changed since the review above, so its bugs and questions stand, and I looked elsewhere.

**Tried**
- In scenes: invitations that are repeated, expired or made over a higher role, and a supervisor demoted or disabled with a screen open. Also a half-typed question through a reload, a closed tab and a move, odd numbers and filled-in ones in an acknowledgement, and odd addresses for the record. Also someone else's change while a correction, a replacement, a hand-over or a table's set-up is being typed, and the wall through an outage.
- On the built server: two admins demoting each other at once, and giving someone a table while they're disabled or it's removed. Also ADMIN_EMAIL set to a member's address, two servers on one folder, and a data file that's cut short, damaged or empty.
- In Chromium: the supervisor's screens with 130 tables, 260 people and 13,000 listed bundles, the Set-up and People lists on a phone, and the wall with the longest instruction in Chinese, emoji and odd line breaks.

### Bugs
Both were seen in scenes, and in Chromium against the built server.

**1. A new table can be saved under the wrong number.**
- Input: the hall has tables 1 and 2, and two supervisors are setting up the rest. Sue's Set-up form offers table number 3. She leaves that, and types "Ward 3", 301 and 340. Sam adds table 11 meanwhile, and Sue then presses Add table.
- Right answer: table 3, which is the number that she filled in the form for, or else a warning. The number is how the hall and the record know a table, and it can't be edited.
- It did: changed her number to 12 while she was typing, with no notice, and saved "Ward 3" as table 12. Mending that means removing the table, which is refused once it has acknowledged or asked anything.
- In scenes, if Sam adds table 3 instead, hers is saved as table 4, and she isn't told "There's already a table 3". A number that she typed herself stays.

**2. The search of listed bundles finds nothing for words that are in its rows.**
- Input: table 1's run has gone to table 3, and its bundle 3 is listed for instruction 1, "Count ticks". A supervisor opens "See every listed bundle", where that row reads "Table 3", "3 from table 1" and "Count ticks". They search for "3 from table 1".
- Right answer: that row. It's the name that the app gives the bundle (NOTES.md), and the only thing that tells it from a bundle 3 that began at table 3.
- It did: showed "No results", as it would if the bundle needed no look. So do "from table 1" and an instruction's words, such as "ticks". A bare number or the holder's name is found.

### For the owner to decide
- **Should the record say that a new instruction answered a question?** README.md says that the instruction's line stands for the questions that it answers, but the line doesn't mention any. After Answer and Send to the hall, the table's record ends at "Asked a question about bundle 3", as if nobody had answered. "Already covered" does add a line, and NOTES.md's rule 12 reads as if both would. Lines about answering or withdrawing don't say which question, either.
- **Should cutting short a table that's behind ask first?** Table 2 has 101 to 110, and has yet to acknowledge instruction 1. Raising its first bundle to 105 saves with no question, though removing the table would warn. Its leader then gives 108, and 101 to 104 are never listed. The edit is in the record.
- **Should a correction be able to reach bundles that were handed on?** Ann gave 5 when she meant 15, and her bundles from 11 then went to table 2. Her 15 is refused with "Enter one of those", so she gives 10. Bundles 11 to 15 are only listed if table 2's leader corrects that run too, and nothing tells either of them so.
- **Should the wall come back by itself?** If it's on a leader's account and they're taken off their table, it shows a refusal. It still did five minutes after they'd been given another table and a new instruction had gone out. It does come back after the server restarts.
