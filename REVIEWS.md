# Reviews

## 2027-01-08, of 8b569b9

Two bugs, both on the page. I found none in the server.

**Tried**
- In scenes: odd numbers in a stretch, screens that are hidden, offline, slow or reloaded, and leaders moved or runs handed on while a form is open. Also corrections and replacements after a stretch, and the wall after 14 hours.
- On the built server: strangers and other tables' leaders, repeats, 20 overlapping stretches at once, and kills around a stretch's save. Also a stretch of 1,000 bundles with 500 instructions, a hall with 1.2 million ticks, odd names in the download, and data from before runs could be handed on.
- In Chromium, 390 wide: the ticket's case 7, double presses, and the longest unbroken instruction and question.

### Bugs
Both were seen in scenes, and in Chromium against the built server.

**1. A tick or a stretch isn't always stopped after someone else adds an instruction.**
- Input: Ann and Di lead table 1, which lists bundles 1 to 8 for instruction 1. Ann has her list open. Instruction 2 is issued, for work done, and Di acknowledges it with 9. Eleven minutes later, Ann ticks off bundle 9 by its button. She then ticks off the stretch 1 to 8, and says yes.
- Right answer: the stretch is stopped once, and saves nothing. NOTES.md says so if someone else has given any bundle on the screen another instruction, since Ann may have gone through those bundles for instruction 1 alone.
- It did: ticked off all eight for both instructions, and left the list empty. Nothing was stopped at any point, though the question did name both instructions.
- In scenes, a single tick on bundle 3 in place of the stretch also goes through, and that asks no question. Both are stopped if the wait is nine minutes. The stretch is also stopped after eleven if Ann hasn't pressed another bundle's button first.
- A second way, with no wait, seen in scenes: Ann's stretch of 2 to 4 takes three seconds to reach the server, and Di acknowledges meanwhile. Those three rightly stay listed for the new instruction. But Ann's next stretch, 5 to 8, isn't stopped, and clears it. The same happens if her slow request was a single tick.

**2. A question can be saved about the wrong bundle.**
- Input: table 3 holds its own bundles 1 to 20, and 1 to 40 from table 1. Its leader types a question, gives bundle 3, and chooses "It began at: Table 1". The supervisor hands table 1's run on to table 2. The leader then presses Ask.
- Right answer: a refusal, since the table no longer holds the bundle that was named. A bundle is known by where it began as well as its number (NOTES.md), and the stretch's form does refuse in the same situation.
- It did: saved a question about table 3's own bundle 3, with no warning. The supervisor sees "Table 3 · Bundle 3", and the record says "Asked a question about bundle 3", which can't be edited.
- The reverse was seen in a scene. If the choice is left at table 3, and table 3's own run is handed on, the question is saved about "bundle 3 from table 1".

### For the owner to decide
- **Should the stop in bug 1 last through a reload?** If Ann reloads after Di acknowledges, or opens Instructions and comes back, nothing stops her next tick or stretch. She sees the new instruction on each bundle, but isn't told that it's new.
- **Is case 7 quick enough on a phone?** In Chromium on a desktop, its list of 1,000 bundles with 30 instructions takes 12 s to open, and each press takes 2 to 3 s. With the processor slowed four times, to stand for a phone, that's 61 s and about 15 s. A list of 100 bundles with 5 instructions opens in 0.4 s on the desktop.
- **Should an open stretch form keep to the table that it began with?** Table 3 holds only table 1's bundles, and Cy types 1 and 3. Its own run is handed back, so a choice appears, set to table 3. Continue then asks about "3 bundles, from 1 to 3", and yes ticks off table 3's own.
- **Should lowering a first bundle ask again if its count changes?** README.md names this gap. The question said "This lists 0 more bundles", the leader acknowledged before the answer, and yes listed 50 more. That can't be undone.
- **Should the agreement to let work go lapse if there's more of it?** NOTES.md says that it covers whatever is outstanding. The box was ticked for 2 bundles, and stayed ticked when the count beside it became 10.
- **Should the record name bundles that are let go in two steps?** Replace an instruction with one that applies to work done, and replace that with a "from now on" one before anyone acknowledges. The supervisor has to agree, but the lines say only "any finished bundles", though the app had listed them by number.
- **Should a supervisor be told when a correction empties a list?** NOTES.md lets a leader correct to 0. Doing that took 20 unchecked bundles off a list and made the hall "All clear". It's in the record, and the table's screen says who corrected it.
