# Reviews

## 2027-01-08, of 552915d
I read the server and the page, and tried these:
- **In scenes:** refusals with a double press, a lost reply, a phone that's offline or asleep, and a restart; a name check with no network; a form that's open during someone else's change; far-off dates; invitations to addresses that are in use; changes of time zone; and long, right-to-left and HTML-like names on a phone.
- **Bars:** about 50 spellings, in several scripts.
- **On the built server:** a stranger and a guardian calling the gate and the office (all refused), 16 handovers of one child at once (one saved), and `kill -9` (nothing lost). With 600 children the gate's list took 4 ms. With one household at 30 adults and 4,400 passes it took 27 ms, and that household's helpers took 0.6 s.

The cases below use the school in src/elm_row.tests. It starts on Monday 2027-03-01, in UTC. Mia is with Ana this week and Ben next, Leo lives only with Ana, and Tess is a teacher.

### Bugs, worst first
**1. A barred adult gets the child if their initials are written without dots.**
- *Input:* The office bars "Rick James Vane" from Leo. Ana adds the helper "RJ Vane", and gives him a pass for today. Tess opens Leo's card.
- *Right answer:* He's barred, as "R.J. Vane" is. NOTES.md says that a bar ignores punctuation and catches initials, and by its rule those two are the same name.
- *What happened:* The pass was accepted, the card offered "Hand over to RJ Vane", and the handover was saved. On that same card, checking "R.J. Vane" gave "The office has barred them." The office's list said that the bar matched nobody. A bar on "RJ Vane" likewise misses "Rick James Vane", and one on "Mary Jane Smith" misses "MJ Smith".

**2. After a wrong time zone is put right, yesterday's handovers, absences and refusals count as today's.**
- *Input:* The school is in Honolulu, but its zone is UTC. At 3:05 PM there on March 1, Tess turns Otto away for Leo, hands Leo to Ana, and marks Mia absent. The office chooses Pacific/Honolulu, and is told "Try again later". It does so at 8:05 AM on March 2, and that's accepted. Look at 3:05 PM on March 2.
- *Right answer:* Both children are waiting, and Ana sees no refusal, since nothing has been recorded that day (rule 11). Or else the change is refused while it would have this effect.
- *What happened:* With Leo still at school, Ana saw "Left school at 1:05 AM with Ana Diaz" and Otto's refusal, under March 2. Mia was "Marked absent today". The gate said "Nobody is waiting", and refused Leo's handover with "Leo has already been handed over today". Nobody can undo that, and nothing warned the office.
- If only the refusal has been recorded, the zone can be changed at once. The refusal then vanishes from Ana's screen that afternoon, and is shown the next day.

**3. The teacher gets the wrong reason for a sitter whom both households list.**
- *Input:* Ana and Ben each list "Sam Lee", with no pass. On March 8, which is Ben's day, Tess turns Sam away for Mia.
- *Right answer:* "They have no pass for today", as Tess is told on Ana's days. Sam is a helper of today's household, and a pass from Ben is all that's missing.
- *What happened:* The gate's answer, which the office's log keeps, was "Today belongs to the other household." Ben's screen said "They have no pass for today."

**4. A name with no letters is taken for any other such name.**
- *Input:* Ana lists a helper as "👵", with a pass for Leo today. A stranger won't give a name, so Tess enters "?" and turns them away.
- *Right answer:* They aren't on the list, so the refusal is saved and Ana hears of it.
- *What happened:* It was refused with "? may collect today."

### For the owner to decide
I saw each of these. They may be deliberate, but could hurt someone.
- **A parent on the staff may not hear of a refusal.** When Ana is also a teacher, her first screen is the gate, which shows no sign that Otto was turned away for Leo. She has to open Family.
- **The other household's people can be named through a brother or sister.** Ben Stone lists "Grandma June", and has just removed "Kit Roe". When Tess turned away "June Stone", "Kit Roe" and "Benjamin Stone" for Leo, Ana was given all three names. Rule 7 forbids that, and NOTES.md's first question would settle it.
- **For a shared child, a barred adult who isn't listed is just "Someone",** with no reason, so the most worrying refusal looks like the mildest. So is Ana's own helper "Otto Berg", if Tess types "Otto".
- **Bars miss other everyday forms of a name.** One on "Rick Vane" misses "R. J. Vane" and "R. Vane Jr", and one on "Rick James Vane" misses "Rick Vane Jr". As README.md says, "Uncle Sean" and a Cyrillic "а" get past one on "Sean O'Neill".
- **A parent in the office can change whose day it is, by changing the time zone.** Ben works there, and March 2 is his day. At 2 PM on March 1, before any child had gone home, he chose Pacific/Auckland, and Tess could then hand Mia to him and not to Ana. It changes the whole school's date, but rule 10 says that he has no such power.
- **A child who is removed and added again can be released twice in a day,** under the same name and household. Their bars go with the old record.
- **A teacher who is a helper with a pass can hand the child to themselves,** as README.md says.
