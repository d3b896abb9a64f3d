# Reviews

## 2027-01-08, of 552915d
I read the server and the page, and tried these:
- **In scenes:** refusals with a double press, a lost reply, a phone that's offline or asleep, and a restart; a name check with no network; a form that's open during someone else's change; far-off dates; invitations to addresses that are in use; changes of time zone; and long, right-to-left and HTML-like names on a phone.
- **Bars:** about 50 spellings, in several scripts.
- **On the built server:** a stranger and a guardian calling the gate and the office (all refused), 16 handovers of one child at once (one saved), and `kill -9` (nothing lost). With 600 children the gate's list took 4 ms. With one household at 30 adults and 4,400 passes it took 27 ms, and that household's helpers took 0.6 s.

The cases below use the school in src/elm_row.tests. It starts on Monday 2027-03-01, in UTC. Mia is with Ana this week and Ben next, Leo lives only with Ana, and Tess is a teacher.

### Bugs, worst first
**1. A barred adult gets the child if their initials are written without dots.**
- *Input:* The office bars "Rick James Vane" from Leo. Ana adds the helper "RJ Vane", and gives him a pass for today. Tess opens Leo's card.
- *Right answer:* He's barred, as "R.J. Vane" is. NOTES.md says that a bar ignores punctuation and catches initials, and by its rule those two are the same name.
- *What happened:* The pass was accepted, the card offered "Hand over to RJ Vane", and the handover was saved. On that same card, checking "R.J. Vane" gave "The office has barred them." The office's list said that the bar matched nobody. A bar on "RJ Vane" likewise misses "Rick James Vane", and one on "Mary Jane Smith" misses "MJ Smith".

**2. After a wrong time zone is put right, yesterday's handovers, absences and refusals count as today's.**
- *Input:* The school is in Honolulu, but its zone is UTC. At 3:05 PM there on March 1, Tess turns Otto away for Leo, hands Leo to Ana, and marks Mia absent. The office chooses Pacific/Honolulu, and is told "Try again later". It does so at 8:05 AM on March 2, and that's accepted. Look at 3:05 PM on March 2.
- *Right answer:* Both children are waiting, and Ana sees no refusal, since nothing has been recorded that day (rule 11). Or else the change is refused while it would have this effect.
- *What happened:* With Leo still at school, Ana saw "Left school at 1:05 AM with Ana Diaz" and Otto's refusal, under March 2. Mia was "Marked absent today". The gate said "Nobody is waiting", and refused Leo's handover with "Leo has already been handed over today". Nobody can undo that, and nothing warned the office.
- If only the refusal has been recorded, the zone can be changed at once. The refusal then vanishes from Ana's screen that afternoon, and is shown the next day.

**3. The teacher gets the wrong reason for a sitter whom both households list.**
- *Input:* Ana and Ben each list "Sam Lee", with no pass. On March 8, which is Ben's day, Tess turns Sam away for Mia.
- *Right answer:* "They have no pass for today", as Tess is told on Ana's days. Sam is a helper of today's household, and a pass from Ben is all that's missing.
- *What happened:* The gate's answer, which the office's log keeps, was "Today belongs to the other household." Ben's screen said "They have no pass for today."

**4. A name with no letters is taken for any other such name.**
- *Input:* Ana lists a helper as "👵", with a pass for Leo today. A stranger won't give a name, so Tess enters "?" and turns them away.
- *Right answer:* They aren't on the list, so the refusal is saved and Ana hears of it.
- *What happened:* It was refused with "? may collect today."

### For the owner to decide
I saw each of these. They may be deliberate, but could hurt someone.
- **A parent on the staff may not hear of a refusal.** When Ana is also a teacher, her first screen is the gate, which shows no sign that Otto was turned away for Leo. She has to open Family.
- **The other household's people can be named through a brother or sister.** Ben Stone lists "Grandma June", and has just removed "Kit Roe". When Tess turned away "June Stone", "Kit Roe" and "Benjamin Stone" for Leo, Ana was given all three names. Rule 7 forbids that, and NOTES.md's first question would settle it.
- **For a shared child, a barred adult who isn't listed is just "Someone",** with no reason, so the most worrying refusal looks like the mildest. So is Ana's own helper "Otto Berg", if Tess types "Otto".
- **Bars miss other everyday forms of a name.** One on "Rick Vane" misses "R. J. Vane" and "R. Vane Jr", and one on "Rick James Vane" misses "Rick Vane Jr". As README.md says, "Uncle Sean" and a Cyrillic "а" get past one on "Sean O'Neill".
- **A parent in the office can change whose day it is, by changing the time zone.** Ben works there, and March 2 is his day. At 2 PM on March 1, before any child had gone home, he chose Pacific/Auckland, and Tess could then hand Mia to him and not to Ana. It changes the whole school's date, but rule 10 says that he has no such power.
- **A child who is removed and added again can be released twice in a day,** under the same name and household. Their bars go with the old record.
- **A teacher who is a helper with a pass can hand the child to themselves,** as README.md says.

## 2027-01-08, of de394e1
The code is as it was in the review above, so its findings still stand. I looked where it didn't:
- **People who change:** a guardian with a new address or name, a helper who becomes a guardian, a parent in the office, and screens that are open while their user is removed, demoted or disabled.
- **A handover that's interrupted:** by a bar, a removed helper, a colleague's handover, Back, a slow network or none. Each was saved once, or the teacher was told that it wasn't.
- **Stored data:** upgrades from 22ec0f5 and 47d0234 after `kill -9` kept everything that I had entered. The server wouldn't start on a journal that was cut short, altered or missing, or on one that another server had open.
- **In Chromium, with 600 children and 800 households:** each staff screen that I timed opened in under half a second. I also typed dates by keyboard, and pressed Back after signing out.
- **Load and clocks:** all 800 invitations were mailed. With 300 callers polling as guardians, a handover and a fresh list took 0.1 s, and at worst 0.3 s. A refusal left an open screen on time on a night when the clocks skip midnight.

The cases use the same school as above.

### Bugs, worst first
**1. A parent in the office sees a guardian of the other household, once that guardian's address has been changed.**
- *Input:* Ana has the Office role. Sue Hart is a guardian of Stone home, and signs in as sue@example.com. She gets a new address. Inviting her at it is refused ("Sue Hart already has an account"), so a colleague removes her and adds her again with sue.hart@example.com. Ana opens School, and then Accounts.
- *Right answer:* Ana sees nothing of Sue, as before. Sue is still a guardian of Mia's other household, and "one household never sees the other's contacts" (SPEC.md, and rules 7 and 10). README.md's limits don't cover this.
- *What happened:* Ana's list gained "Sue Hart, sue@example.com, Guardian, Active". The colleague can't take that row away: disabling the account leaves it listed, and withdrawing it is refused. When the same was done for Ben, Ana could also change his old account's role.
- Putting a guardian's name right also means removing them and adding them again. Between those two steps, Ana could disable Ben's account, and it stayed disabled once he was back.

**2. A grandmother who is listed as a helper can't be made a guardian once the parent is gone or barred.**
- *Input:* Ana lists "Rosa Diaz" as a helper. The office removes Ana, or bars her from both children. Rosa now has custody, so the office adds "Rosa Diaz" as a guardian of Diaz home.
- *Right answer:* The office can record her, since it decides who is a guardian (rule 8). If the helper's entry has to go first, someone can remove it.
- *What happened:* It was refused with "Rosa Diaz is already on the list." The office can't remove a helper, and a barred Ana is told to contact the office. With Ana removed, Leo's card said "Nobody. Keep Leo at school, and call the office." The office can get round it with another spelling, such as "Rosa M Diaz", but checking "Rosa Diaz" at the gate then says "They have no pass for today."

### For the owner to decide
I saw each of these. They may be deliberate, but could hurt someone.
- **A parent in the office has power over their ex-partner's other child.** Zoe lives in Stone home and Vega home, so rule 10 puts her in Ana's family, and Ana can't open her record. But Ana could remove Vega home's only guardian and add herself there, and Tess then handed Zoe to her.
- **The office can give a pass in a guardian's name, with no second account.** Luis Diaz is a guardian with no account. Olga, in the office, invited him at her own address, and at once could act as him. She added a helper and gave them a pass, and Leo was handed over. NOTES.md says that the office can't give a pass.
- **Someone who has an allowed adult's name can't be recorded as turned away.** Ana gives a pass to a helper called "Ben Stone", such as Mia's grandfather. Ben then drops off the card's "May not collect" list on Ana's day, checking his name says "Ben Stone is on today's list", and the refusal is rejected. The teacher can only add a note, so the parents don't hear of it.
- **A title is enough for a teacher not to be recognized as a parent.** With a work account named "Mr Ben Stone", Ben opened Mia's card and read Ana's phone number. README.md accepts this for "a different name", but a bar overlooks the same title. The first office account is always named "School office", so no bar or guardian's name finds whoever uses it.
- **Names that differ only in their accents can't be told apart, even by clearing.** A bar on an uncle, "Lê Văn Hùng", stopped the father, "Lê Văn Hưng". Clearing him was refused with "That's the bar's own name."
- **The pass form forgets its date.** Ana chose "One afternoon" and March 4, looked at "Every week", and went back. The field had returned to today, so "Give the pass" let Rosa collect on March 1, and not on the 4th.
- **The log's "Recorded by" can change afterward.** Tess handed Leo over, and was later made a guardian-only account. When her address was given to the guardian Sue Hart, the log said that Sue Hart had recorded that handover.
