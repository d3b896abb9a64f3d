# Notes

## Open questions
- **Should a member of staff who is removed as a guardian stay shut out of that family?** A removed guardian's account loses a guardian's access. For now, if it has a job at the school, it can then do that job for the family, as before. So a parent in the office who is removed to correct their name can see the other household until they're added again. Keeping them out would be permanent for a teacher whose address was put on the wrong guardian.

README.md lists the limits that the owner has accepted.

## Rules that always hold
### Who may see and do what
- **The office** keeps the children, the households and their guardians, whose days are whose, the bars and the accounts. It reads the log, and can work at the gate. It can't give a pass.
- **A teacher** sees who may take each child today, and who is barred. They record handovers, absences, refusals and notes, and change nothing else.
- **A guardian** sees their own household and its children. They add helpers, such as grandparents and sitters, and give them passes.
- **Anyone else** sees only the sign-in form. Nobody joins without an invitation from the office.

### At the gate
1. Each of a child's days belongs to exactly one household. Saving or cancelling a schedule changes no day before its start, none from the next schedule's start on, and no moved day.
2. A child only goes home with a guardian of that day's household, or with one of its helpers who has a pass for that child and that day.
3. A bar beats every permission, for each name that it matches and the office hasn't cleared, also when initials have no dots.
4. A pass counts only while the guardian who gave it is in the household, and isn't barred from that child.
5. A child is released at most once a day, even if two teachers press together. A handover is saved with the reason that allowed it, and is never changed or removed, even if it was a mistake.
6. Only staff record a handover, only for today, and never for a child who is marked absent. No handover, absence, refusal or note is recorded before the school has a time zone, and no change of zone makes an earlier day's record count as today's.

### Between households
7. One household never sees the other's name, people, phone numbers or passes, or who collected on its days. That includes schedules, previews, warnings and refusals.
8. Only the office changes children, their days and schedules, their bars, and who is a guardian. Only the office clears a name from a bar, and nobody clears their own.
9. A pass is only ever given by a guardian of that household, in their own name.
10. Staff have no powers over their own family, beyond any guardian's, so a colleague has to act. Their family is their household, any that shares a child with it, and those households' children and accounts. A removed guardian's account stays among those, until a colleague gives it to a guardian again. The family of any guardian who has the same name as their account counts too, and so do the households of a child whom they're barred from.

### What guardians hear from the gate
11. A guardian is only shown refusals that were recorded today for one of their own children.
12. A teacher's note for the office is never shown to a guardian.
13. A refusal only gives a guardian a name, or a reason, if that name was on their own household's list at the time.

## Other rules that a user would notice
- "Today" is the date in the school's time zone, which the office sets. Until it has, the gate says so in place of its list, and calendars go by UTC.
- The zone can't be changed while any handover, absence, refusal or note is dated today or later, by the old zone or the new one. The office is told to try on a day before anything is recorded, or after a day with no pickups. An absence that was taken back doesn't count, and a school with no zone counts as being in UTC. The school's name can always be changed, though not in the same save as a zone that's refused.
- Weeks run from Monday to Sunday, and keep their rhythm over New Year. The office says whose weeks are whose only for a new child or new households. That applies at once, including to the current week, and holds until a schedule starts.
- A child with two households can have *schedules*. Each has a start date and a cycle of one to four weeks, which gives each of Monday to Friday to a household. Saturday and Sunday go with the cycle's Friday, so one that starts on a weekend gives that weekend to its own week-one Friday. Week one is the week of the start date, and the cycle repeats until the next schedule starts. The form offers alternate weeks, 2-2-3 and 2-2-5-5, with either household first.
- A child can have ten schedules to come, and one that starts today isn't among them. Saving one on another's start date replaces it, after confirming. One can be cancelled up to and on its start date, and the one before then carries on in its own rhythm.
- Before saving or cancelling, the office sees six weeks, beginning with that of the start date, and each one-day pass that counts now and then wouldn't, however far ahead. If the child's households, their order, the schedules or the moved days are no longer as they were previewed, it's refused and previewed afresh. A pass that's given after the preview is added to it, and doesn't stop the save.
- The office can give a day or a week to either household, even the one that has it. It's then marked "Moved", and beats every schedule until the office puts it back on schedule, which it can from today on. A week includes its weekend, but a Friday by itself doesn't.
- A bar is for one child, and lasts until the office lifts it. It goes by name, since most barred adults have no account, and the gate always shows a child's bars. It ignores case, accents, punctuation and the order of words, in any mix, and also catches a name with words added, left out, repeated or cut to their initials. In either name, a word whose letters each begin a different word of the other also counts as it would with dots between them, in capitals or not, so a bar on "Adam Lee Vane" stops "Al Vane". A name's first four such words are each tried both ways, and any others as initials, and the whole name is always tried as it's written. Otherwise, if each name has a word that the other lacks, as "Li Wang" and "Lili Wang" do, they're taken for relatives, unless one of those words is a common English title, such as Mr or Uncle, beside two or more others. Each other name that the person goes by needs a bar of its own.
- Two names are *the same* if they differ only in case, accents, punctuation or spacing.
- The office can clear a name from one bar, after confirming, and take that back. The office and the gate see cleared names beside the bar, and guardians never do. That bar then doesn't apply to the same name anywhere, and other names and bars are unaffected, so "De Souza, Maria" isn't cleared along with "Maria De Souza". The bar's own name can't be cleared. Lifting a bar forgets its cleared names.
- A bar also stops any member of staff whose account's name it matches, even a namesake. A colleague has to look after that child's households, clear the name or lift the bar, and the gate tells them that their list leaves children out.
- A member of staff who has the same name as a guardian is kept out of that guardian's family, even if they're only a namesake, and gets none of a guardian's powers. The gate tells them that their list leaves children out.
- An account is a guardian in at most one household. It takes the guardian's name unless it has a job at the school, and gets a new invitation if it has no password yet and isn't disabled. A guardian needs no account to collect, and disabling one doesn't stop them: that takes a bar, or removing them.
- A removed guardian's account still signs in, and sees nothing of the household unless it has a job at the school. Staff in that household's family can't see or change it, and if they try to give it to a guardian, they're told that a guardian already signs in with that address. That doesn't apply to an account whose guardian was removed under an earlier release.
- An adult's name can't be edited. A household can't take the name of another that the person naming it can see, or list one name twice. Guardians can add helpers until it lists 30 adults.
- If the office adds a guardian who has the same name as one of that household's helpers, it's told so, and nothing is saved or mailed until it confirms. The guardian then replaces the helper, whose passes end, and has the details that the office entered. Past handovers and refusals stay as they were.
- A child can't be added or changed so that they newly have the same name as another child in either of their households. Doubles from before can still be edited and removed. If a household has a child of someone's own family, they can't add a child to it or rename one there, since the answer would give that child's name away.
- A child has one household or two. Changing which they are clears the child's schedules and moved days, and ends the passes of a household that the child has left, and the form warns of that. No other edit changes a day, even listing the other household first. A household can't be removed while a child lives there.
- Days can be moved, schedules started, and one-day passes given, from today up to 366 days ahead.
- A household's guardians share its helpers, and any of them can end a pass. Removing a guardian ends the passes that they gave. Giving a pass again makes it the new giver's.
- A weekly pass is for Monday to Friday. A pass is refused for a barred helper, and a one-day pass for a day that's the other household's. One that stops counting later stays listed, with the reason, and counts again if its day comes back. A weekly pass that falls on none of the household's days, from today to 366 days ahead, can be given, and its listing says so.
- A guardian learns that a bar stops them or someone on their own list, and nothing else about bars. One who is barred from a child can't see that child's refusals, see or change their days, passes or handovers, or change or remove a helper who still has a pass for that child. One who is barred from all of the household's children, when it has any, can't see, add, change or remove helpers, and is told to contact the office.
- A teacher confirms each handover first. After a mistake, they can add a note, which the office reads in the log.
- The gate's list works on every day, including weekends and holidays. An absence lasts for one day, and can be taken back.
- At the gate, classes whose names differ only in case, accents or spaces are one class. If the chosen class no longer has a child, the list shows everyone.
- Both households see which days are theirs, the date on which the next schedule starts, and whether their child is absent today or when they left.
- A guardian's first screen shows today's refusals under each child, whoever's day it is, oldest first, with the school's time. On a phone, a child who has any comes first. They appear without reloading, and no mail is sent. Each stays as it was recorded until the school's day ends, and someone who is turned away twice is shown twice. Checking a name shows nothing, and nor does a refusal that an earlier release saved.
- A refusal gives the name and the teacher's reason if that name was on the household's own list. If both households list it, each gets the reason for its own entry.
- Anyone else is just "Someone", with the time and no reason, whether the child has one household or two. A household that the child joins later that day is also told just "Someone". The office's log keeps every name and reason.
