# Notes
There are no open questions about the spec. README.md says where these rules fall short, under Limits.

## Rules that always hold
src/rules.stet goes by these numbers, and says what guards each.

### Who may see and do what
- **The office** keeps the children, the households and their guardians, whose days are whose, the bars and the accounts. It reads the log, and can work at the gate. It can't give a pass.
- **A teacher** sees who may take each child today, and who is barred. They record handovers, absences, refusals and notes, and change nothing else.
- **A guardian** sees their own household and its children. They add helpers, such as grandparents and sitters, and give them passes.
- **Anyone else** sees only the sign-in form. Nobody joins without an invitation from the office.

### At the gate
1. Each of a child's days belongs to exactly one household. Saving or cancelling a schedule changes no day before its start, none from the next schedule's start on, and no moved day.
2. A child only goes home with a guardian of that day's household, or with one of its helpers who has a pass for that child and that day.
3. A bar beats every permission, for each name that it matches and the office hasn't cleared.
4. A pass counts only while the guardian who gave it is in the household, and isn't barred from that child.
5. A child is released at most once a day, even if two teachers press together. A handover is saved with the reason that allowed it, and is never changed or removed, even if it was a mistake.
6. Only staff record a handover, only for today, and never for a child who is marked absent.

### Between households
7. One household never sees the other's name, people, phone numbers or passes, or who collected on its days. That includes schedules, previews, warnings and refusals.
8. Only the office changes children, their days and schedules, their bars, and who is a guardian. Only the office clears a name from a bar, and nobody clears their own.
9. A pass is only ever given by a guardian of that household, in their own name.
10. Staff have no powers over their own family, beyond any guardian's, so a colleague has to act. Their family is these households, with their children and accounts:
    - The one in which they're a guardian, and any that has a guardian with their account's name, even a namesake, who gets none of that guardian's powers.
    - Any that shares a child with one of those.
    - Those of a child who has a bar that stops their account's name, even if it means someone else.

    A removed guardian's account stays among its household's accounts, until a colleague gives it to a guardian again.

### What guardians hear from the gate
11. A guardian is only shown refusals that were recorded today for one of their own children.
12. A teacher's note for the office is never shown to a guardian.
13. A refusal only gives a household the name if that was on its own list at the time, and then with the reason for its own entry. Any other household, including one that the child joins later that day, is told just "Someone" and the time. The office's log has every name and reason.

### The school's day
14. "Today" is the date in the school's time zone, and no change of zone makes an earlier day's record count as today's. So no handover, absence, refusal or note is recorded until the office has set a zone, and the zone can't be changed while one of those is dated today or later, by the old zone or the new. An absence that was taken back doesn't count, and a save whose zone is refused doesn't rename the school either. A school with no zone counts as being in UTC, for this and for its calendars.

## Other rules that a user would notice
### Children and their days
- A child has one household or two. Changing which they are clears the child's schedules and moved days, and ends the passes of a household that the child has left, and the form warns of that. A household can't be removed while a child lives there.
- A child can't newly get the same name as another child in either of their households. Staff can't add or rename a child in a household that has a child of their own family, since the answer would give that child's name away.
- Weeks run from Monday to Sunday, and keep their rhythm over New Year. The office says whose weeks are whose only for a new child or new households. That applies at once, including to the current week, and holds until a schedule starts.
- A child with two households can have *schedules*. Each has a start date and a cycle of one to four weeks, which gives each of Monday to Friday to a household. Saturday and Sunday go with the cycle's Friday, so one that starts on a weekend gives that weekend to its own week-one Friday. Week one is the week of the start date, and the cycle repeats until the next schedule starts. The form offers alternate weeks, 2-2-3 and 2-2-5-5, with either household first.
- A child can have ten schedules to come, and one that starts today isn't among them. Saving one on another's start date replaces it, after confirming. One can be cancelled up to and on its start date, and the one before then carries on in its own rhythm.
- Before saving or cancelling, the office sees six weeks, beginning with that of the start date, and each one-day pass that counts now and then wouldn't, however far ahead. If the child's households, their order, the schedules or the moved days are no longer as they were previewed, it's refused and previewed afresh. A pass that's given after the preview is added to it, and doesn't stop the save.
- The office can give a day or a week to either household, even the one that has it. It's then marked "Moved", and beats every schedule until the office puts it back on schedule, which it can from today on. A week includes its weekend, but a Friday by itself doesn't.
- Days can be moved, schedules started, and one-day passes given, from today up to 366 days ahead.

### Names and bars
- Two names are *the same* if they differ only in case, accents, punctuation or spacing.
- A bar is for one child, and lasts until the office lifts it. The gate always shows a child's bars.
- A bar ignores case, accents, punctuation and the order of words, in any mix, and also catches a name with words added, left out, repeated or cut to their initials. If each name has a word that the other lacks, as "Li Wang" and "Lili Wang" do, they're taken for relatives, unless one of those words is a common English title, such as Mr or Uncle, beside two or more others.
- Initials need no dots or capitals. In either name, a word whose letters each begin a different word of the other is also read as initials, even a title. A name's first four such words are each tried both ways, and any others only as initials. The whole name is always tried as it's written.
- The office can clear a name from one bar, after confirming, and take that back. That frees only the same name, so "De Souza, Maria" isn't cleared along with "Maria De Souza". The office and the gate see cleared names beside the bar, and guardians never do. The bar's own name can't be cleared. Lifting a bar forgets its cleared names.
- A guardian learns that a bar stops them or someone on their own list, and nothing else about bars. One who is barred from a child can't see that child's refusals, see or change their days, passes or handovers, or change or remove a helper who still has a pass for that child. One who is barred from all of the household's children, when it has any, can't see, add, change or remove helpers, and is told to contact the office.

### Households, accounts and passes
- An adult's name can't be edited. A household can't take the name of another that the person naming it can see, or list one name twice. Guardians can add helpers until it lists 30 adults, and the office can add a guardian even then.
- If the office adds a guardian who has the same name as one of that household's helpers, it's told so, and nothing is saved or mailed until it confirms. The guardian then replaces the helper, whose passes end, and has the details that the office entered.
- An account is a guardian in at most one household. It takes the guardian's name unless it has a job at the school, and gets a new invitation if it has no password yet and isn't disabled. A guardian needs no account to collect, and disabling one doesn't stop them: that takes a bar, or removing them.
- Removing a guardian ends the passes that they gave. Their account can sign in, but sees nothing of the household unless it has a job at the school. If staff in that family try to give it to a guardian, they're told that a guardian already signs in with that address.
- A household's guardians share its helpers, and any of them can end a pass. Giving a pass again makes it the new giver's.
- A weekly pass is for Monday to Friday. A pass is refused for a barred helper, and a one-day pass for a day that's the other household's. One that stops counting later stays listed, with the reason, and counts again if its day comes back. A weekly pass that falls on none of the household's days, from today to 366 days ahead, can be given, and its listing says so.

### The gate, and what guardians see of it
- Until the school has a time zone, the gate says so in place of its list. After that, the list works on every day, including weekends and holidays. An absence lasts for one day, and can be taken back.
- A teacher confirms each handover first. After a mistake, they can add a note, which the office reads in the log.
- The gate says when its list leaves children out because a bar or a guardian has the teacher's name.
- Classes whose names differ only in case, accents or spaces are one class. If the chosen class no longer has a child, the list shows everyone.
- Both households see which days are theirs, the date on which the next schedule starts, and whether their child is absent today or when they left.
- A guardian's Family screen shows today's refusals under each child, whoever's day it is, oldest first, with the school's time. On a phone, a child who has any comes first. They appear without reloading, and no mail is sent. Each stays as it was recorded until the school's day ends, and someone who is turned away twice is shown twice. Checking a name shows nothing.
