# Reviews

## January 8, 2027, at b5a8a0d
**No bug found.** Some cases below work as the notes or the ticket say, and could still hurt a family.

### What was tried
- **The built server, with a relay on the same machine:** a visitor, a neighbor and an admin asking for a day by its id; a repeated request; two members racing to the limit of 300 days, with the longest names and notes; a kill and a restart. An admin's open page was sent nothing different, and no sooner, when a household saved a day.
- **The page:** two people editing one day or one year; deleting or leaving while a relative changes things; a double click with a lost reply; the converter offline and slow; the table's first and last days, and the year 9999; signing out and going back; other browser languages and another time zone; a phone's width; odd names in the calendar file.
- **Reminders, on a simulated clock:** a day changed on five days running; a hundredth day and an anniversary trading dates; years deleted and entered again; a relay that refuses its greeting, the sender or relaying; an outage over midnight; a clock that jumps. No reminder went through a real relay.
- **The proofs:** five slips planted in a scratch copy all passed `stet prove`. Adding a day overwrote another, an invitation wasn't saved, nor was a request to remove a head, a date was taken back every morning, and a mail had names that weren't chosen. The program has none of these, and README.md now says that they're only tested.

### For the owner to decide
The likeliest to hurt come first. Each starts from the samples. Grandfather Wu passed on 10/15 of 2026, so his hundredth day is March 2, 2027.

1. **Should a hundredth day outlast the year of its passing?** Ann is told of March 2. On February 24, staff delete 2026, which is over. The next mail says only "Grandfather Wu's hundredth day is no longer on March 2, 2027.", it leaves what's coming up, and no mail comes on the day. The rite hasn't moved, and staff are warned only about "dates in this year". Deleting 2027 overnight, as staff are told to do to change where 2026 ends, sends the same sentence, along with where the table stops. Could the mail say that the date isn't known?
2. **Should the choice for a repeated month move the hundredth day?** Ann fills in a passing from July 2, 2028, which is in the leap 5th month, and then picks "Keep it in the ordinary month" for the anniversaries. The page gives September 9, which is day 70 from the date that she typed. Day 100 is October 9. That's the ticket's case 5, but the form doesn't say that this choice also decides when he died.
3. **Should a passing that's still to come be questioned?** On January 8, 2027, Ann enters a passing of six days ago as 11/25, and types 2027 though the lunar year is still 2026. It's saved with no warning. Its page gives March 30, 2028, and the real hundredth day, April 11, 2027, isn't in what's coming up. The slip is easy each January.
4. **Is "The month table has no next date for it" right for a hundredth day without names?** Ann has names off, is told of March 2, and clears the year. The mail says "A remembrance day is no longer on March 2, 2027. The month table has no next date for it." The table is fine, and her page gives November 12 as that day's next date. With a table that runs to 2030, the sentence also suggests to whoever reads the mail that it was a hundredth day.
5. **Should reminders recover from a clock that was wrong?** The server's clock is a year fast for five minutes, and is put right. Ann then got none of her six mails in the next month, though her reminders still showed as on. By the notes, that lasts the whole year, unless she turns them off and on.
6. **Should a disabled head's 30 days run?** Any of the staff can disable a head, who then can't sign in to turn a request down. A relative asked, removed her on the 30th day, and became head of the household and its days.
7. **The two open questions in NOTES.md can each cost a family the rite.** With no 2027 in the table, the page gives no date for March 2, though counting 99 days needs no table. And if Ann corrects a passing by deleting it and adding it again, the March 2 that she was mailed is never taken back.
8. **Two other gaps that the documents name are as they say.** Swapping the lengths of 2027's 2nd and 3rd months is saved with no warning. With 2026 deleted, a 12/30 that moves to February 6, 2027 isn't listed on that day.
