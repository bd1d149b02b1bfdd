# Reviews

## January 8, 2027, at b5a8a0d
**No bug found.** Some cases below work as the notes or the ticket say, and could still hurt a family.

### What was tried
- **The built server, with a relay on the same machine:** a visitor, a neighbor and an admin asking for a day by its id; a repeated request; two members racing to the limit of 300 days, with the longest names and notes; a kill and a restart. An admin's open page was sent nothing different, and no sooner, when a household saved a day.
- **The page:** two people editing one day or one year; deleting or leaving while a relative changes things; a double click with a lost reply; the converter offline and slow; the table's first and last days, and the year 9999; signing out and going back; other browser languages and another time zone; a phone's width; odd names in the calendar file.
- **Reminders, on a simulated clock:** a day changed on five days running; a hundredth day and an anniversary trading dates; years deleted and entered again; a relay that refuses its greeting, the sender or relaying; an outage over midnight; a clock that jumps. No reminder went through a real relay.
- **The proofs:** five slips planted in a scratch copy all passed `stet prove`. Adding a day overwrote another, an invitation wasn't saved, nor was a request to remove a head, a date was taken back every morning, and a mail had names that weren't chosen. The program has none of these, and README.md now says that they're only tested.

### For the owner to decide
The likeliest to hurt come first. Each starts from the samples. Grandfather Wu passed on 10/15 of 2026, so his hundredth day is March 2, 2027.

1. **Should a hundredth day outlast the year of its passing?** Ann is told of March 2. On February 24, staff delete 2026, which is over. The next mail says only "Grandfather Wu's hundredth day is no longer on March 2, 2027.", it leaves what's coming up, and no mail comes on the day. The rite hasn't moved, and staff are warned only about "dates in this year". Deleting 2027 overnight, as staff are told to do to change where 2026 ends, sends the same sentence, along with where the table stops. Could the mail say that the date isn't known?
2. **Should the choice for a repeated month move the hundredth day?** Ann fills in a passing from July 2, 2028, which is in the leap 5th month, and then picks "Keep it in the ordinary month" for the anniversaries. The page gives September 9, which is day 70 from the date that she typed. Day 100 is October 9. That's the ticket's case 5, but the form doesn't say that this choice also decides when he died.
3. **Should a passing that's still to come be questioned?** On January 8, 2027, Ann enters a passing of six days ago as 11/25, and types 2027 though the lunar year is still 2026. It's saved with no warning. Its page gives March 30, 2028, and the real hundredth day, April 11, 2027, isn't in what's coming up. The slip is easy each January.
4. **Is "The month table has no next date for it" right for a hundredth day without names?** Ann has names off, is told of March 2, and clears the year. The mail says "A remembrance day is no longer on March 2, 2027. The month table has no next date for it." The table is fine, and her page gives November 12 as that day's next date. With a table that runs to 2030, the sentence also suggests to whoever reads the mail that it was a hundredth day.
5. **Should reminders recover from a clock that was wrong?** The server's clock is a year fast for five minutes, and is put right. Ann then got none of her six mails in the next month, though her reminders still showed as on. By the notes, that lasts the whole year, unless she turns them off and on.
6. **Should a disabled head's 30 days run?** Any of the staff can disable a head, who then can't sign in to turn a request down. A relative asked, removed her on the 30th day, and became head of the household and its days.
7. **The two open questions in NOTES.md can each cost a family the rite.** With no 2027 in the table, the page gives no date for March 2, though counting 99 days needs no table. And if Ann corrects a passing by deleting it and adding it again, the March 2 that she was mailed is never taken back.
8. **Two other gaps that the documents name are as they say.** Swapping the lengths of 2027's 2nd and 3rd months is saved with no warning. With 2026 deleted, a 12/30 that moves to February 6, 2027 isn't listed on that day.

## January 8, 2027, at b4f9188
**One bug found.** This review looked where the one above didn't.

### Bug: Back or a reload restores only some of a form's choices, and the mixture gets saved
If round buttons were changed in two or more groups, only the group that was changed first comes back. The rest return to what they were. Unless text was typed too, there's no warning, and the form looks restored. Each case starts from the samples. The first three were seen in Chromium, against the built server.

| Input | The right answer | What the program did |
|-|-|-|
| Staff open "Edit 2030", and choose 29 days for the 2nd month and then 30 for the 3rd. They open Calendar and go Back, or else reload, and press Save. | The 2nd month has 29 days and the 3rd has 30, as they do without that detour. The year still has 354 days, and Mid-Autumn stays on September 12. | Both months were saved with 29, making 353 days. Every month from the 4th on began a day early, for everyone: Mid-Autumn was September 11, and 2031 was set to begin on January 22, not 23. |
| Ann edits a day on 5/30. She chooses "Keep it on the 1st of the next month" and then "Keep it in the leap month", reloads, and presses Save. | Both choices are saved, so in 2028 it falls by the leap 5th month. | It was saved with "Keep it in the ordinary month", and given June 22, 2028, a month early. An observance's form lost its second choice too, in a scene. |
| Staff open "Enter a year", choose 30 days for the 2nd, 3rd, 5th, 7th, 9th and 11th months, and reload. | All six are still 30. | Only the 2nd was. A year that short can't be saved, so here just the work is lost. |
| Staff make the first case's change to 2027, which has a year after it, reload, and press Save. | It's saved. | It was refused as 353 days, with the advice to check the lengths, and to delete 2028 if they're right. |

It would also be right to restore nothing, or to say that some choices were lost. What's wrong is a year or a day that nobody entered, saved without warning. SPEC.md has a doubled day follow "the choice made", and the page does restore a single choice, along with text, selects and checkboxes. The form shows the mixture before Save, so someone who checks it all again would notice.

### What else was tried, and held
- **Reminders over real SMTP,** to a small relay on the same machine, without TLS or a login. It took three connections at a time and put one address off. Each of 60 members got one mail, with just their own days, and none after a restart. Chinese, non-ASCII addresses, the longest names and a line with only a dot arrived whole. A scratch build saved their choices with the morning a minute away, and the committed server sent the mail.
- **Upgrades:** data from the first release (a1228ac) opened in the one before the hundredth day (55b7364), in this one, and back again. Nothing was lost, and a day that was already saved got its hundredth.
- **Accounts:** staff inviting an invited admin again, or withdrawing one; two admins demoting each other at once; look-alike addresses against a household's invitation; an admin signing in over a member's unsaved form; a head's full mailbox while another head is mailed.
- **The almanac:** each of the samples' 74 months begins on a computed new moon, and their leap months agree with ICU's Chinese calendar. That still isn't the temple's almanac. All of ICU's 300 years from 1900 to 2199 were accepted. With those and 300 remembrance days, the slowest list took 0.4 seconds.
- **The page:** quick follows on a bad network; a notice whose observance is deleted as it's written; full-width digits; Cancel; changing household with a form open.
- **Shipping:** `stet release` passed, and its server has the bug too. This machine lacks the tools for `--verify` and `stet deploy docker`, so those, backups and restoring weren't tried.

### For the owner to decide
Both work as NOTES.md says. The eight matters above are still open.

1. **Should the mail that warns a head be in Chinese too?** Ann has her reminders in Chinese, and Bo asks to remove her. The one mail that tells her is all in English. A head who can't read it, and doesn't open the site for 30 days, can lose the household and its days.
2. **Should saving the calendar again replace a date that has moved?** Ann saves the file, corrects Grandfather Wu from 10/15 to 10/20, and saves it again. His hundredth day on March 7 has a different event id from the one on March 2, and nothing cancels that one. So a phone that imports both files would show two hundredth days. The page doesn't say to delete the old events.
