# Notes

## Open questions
- Should someone who is removed from a household while a day's form is open on their screen be quoted what they had just typed? For now they are, in a notice that Stet's page adds. It has the whole of each text field that they changed, such as a note, and nothing that they weren't already looking at.

## Rules that must always hold

### Who may see and do what
- A visitor can only join, sign in or reset a password.
- Anyone who is signed in can read the month table and the observances, and convert dates.
- Only staff change the month table, the observances and the notices. Admins are staff who also give out roles.
- Nobody outside a household can see its remembrance days, or tell that it has any. That includes staff and admins.
- No page's title or address holds a remembrance day's name or note.
- Only a household's members change its name, its remembrance days and what it follows.
- Nobody gets into a household unless they start it, or accept an invitation that one of its members made to their address.
- Someone who has left a household sees nothing more of it, and the invitations that they made no longer work.
- Only a household's head removes someone else, except that members can remove a head once a request has stood for 30 days.
- Nobody becomes a household's head by joining it.
- Nobody outside a household can see, make or end its request to remove its head. That includes staff and admins.
- Only the member sees or changes their choices for reminders, except that reminders go off when they stop being a member.
- Nothing in the app tells anyone outside a household who was sent a reminder, or when.

### Forms
- After Back or a reload, a form has all of its changes or none.
- What a form brings back shows nobody else a household's days.

### Reminders
- A reminder goes only to someone who turned it on, at their own address, while they're a member, and says nothing of another household's days.
- A member gets one reminder on each of Tainan's dates at most, even across a restart. The only exceptions are a server that's killed just as the relay takes a mail, and a date that the clock passes twice after going back far enough for reminders to start again.
- A morning's mail leaves out nothing that's due, and gives no date that the table and the day's choices don't give.
- A reminder never has a remembrance day's note, and has its name, occasion and years on only if the member chose names. That goes for the words "hundredth day" too.
- With a relay set up, the server's log holds nothing that a reminder says.

### Saved rows
- A household always has a member.
- No row names a household or an observance that doesn't exist.
- A household has at most one request to remove its head, which ends when the head or the asker stops being a member.

### Dates
- A year has twelve months and at most one leap month, each of 29 or 30 days.
- No year is newly saved unless it has 353 to 355 days, or 383 to 385 with a leap month, and the day after it ends is between January 21 and February 20.
- No day is in two years, and each year begins on the day after the one before it ends.
- Every date inside the table converts to the other calendar and back unchanged.
- A date outside the table is never guessed.
- When a month has no 30th, a day that's set for the 30th moves to the 29th, moves to the next day or is skipped, as was chosen for it.
- When a month is repeated, a day in it is kept in the ordinary month, the leap month or both, as was chosen for it.
- A hundredth day is exactly 99 days after the passing, whatever the months' lengths.
- Once a passing's month is answered, the choice for a repeated month never moves its hundredth day. The answer never moves a yearly date.
- No day is added or saved with a passing that the table puts after today.

## Other rules that a user would notice
- "Today" is the date in Tainan, wherever the reader is.
- A lunar year has the number of the Gregorian year that it begins in, from 1900 to 2199. It begins between January 21 and February 20.
- A year that can't be real is refused for its length first, then for where it ends, and only then for not meeting a neighbor.
- A year that can't be real and is already saved still gives its dates. The month table marks it for everyone, with the reason, and unfolds "Earlier years" if it's among them. It can be deleted, or corrected to a year that passes.
- The table may leave out whole years. What's coming up stops at the first day that's left out, so that a later date is never passed off as the next one.
- Dates are worked out from the table each time, so correcting a year moves every day in it. A correction never moves another year, so to change where a year ends, staff first delete the one after it.
- The month is chosen first, and then the choice for a missing 30th applies to each month that was chosen.
- A missing 30th of the twelfth month that moves to the next day has no date until the next year is entered.
- On the first day after a gap, a twelfth month's 30th that may have moved there isn't listed, and there's no warning. Its "Next date" is the following year's.
- No day is kept only in leap months. One that prefers the leap month falls in the ordinary month in the years that don't repeat it.
- A household has several accounts. Each person signs in as themselves, and belongs to at most one household.
- A household's head is whoever has been in it longest, even if the server's clock was set back meanwhile. Any member can invite.
- Disabling an account doesn't end its membership, its place as head, or a request or invitations that it made. Any member can withdraw those invitations.
- An invitation isn't mailed. It's shown to whoever signs in with that address. Inviting an address again replaces its invitation, which is then the second inviter's.
- Only an address in plain ASCII can be invited to a household, though others can have an account.
- When a household's last member leaves, the household and its remembrance days are deleted.
- Deleting an observance deletes its notices, and nobody follows it any more.
- A notice is a message from staff, for everyone or for the households that follow one observance.
- A notice shows through its last day, and can't be given a last day that has passed.
- A household can keep 300 remembrance days, and have 30 invitations open.
- What's coming up covers twelve months, and leaves out a day that's skipped. That day's own page says so. The calendar also shows the observances that a household doesn't follow.
- The converter starts in today's lunar year, or with no year if today is outside the table.
- "12 years on" counts lunar years, from the year that the household gave.
- Filling in a remembrance day from a Gregorian date that's in a leap month chooses "Keep it in the leap month", and from any other date the ordinary month.
- "Save to my calendar" downloads what's coming up, with remembrance days' names but not their notes. The file doesn't follow later changes.
- A notice about an observance is on its followers' first screen, and anyone can read it on that observance's page.
- An invitation shows the household's name, and the inviter's name and address.
- Only an admin can load the samples, and only while there are no years and no observances.
- The forms for a year, an observance, a remembrance day and reminders keep a draft on the device, and say so when it comes back. It lasts until it's saved, canceled or discarded, or its account signs out, or for six months unopened.
- A Gregorian date that was typed to fill in a day isn't in the draft, though what it filled in is. After Back, the page quotes that date.
- The page follows the browser's language until someone picks one. A reminder is in the language that its member chose, and other mail is in English.

### The hundredth day
- A day of passing that has its lunar year has one hundredth day.
- If the table repeats its month in that year, the form asks which of the two it was in, and the day isn't added or saved without an answer. The passing is then in that month, by the choice for a missing 30th. An answer is ignored if that year doesn't repeat that month.
- Filling in a Gregorian date answers that, and changing the month or the year by hand clears the answer.
- With no answer, as for a day that was saved earlier, the passing is the first date on which the day falls in that year, by its own choices. So one that's kept in both months and skipped in the first counts from the leap month.
- A passing that's still to come is refused with its date, and with today's lunar year if the table has today. One that has no date, as when it's skipped, isn't checked. One that's already saved stays until it's corrected or deleted, and nothing else in it can be changed meanwhile.
- There's none if the passing is skipped or has no date in the table, and the day's page then says nothing of it. Otherwise that page gives it in both calendars, even once it's past, or says "No date in the table yet" if the table doesn't have it.
- It's among the household's own days in what's coming up and the calendar, with "Hundredth day" in place of the occasion and years on. It never says that it was moved, even if the passing was. In the calendar file, "Hundredth day" follows the name in the event's title.
- "Next date" and "Year by year" are only about the yearly day.
- Reminders announce it like any other entry, and keep it apart from the yearly day, even if one moves to the date that the other had.
- If it moves or goes, the mail takes it back, with the new hundredth day if that's today or later, even beyond a gap in the table. It never offers the anniversary in its place. Deleting the whole remembrance day takes nothing back.
- It goes if the passing's year is deleted. Staff are warned of that whenever they delete a year, in the same words whether or not anyone has one.
- Without names, it's announced and taken back in the same words as any other remembrance day.

### Removing a head
- Any other member can ask to remove the head. That's refused while a request is open, or if the site isn't set up to send mail.
- The head is mailed who asked, the household's name and the date from which they can be removed, even if their account is disabled. The mail says nothing of remembrance days.
- A household's requests cause one mail to its head on each of Tainan's dates at most, whoever asks. A second request that day has the same date to wait for. A new head is mailed even if the last one was that day.
- A mail that can't be sent is tried for 30 days, even if its request has ended, unless the relay says that the address is bad. It's dropped if a later one takes its place, or if the head has left. The wait doesn't depend on its arriving.
- Every member sees who asked and the date on the household's page, and the head sees them on the first screen too.
- Until the head is removed, they can turn the request down, and the asker can withdraw it. Asking again starts a new wait.
- From the 30th day after the request, by Tainan's date, any other member can remove the head. Nothing happens by itself.
- That's like any other removal. The days stay, and whoever has been in the household longest is then head, whether or not they asked.

### Reminders by mail
- On the household's page, a member turns their reminders on or off, and chooses 1 to 30 days ahead, English or Traditional Chinese, and whether remembrance days are named. Until they first save, that's off, 7 days, the page's language and no names.
- Turning them on is refused if mail isn't set up. Any other change is still taken.
- Someone who stops being a member keeps their other choices. If they rejoin the same household and turn reminders on, nothing is repeated.
- The server looks at 07:00 in Tainan, and sends one mail, or none if there's nothing to say. Later changes wait for the next 07:00, and so do reminders that were just turned on, and an account that was disabled when it looked.
- The mail first takes back each date that the member was told of, today or later, on which that day no longer falls, as when its year has been deleted. It gives the next date, or with none says only that the old one can no longer be confirmed, and to check it. The old date then counts as untold. It says nothing of a day that's been deleted or is no longer followed.
- A next date that a correction gives is still announced once it's near, and is taken back if it moves.
- Then it has each entry in what's coming up that's today, or that's within the days ahead and hasn't been told for that date, in that list's order. An entry has its name, both dates, the days left, any occasion and years on, why it moved, and the titles of an observance's notices that are showing, newest first.
- Last, if what's coming up stops short of the days ahead, it says where the table stops, or that it doesn't have today. Either is said once, and again only after a morning on which the table reached far enough, even if reminders were off that morning.
- Renaming a day, changing the choices, or turning reminders off and on repeats nothing.
- Without names, a remembrance day is "A remembrance day". The subject is always the same in each language, and the mail links to where reminders are turned off.
- If the server or the relay is down at 07:00, the mail is sent once both work, and is worked out from how things stand then. Missed mornings make one mail. A mail belongs to the date on which the relay answers for it, so one that goes out before 07:00 is that date's only one.
- A member has been told once the relay has taken the mail. If it refuses their address or the mail for good, they're tried again the next morning, and if it only puts that off, every five minutes or so. Nobody else is held up.
- If the relay gets a whole mail and never answers, it may have been delivered, so no other is sent that day. The next morning's says again whatever is still due, and takes back any of its dates that have moved.
- If the server's clock goes back so far that a member's next morning is over 7 days away, their reminders start again by themselves, from the next 07:00. After a smaller step, the mornings that it had reached aren't looked at again. A member who turns reminders off and on starts again from the next 07:00.
