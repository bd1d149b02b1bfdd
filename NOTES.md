# Notes

There are no open questions about the spec.

## Rules that must always hold

### Who may see and do what
- A visitor can only join, sign in or reset a password. Anyone who is signed in can read the month table and the observances, and convert dates.
- Only staff change the month table, the observances and the notices. Admins are staff who also give out roles.
- Nobody outside a household, not even staff or an admin, can see its remembrance days, or tell that it has any, or who was sent a reminder and when. Nor can they see, make or end its request to remove its head.
- No page's title or address holds a remembrance day's name or note.
- Only a household's members change its name, its remembrance days and what it follows.
- Nobody gets into a household unless they start it, or accept an invitation that one of its members made to their address. Nobody becomes its head by joining it.
- Someone who has left a household sees nothing more of it, and the invitations that they made no longer work.
- Only a household's head removes someone else, except that members can remove a head once a request has stood for 30 days.
- Only the member sees or changes their choices for reminders, except that reminders go off when they stop being a member.
- After Back or a reload, a form has all of its changes or none, and shows nobody else a household's days. The limit is that someone who is removed while a form is open may be quoted what they had just typed.

### Reminders
- A reminder goes only to someone who turned it on, at their own address, while they're a member, and says nothing of another household's days.
- A member gets one reminder on each of Tainan's dates at most, even across a restart. The only exceptions are a server that's killed just as the relay takes a mail, and a date that the clock passes twice after reminders have started again.
- A morning's mail leaves out nothing that's due, and gives no date that the table and the day's choices don't give.
- A reminder never has a remembrance day's note. Unless the member chose names, it calls every such day "A remembrance day", with no occasion or years on, and has the same words for a hundredth day as for a yearly one.
- With a relay set up, the server's log holds nothing that a reminder says.

### Saved rows
- A household always has a member, so when the last one leaves, it's deleted with its remembrance days.
- No row names a household or an observance that doesn't exist, so deleting an observance deletes its notices, and nobody follows it any more.
- A household has at most one request to remove its head, which ends when the head or the asker stops being a member.

### Dates
- A year has twelve months and at most one leap month, each of 29 or 30 days.
- No year is newly saved unless it has 353 to 355 days, or 383 to 385 with a leap month, and the day after it ends is between January 21 and February 20.
- No day is in two years, and each year begins on the day after the one before it ends.
- Every date inside the table converts to the other calendar and back unchanged, and a date outside it is never guessed.
- A day in a repeated month is kept in the ordinary month, the leap month or both, as was chosen for it. Then, in each of those that has no 30th, a day that's set for the 30th moves to the 29th, moves to the next day or is skipped, as was chosen too.
- A hundredth day is exactly 99 days after the passing, whatever the months' lengths.
- Once a passing's month is answered, the choice for a repeated month never moves its hundredth day. The answer never moves a yearly date.
- No day is added or saved with a passing that the table puts after today.

## Other rules that a user would notice

### The month table
- "Today" is the date in Tainan, wherever the reader is.
- A lunar year has the number of the Gregorian year that it begins in, from 1900 to 2199. It begins between January 21 and February 20.
- A year is refused for its length first, then for where it ends, and only then for not meeting a neighbor.
- A year that can't be real and is already saved still gives its dates, until it's deleted or corrected to one that passes. The month table marks it for everyone, with the reason, and unfolds "Earlier years" if it's among them.
- Correcting a year moves every day in it, but never another year. So to change where a year ends, staff first delete the one after it.
- Staff who delete a year are warned that hundredth days go with it, in the same words whether or not anyone has one.
- Only an admin can load the samples, and only while there are no years and no observances.

### What's coming up
- It covers twelve months, and leaves out a day that's skipped, whose own page says so. The calendar also shows the observances that a household doesn't follow.
- The table may leave out whole years. What's coming up stops at the first day that's left out, so that a later date is never passed off as the next one.
- A twelfth month's missing 30th that moves to the next day has a date only if the table has both years. Without the earlier one, it isn't listed, there's no warning, and its "Next date" is the following year's.
- A day that prefers the leap month falls in the ordinary month in the years that don't repeat it.
- "12 years on" counts lunar years, from the year that the household gave.
- "Save to my calendar" downloads what's coming up, with remembrance days' names but not their notes. The file doesn't follow later changes.
- The converter starts in today's lunar year, or with no year if today is outside the table.

### Notices, forms and languages
- A notice is for everyone, or else is about one observance. Then it's on its followers' first screen, and anyone can read it on that observance's page.
- A notice shows through its last day, and can't be given a last day that has passed.
- The forms for a year, an observance, a remembrance day and reminders keep a draft on the device, and say so when it comes back. It lasts until it's saved, canceled or discarded, or its account signs out, or for six months unopened.
- Filling in a day from a Gregorian date chooses "Keep it in the leap month" if that date is in one, and otherwise the ordinary month. The date itself isn't in the draft, so after Back the page quotes it.
- The page follows the browser's language until someone picks one. A reminder is in the language that its member chose, and other mail is in English.

### A passing and its hundredth day
- If the table repeats a passing's month in its year, the form asks which of the two it was in, and the day isn't added or saved without an answer. The passing is then in that month, by the choice for a missing 30th. In any other month, an answer is ignored.
- Filling in a Gregorian date answers that, and changing the month or the year by hand clears the answer.
- With no answer, the passing is the first date on which the day falls in that year, by its own choices. So one that's kept in both months and skipped in the first counts from the leap month.
- A passing that's still to come is refused with its date, and with today's lunar year if the table has today. One that's already saved stays until it's corrected or deleted, and nothing else in it can be changed meanwhile.
- A day of passing has one hundredth day if the table has a date for the passing, and none if it has no year, is skipped or is outside the table. Its page gives that in both calendars, even once it's past, or says "No date in the table yet". "Next date" and "Year by year" are only about the yearly day.
- A hundredth day is listed and mailed like the household's other days, with "Hundredth day" in place of the occasion and years on, and after the name in the calendar file. It never says that it was moved, even if the passing was.

### Households
- Each person signs in as themselves, and belongs to at most one household. Its head is whoever has been in it longest, even if the server's clock was set back meanwhile.
- Any member can invite, or withdraw an invitation. An invitation isn't mailed, but is shown to whoever signs in with that address, with the household's name and the inviter's name and address. Inviting an address again replaces its invitation, which is then the second inviter's.
- Disabling an account doesn't end its membership, its place as head, or a request or invitations that it made.

### Removing a head
- Any other member can ask to remove the head, unless a request is open. Every member sees who asked and the date on the household's page, and the head sees them on the first screen too.
- Until the head is removed, they can turn the request down, and the asker can withdraw it. Asking again starts a new wait.
- From the 30th day after the request, any other member can remove the head, and nothing happens by itself. The days stay, and whoever has been in the household longest is then head, whether or not they asked.
- The head is mailed who asked, the household's name and the date from which they can be removed, and nothing of remembrance days, even if their account is disabled. A household's requests cause one such mail to each head on each date at most, whoever asks.
- If that mail can't be sent, it's tried for 30 days, even if its request has ended, unless the relay says that the address is bad. It's dropped if a later one takes its place, or if the head has left. The wait doesn't depend on its arriving.

### What a reminder says
- A member turns their reminders on or off, and chooses 1 to 30 days ahead, English or Traditional Chinese, and whether remembrance days are named. Until they first save, that's off, 7 days, the page's language and no names. Someone who stops being a member keeps all but the first.
- The mail first takes back each date that the member was given, today or later, on which that day no longer falls, unless the day has been deleted or is no longer followed. The old date then counts as untold. It gives the next date, which is still announced once it's near, and taken back if it moves. With none, it says only that the old one can no longer be confirmed, and to check it.
- A hundredth day and its yearly day never stand in for each other, even on the same date. So a hundredth day's next date is only the new hundredth day, if that's today or later, even beyond a gap in the table.
- Then the mail has each entry in what's coming up that's today, or that's within the days ahead and hasn't been told for that date, in that list's order. An entry has its name, both dates, the days left, any occasion and years on, why it moved, and the titles of an observance's notices that are showing, newest first.
- Last, if what's coming up stops short of the days ahead, it says where the table stops, or that it doesn't have today. Either is said once, and again only after a morning on which the table reached far enough, even if reminders were off that morning.
- The subject is always the same in each language, and the mail links to where reminders are turned off.
- Nothing is repeated for renaming a day, changing the choices, turning reminders off and on, or rejoining the same household.

### When a reminder is sent
- A member's morning is 07:00, when they're sent one mail, or none if there's nothing to say. Later changes wait for the next 07:00, and so do reminders that were just turned on, and an account that was disabled that morning.
- If the server or the relay is down, the mail is sent once both work, and is worked out from how things stand then. Missed mornings make one mail. A mail belongs to the date on which the relay answers for it, so one that goes out before 07:00 is that date's only one.
- A member has been told once the relay has taken the mail. If it refuses their address or the mail for good, they're tried again the next morning, and if it only puts that off, every five minutes or so. Nobody else is held up.
- If the relay gets a whole mail and never answers, it may have been delivered, so no other is sent that day. The next morning's says again whatever is still due, and takes back any of its dates that have moved.
- If the server's clock goes back, a member whose next morning is then over 7 days away starts again from the next 07:00. Anyone else has no mail until that morning comes, unless they turn their reminders off and on.
