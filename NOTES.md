# Notes

## Open questions
The brief leaves these open. Each says what the app does until the owner decides otherwise.
- **What is a notice?** The title names notices, and the text doesn't. Here a notice is a message from staff, for everyone or for the households that follow one observance, with a last day.
- **Is a household one account or several?** Several. Each person signs in as themselves, and belongs to at most one household.
- **Should a day be keepable only in leap months?** It isn't. A day that prefers the leap month falls in the ordinary month in the years that don't repeat it.
- **What if a household's head dies, or loses their account?** They stay its head, and the rest can do everything but remove people. Staff can't step in, since that would give them a way to its days. Disabling an account doesn't end the invitations that it made, though any member can withdraw them.
- **Should the table refuse a year that can't be real?** It doesn't, unless the year clashes with a neighbor. So the newest year can be saved with its leap month forgotten, or with all twelve months left at 29 days, and its dates are then wrong with no warning. It could refuse any year that isn't 353 to 355 or 383 to 385 days long, or that ends where no year can begin.
- **Should the first day after a gap say that it may be missing something?** It doesn't. A twelfth month's 30th that's set to move to the next day might fall there, but the year that would say isn't in the table. So it isn't listed, and its "Next date" is the following year's.

## Rules that must always hold

### Who may see and do what
- A visitor can only join, sign in or reset a password.
- Anyone who is signed in can read the month table and the observances, and convert dates.
- Only staff change the month table, the observances and the notices. Admins are staff who also give out roles.
- Nobody outside a household can see its remembrance days, or tell that it has any. That includes staff and admins.
- Only a household's members change its name, its remembrance days and what it follows.
- Nobody gets into a household unless they start it, or accept an invitation that one of its members made to their address.
- Someone who has left a household sees nothing more of it, and the invitations that they made no longer work.
- Only a household's head removes someone else, and nobody becomes its head by joining it.

### Saved rows
- A household always has a member.
- No row names a household or an observance that doesn't exist.

### Dates
- A year has twelve months and at most one leap month, each of 29 or 30 days.
- No day is in two years, and each year begins on the day after the one before it ends.
- Every date inside the table converts to the other calendar and back unchanged.
- A date outside the table is never guessed.
- When a month has no 30th, a day that's set for the 30th moves to the 29th, moves to the next day or is skipped, as was chosen for it.
- When a month is repeated, a day in it is kept in the ordinary month, the leap month or both, as was chosen for it.

## Other rules that a user would notice
- "Today" is the date in Tainan, wherever the reader is.
- A lunar year has the number of the Gregorian year that it begins in, from 1900 to 2199. It begins between January 21 and February 20.
- The table may leave out whole years. What's coming up stops at the first day that's left out, so that a later date is never passed off as the next one.
- Dates are worked out from the table each time, so correcting a year moves every day in it. A correction never moves another year, so to change where a year ends, staff first delete the one after it.
- The month is chosen first, and then the choice for a missing 30th applies to each month that was chosen.
- A missing 30th of the twelfth month that moves to the next day has no date until the next year is entered.
- A household's head is whoever has been in it longest, even if the server's clock was set back meanwhile. Any member can invite.
- An invitation isn't mailed. It's shown to whoever signs in with that address. Inviting an address again replaces its invitation, which is then the second inviter's.
- Only an address in plain ASCII can be invited to a household, though others can have an account.
- When a household's last member leaves, the household and its remembrance days are deleted.
- Deleting an observance deletes its notices, and nobody follows it any more.
- A notice shows through its last day, and can't be given a last day that has passed.
- A household can keep 300 remembrance days, and have 30 invitations open.
- What's coming up covers twelve months, and leaves out a day that's skipped. That day's own page says so. The calendar also shows the observances that a household doesn't follow.
- The converter starts in today's lunar year, or with no year if today is outside the table.
- "12 years on" counts lunar years, from the year that the household gave.
- Filling in a remembrance day from a Gregorian date that's in a leap month chooses "Keep it in the leap month", and from any other date the ordinary month.
- "Save to my calendar" downloads what's coming up, with remembrance days' names but not their notes. The file doesn't follow later changes.
- A notice about an observance is on its followers' first screen, and anyone can read it on that observance's page.
- An invitation shows the household's name, and the inviter's name and address.
- Only an admin can load the samples, and only while there are no years and no observances.
- The page follows the browser's language until someone picks one. Mail is in English.
