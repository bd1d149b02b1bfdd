# Temple Days

A calendar for a Taoist temple in Tainan, in English and Traditional Chinese. Staff enter each lunar year's months, and post observances and notices. Households follow observances, keep their own days for remembering ancestors, and see what's coming up in both calendars, including the hundredth day after a passing. Each member can ask to be reminded by mail. [NOTES.md](NOTES.md) has the rules.

    ADMIN_EMAIL=you@example.com ADMIN_PASSWORD=… stet run --watch    # http://127.0.0.1:8081
    stet prove && stet test

Sign in as that admin and open **Month table**, to enter a year or load the samples. The samples (2025 to 2030, and 18 festivals) haven't been compared with a printed almanac, so check them against the temple's. Anyone can join, with a code that's mailed to them, and `stet run` prints that mail. Admins give roles under **People**, and can demote or disable each other. The tests and `--watch` need Node 22.15 or later.

## What the month table catches
A year is refused unless it has 353 to 355 days, or 383 to 385 with a leap month, and the next year would begin between January 21 and February 20. One that was saved before these checks keeps its dates, and is marked until it's corrected or deleted.

| Slip | Caught |
|-|-|
| The months left at 29 days, or any other total outside those ranges | Always |
| A forgotten leap month | Unless the next year really begins on February 19 or 20, as it does after 2033 |
| A leap month in a year that has none | Unless the next year really begins on January 21 or 22 |
| A month or two of the wrong length, with the total still in range | Only if the year no longer meets the next one, or ends outside those dates |
| The wrong New Year's Day | Only if the year no longer meets a neighbor, or begins or ends outside those dates |
| A long month and a short one swapped, or the wrong month repeated | Never |

The form fills in New Year's Day from where the year before ends, so a wrong total is carried forward unless staff check that day against the almanac too.

## What's proved, and what's only tested
### Dates
| Proved | Only tested |
|-|-|
| No day is in two years, and consecutive years meet exactly. The table takes a year just when it passes both checks above and meets the years on either side, and entering or removing one changes no other. | That the staff's forms reach the table, and what a refusal says. |
| No mutation, even one that's added later, newly saves a year that fails either check. A forgotten leap month is caught if the next year really begins before February 19. | That such a year that's already saved still opens, and is marked with the reason. |
| Every date inside the table converts to the other calendar and back unchanged, starting from either. No date outside it converts. A year's days are counted off in order, with a leap month after the one that it repeats. | That the converter gives the table's answer, and its reason when there's no date. |
| A missing or doubled day falls where its choices say, and never on a date outside the table. | |
| A day's next date is the first that it falls on from today, and there's none if a gap in the table comes first. Its schedule has every time that it comes round from this lunar year on. | That each list and page asks about the right day, and the schedule's order. |
| A hundredth day is exactly 99 days after the passing, which is in the month that the family answered, or with no answer is the first date that the day's choices give in its lunar year. Only a day of passing has one, and it does whenever the table has both dates. It comes once, and never on one of that day's yearly dates. | That the day's page gives it, that the calendar file has it, and the wording. |
| Once a passing's month is answered, the choice for a repeated month never moves its hundredth day. No passing in a month that the table repeats is added or saved without an answer. | When the form asks, that filling in a date answers, and that an answer leaves "Year by year" alone. |
| No day is added or saved with a passing that the table puts after today. These two checks refuse no other day. **A passing outside the table isn't checked,** and nor is one that's skipped. | That "today" is Tainan's, what each refusal says, and that a day that's already saved can be corrected or deleted. |
| What's coming up has the household's own days, their hundredth days and the observances that it follows, on every date that they fall on, in order of date, and nothing else. It covers twelve months, or stops at the first gap. A month of the calendar has the same, with every observance. | That "today" is Tainan's, that no entry is listed twice, and that a household's own days come first on a date. |

The date tests also compare all of this with counting off the days, in drawn tables of four years with gaps. Nothing compares a year with the almanac.

### Who may see a remembrance day
| Proved | Only tested |
|-|-|
| A saved remembrance day can only be opened on behalf of a member of its household, who is the caller or whoever a reminder is being written to. | That sign-in finds the right person, and that a visitor can only join, sign in or reset a password. |
| What an outsider gets from a query or a mutation, even a refusal, doesn't depend on a household's remembrance days. No mutation copies one to another household or to the temple's own tables, and saving one leaves no trace in other tables or in anyone else's ids. | That a repeated request or an open screen shows no days to someone who has left. |

The second rule is proved of the exports that src/privacy.stet lists. It's only tested of the rest: `invitations.waiting`, `dates.current`, and those for accounts, people and passwords, apart from `my_name`. The same goes for drawing a new day's id, and for checking that mail is set up.

The privacy tests find every route by themselves. They compare what an admin, a neighbor, a removed relative and a visitor are sent, with and without a day being added, edited or deleted, a household being filled to 300, a request to remove its head, a member's choices for reminders, or a reminder being sent. Neither they nor the proof say anything of how long a reply takes.

### Who may change what
These rules are proved of every mutation, including any that's added later, and are checked at each change too.

| Proved | Only tested |
|-|-|
| Only staff change the month table, observances and notices. | Who is shown each notice, and until when. Who may give roles. |
| Only its members change a household or its remembrance days, or invite people to it. The exceptions are that a guest can accept or decline, and that deleting an observance stops everyone following it. | The limit of 300 days. |
| Nobody gets into a household that already exists without an invitation to their address. Joining uses it up, and a member isn't sent another. | That an account is matched to the right address. |
| Only the head removes someone else, except that a member can remove the head once a request has stood for 30 days. A newcomer is last in line to be head. | That those days are Tainan's. |
| Only another member asks to remove the head, in their own name, and a request can't be backdated, edited or replaced. While its head and its asker are members, only they can end it. It ends when either stops being one. | The mail to the head: what it says, that it's sent once a day at most, and that a request is refused if mail isn't set up. |
| An invitation names whoever made it, and lasts no longer than their membership. | |
| A household always has a member, and no row belongs to a household or an observance that doesn't exist. | |

A release also refuses to start on rows that have an empty household, an inviter who has left, a request whose head or asker has left, reminders that are on for someone with no household, or a reference to something that's gone. That only staff set someone else's name is just checked at each change.

These are proved only of the exports that do each job today.

| Proved | Only tested |
|-|-|
| Editing or deleting a day leaves the others alone, and adding one changes one day at most. | That an added day gets an id of its own, and so replaces none. |
| Removing someone deletes no days, and nor does leaving while anyone else stays. | |
| A member's invitation to an outsider isn't refused until 30 are open. The address has to be in plain ASCII. | |
| A member is shown their own household's request to remove its head, and `removal_requests.current` shows nobody another's. | That no other route tells an outsider of a request. Which buttons each member is offered. |
| If no request is open, any member but the head may make one. The head can turn it down however long it has stood. From the 30th day, which is always over 29 full days away, any other member can remove the head, and that removes nobody else. | That asking and removing work when the head is disabled. |

**That a change which is allowed gets saved is mostly only tested.** That goes for a remembrance day, an invitation, a request to remove a head and a member's choices for reminders. Households, invitations and requests are also compared with a plain model.

### Reminders
The proofs cover whom a reminder is for, and what it has to tell them. Turning that into a mail is only tested: its words and dates in both languages, that it has each paragraph, the same subject and the link, that it follows the member's choice of names and language, and that it never has a note.

| Proved | Only tested |
|-|-|
| Nobody else changes a member's choices, except that they go off when that person stops being a member. Only a member has them on. Both hold for every mutation and job, including any that's added later. `reminders.mine` shows a person just their own. | That no other route shows them. That turning them on is refused if mail isn't set up, and waits for the next morning. |
| A reminder is only written for a member who has them on and isn't disabled. Each try sends one mail at most, and only to that account's address. | That a job finds the right account, and that the mail is dropped if they're removed while the relay is being spoken to. |
| None is written before its member's morning has come, or on a date on which they're recorded as mailed. Otherwise one is written whenever something is due. | That a morning is 07:00 in Tainan, that the mail is sent, and that it's recorded in time, through outages, refusals, restarts and a full disk. So "one a day at most" as a whole is only tested, and so is starting again after the clock goes back. |
| Its entries are the household's own days, their hundredth days and followed observances, on the right dates and in order of date. It has all of today's, and each later one within the days ahead that hasn't been announced, as far as the table reaches. | That a household's own days come first on a date. An observance's notices. |
| A record of what a member was told keeps each date that a mail gave, until it's past or taken back. A date counts as announced only if a mail that surely went listed it. | That the record has no other dates, so that each is taken back just once. That it's saved and read the next morning. Whether a mail surely went. |
| A reminder takes back a recorded date just when it has moved, isn't past, and is of a day that's still kept or followed. It gives the right next date. For a hundredth day, that's the new one if it's today or later, and otherwise none. | |
| Unless the member has been warned already, it says where the table stops just when that's short of their days ahead, or that the table doesn't have today. | That they're warned once, and when they're warned again. |
| A reminder doesn't depend on another household's remembrance days. | |
| A paragraph that's worded without names gives away no day's name, occasion or years on, and has the same words for a hundredth day. Its dates can still suggest that it's one, as when it's taken back with no next date. | |
| What an outsider gets from the exports that src/privacy.stet lists doesn't depend on the records of who was mailed, when, or what they were told. | The same for the other routes. That sending leaves no other trace, such as a gap in ids, and that the log holds nothing that a reminder says. |

A plain model also checks what's due, on drawn tables that change between mornings.

### What's left out
The proofs are about calls that return, so they don't rule out a panic, and they take the store's word for how its tables work. Nothing about the page is proved, and its tests read back what it shows. One follows a member's links from the first screen, and checks that no title or address changes with a day's name or note. Another changes every field of each form that src/forms.tests lists, in several orders, and checks that Back or a reload restores all or none. The Chinese is tested as text, but no native reader has reviewed it, and nobody has looked at it in a Chinese font.

Remembrance days are hidden from staff in the app, but they aren't encrypted. Whoever can read the server's disk, its backups or its outgoing mail can get at them. The server's log shows which account adds, edits or deletes one, but not what it says, and which account makes or ends a request to remove a head. A shared browser's history shows that a day's page was opened, but not its name or note. Titles that a browser kept from an earlier release stay there until its history is cleared. A day's unsaved draft is stored in the browser, unencrypted, until it's saved, canceled or discarded, or its account signs out. It only comes back for that account, and only while it's in that household.

Reminders tell those who run the server and the relay some more:
- **The log** shows which account saves its choices and when, but not what they are. It shows when a reminder failed or was refused, with the relay's code and a job's id, but no address, name or date of a day. So it can tell that somebody was due one that morning. With `SMTP=log`, which is only for your own machine, it has every mail in full.
- **The relay** sees who is mailed and when, and all that each mail says. Without names, that's still each remembrance day's date in both calendars, a hundredth day's too, and the observances that the household follows. Even a relay that keeps only addresses and times can guess at those dates, since a mail comes on each.
- **The disk** has each member's choices, the date of their last reminder, and the ids and dates of the days that they were told of, with which were hundredth days. Those go when the household does.

## The code
- share/lunar.stet, src/almanac.stet and src/yearly.stet are the calendar, with its claims, and src/hundredth_day.stet counts from a passing. src/dates.stet and src/agenda.stet make its lists.
- src/state.stet has the saved data, with its rules in src/rules.stet and src/validity.stet. src/access.stet says who may see a household's, and src/privacy.stet proves that its days stay hidden. src/head_mail.stet mails a head about a request to remove them. src/due.stet works out what a member is due to be told, src/reminder_text.stet words it, and src/reminder_mail.stet sends it each morning, and watches for a clock that goes back. Most other files in src/ export what the screens in site/src/ call.
- site/catalogs/ has the page's Chinese, and src/reminder_text.stet a reminder's. `stet build` lists anything that isn't translated.

The page uses Stet's look, data table, dialogs, drafts, menus, icons and avatars. The month's grid and a year's tiles don't use the data table, since they aren't rows of records. Months and days are picked with plain selects and not the combobox, as those lists are short.

## Putting it online
Stet's pages are experimental, and `stet doc KNOWN.pages` lists their known bugs.

For a hosting service, run `stet release --verify --target x86_64-linux-gnu` and then `stet deploy docker`, which adds a Dockerfile and out/backup. Ship everything in out/, and give it these settings. `stet doc DEPLOY BACKUPS` has the rest.
- HOST=0.0.0.0 serves other machines, and PORT is 8080 by default. HOSTS lists the names that people call it by, separated by commas, such as notes.example.com or a router's nas.lan or nas.fritz.box. The server refuses any other, apart from an address or a local name such as localhost.
- STET_BEHIND_PROXY=https says that a proxy in front of it handles TLS. With no proxy, as on a local network, set it to `none`. Passwords and cookies then travel unencrypted.
- DATA is the folder that it saves in, which has to be on a disk that lasts. After the first start, set DATA_THERE=1, so that it won't start empty if that disk is missing. Back it up with `out/backup --from FOLDER --to NEW_FOLDER`, and never with cp.
- ADMIN_EMAIL and ADMIN_PASSWORD add an admin. Use an address that's yours, since its mail can reset the password. If no admin can sign in, a new address adds another.
- SMTP is the mail relay's HOST:PORT, and SMTP_LOGIN is user:password@HOST if it needs a login. MAIL_FROM is the sender's address, and SITE_URL is where a mail's links lead. Without these, nobody can join, ask to remove a head or turn reminders on. Reminders go out at 07:00 in Tainan, over up to 32 connections at once, and are tried about once a minute while the relay is down. If the server is killed just as the relay takes a mail, that mail may arrive twice.

**If the server's clock was wrong,** put it right, with or without a restart. A member whose next morning is then over 7 days away starts again from the next 07:00. Within 7 days, they wait for that morning, and have no mail until then. After starting again:
- A date that the clock passes twice may have a second mail.
- What was told meanwhile may stand. So a date that a fast clock announced may only be mailed again on the day itself.
- A mail from a fast clock also forgets the dates that it took to be past. Those may be announced again, and aren't taken back if they move before then.
