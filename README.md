# Temple Days

Temple Days is a web calendar for a Taoist temple in Tainan, in English and Traditional Chinese. The temple keeps its festivals by the lunar calendar, so its staff enter each year's months, and post observances and notices. Households follow observances, and keep private days for remembering their ancestors. Each household sees what's coming up in both calendars, including the hundredth day after a passing, and each member can ask to be reminded by mail. [NOTES.md](NOTES.md) has the detailed rules.

## Try it
Start the server from this folder. It saves its data in data/, and prints its mail instead of sending it.

    ADMIN_EMAIL=admin@example.com ADMIN_PASSWORD=try-temple-days stet run

1. Open http://127.0.0.1:8080, and sign in with that address and password.
2. Open **Month table**, and press **Load the samples**. That enters the years 2025 to 2030, and 18 festivals.
3. Open **Household**, type the name `The Lins`, and press **Start the household**.
4. Open **Observances**, and turn on the switch beside **Birthday of Mazu**.
5. Open **Ancestors**, and press **Add a day**. Type `Grandmother Lin`, choose the 3rd month and day 10, and press **Save**.
6. Open **Coming up**, which has the next date of each in both calendars. On January 8, 2027, it shows:

| Day | Gregorian date | Lunar date |
|-|-|-|
| Grandmother Lin | Friday, April 16, 2027 | 3rd month, day 10 |
| Birthday of Mazu | Thursday, April 29, 2027 | 3rd month, day 23 |

On any other day, you can see the same two at http://127.0.0.1:8080/calendar?month=2027-04.

Anyone else can join, with a code that's mailed to them, and be invited into a household. Admins give roles under **People**, and can demote or disable each other.

## What's proved, and what's only tested
Run `stet prove` for the proofs, and `stet test` for the tests, which need Node 22.15 or later. The proofs are about calls that return, so they don't rule out a panic, and they take the store's word for how its tables work. Nothing about the page is proved, and its tests read back what it shows. It's only tested that "today" is Tainan's.

**The calendar.** It's proved that every date inside the table converts to the other calendar and back unchanged, and that no date outside it converts. No day is in two years, consecutive years meet exactly, and no year is newly saved with an impossible length or end. A missing or doubled day falls where its choices say. What's coming up has a household's own days and the observances that it follows, in order of date, and nothing else. Each is on every date that it falls on, for twelve months or until the table stops. It's only tested that no entry is listed twice, and that a household's own days come first on a date.

**A passing.** It's proved that a hundredth day comes once, exactly 99 days after the passing. Once a family has said which of two repeated months the passing was in, their choice for its anniversaries never moves that day. No passing is saved without that answer when it needs one, or with a date that the table puts after today. When the form asks, and what a refusal says, are only tested.

**Privacy.** It's proved that a remembrance day is only opened on behalf of a member of its household. For the calls that src/privacy.stet lists, it's proved that nothing an outsider gets back depends on a household's days, or on who was reminded of them. That's only tested of the other calls, which are `invitations.waiting`, `dates.current` and most of those for accounts, people and passwords. It's also only tested that signing in finds the right person, that a new day's id gives nothing away, and that no title or address has a day's name.

**Who may change what.** These rules are proved of every mutation, even one that's added later. Only staff change the month table, observances and notices. Only a household's members change its name and its days, and nobody joins it uninvited. Only its head removes someone else, except that a member can remove the head once a request has stood for 30 days. Nobody else changes a member's choices for reminders, except that they go off when that person leaves or is removed. That an allowed change gets saved is mostly only tested, as are roles, who sees a notice, and the mail to a head.

**Reminders.** It's proved that a reminder is only written for a member who has turned them on, and only sent to their address. It holds every day that's due, and takes back each recorded date that has moved, unless that's past, or its day was deleted or is no longer followed. A paragraph that's worded without names gives away no remembrance day's name, occasion or years on. Putting the paragraphs together is only tested, including that the mail follows the member's choice of names and never has a note. So are finding the member's account, sending it at 07:00, recording what it said, and sending one a day at most through outages, restarts and a wrong clock.

The tests also compare dates, households and reminders with slow, plain models.

## Limits
A household can keep 300 remembrance days, and have 30 invitations open. Only an address in plain ASCII can be invited. No native reader has reviewed the Chinese, and nobody has looked at it in a Chinese font.

**Nothing compares a year with the almanac,** so check each one against the temple's, including the samples. The table only refuses a year that has an impossible length, that begins or ends at an impossible time of year, or that doesn't meet its neighbors.
- It catches a forgotten leap month, unless the next year really begins on February 19 or 20, as it does after 2033. It catches an extra one, unless the next year really begins on January 21 or 22.
- It may miss a wrong New Year's Day, or a month or two of the wrong length. The form fills in New Year's Day from the year before, so such a slip is carried forward.
- It never catches a long month and a short one that are swapped, or the wrong month repeated.

A passing that's skipped or outside the table has no date, so it isn't checked against today.

**Remembrance days are hidden in the app, but aren't encrypted.** Nothing checks what could be learned from how long a reply takes.
- Whoever can read the server's disk or its backups can read the days, each member's choices for reminders, and what they were told.
- The log shows which account changes a day, saves its choices, or makes or ends a request to remove a head, but not what any of those say. A failed reminder in it shows that somebody was due one. With `SMTP=log`, which is only for your own machine, it has every mail in full.
- The mail relay sees who is mailed, when, and all that's said. Without names, that's still each remembrance day's dates, which can suggest that it's a hundredth day, and the observances that the household follows. The times alone hint at those dates, since a mail comes on each.
- A shared browser's history shows that a day's page was opened, and may still have its name from an earlier release. An unsaved draft is stored in the browser, unencrypted, and only comes back for the same account in the same household.
- Someone who is removed while a form is open may be quoted what they had just typed, which can be a whole note.

**A reminder can arrive twice** if the server is killed just as the relay takes it.

**If the server's clock was wrong,** put it right, and reminders go on by themselves within 7 days, with or without a restart. A date that the clock passes twice may have a second mail. A date that a fast clock announced may only be mailed again on the day itself. One that it took to be past may be announced again, and isn't taken back if it moves before then.

## Putting it online
Stet's pages are experimental, and `stet doc KNOWN.pages` lists their known bugs.

For a hosting service, run `stet release --verify --target x86_64-linux-gnu` and then `stet deploy docker`, which adds a Dockerfile and out/backup. Ship everything in out/, and give it these settings. `stet doc DEPLOY BACKUPS` has the rest.
- HOST=0.0.0.0 serves other machines, and PORT is 8080 by default. HOSTS lists the names that people call it by, separated by commas, such as temple.example.com. The server refuses any other, apart from an address or a local name such as localhost.
- STET_BEHIND_PROXY=https says that a proxy in front of it handles TLS. With no proxy, as on a local network, set it to `none`. Passwords and cookies then travel unencrypted.
- DATA is the folder that it saves in, which has to be on a disk that lasts. After the first start, set DATA_THERE=1, so that it won't start empty if that disk is missing. Back it up with `out/backup --from FOLDER --to NEW_FOLDER`, and never with cp.
- ADMIN_EMAIL and ADMIN_PASSWORD add an admin. Use a password of your own, and an address that's yours, since its mail can reset the password. If no admin can sign in, a new address adds another.
- SMTP is the mail relay's HOST:PORT, and SMTP_LOGIN is user:password@HOST if it needs a login. MAIL_FROM is the sender's address, and SITE_URL is where a mail's links lead. Without these, nobody can join, reset a password, ask to remove a head or turn reminders on, though any other change to reminders is still taken. Reminders use up to 32 connections at once, and are tried about once a minute while the relay is down.

## The code
The server is in src/ and the page is in site/, and [AGENTS.md](AGENTS.md) says where to find things. The page uses Stet's look, data table, dialogs, drafts, menus, icons and avatars. The month's grid and a year's tiles don't use the data table, since they aren't rows of records. Months and days are picked with plain selects and not the combobox, as those lists are short.
