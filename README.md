# Temple Days

A calendar for a Taoist temple in Tainan, in English and Traditional Chinese. Staff enter each lunar year's months, and post observances and notices. Households follow observances, keep their own days for remembering ancestors, and see what's coming up in both calendars. [NOTES.md](NOTES.md) has the rules and the open questions.

    ADMIN_EMAIL=you@example.com ADMIN_PASSWORD=… stet run --watch    # http://127.0.0.1:8081
    stet prove && stet test

Sign in as that admin and open **Month table**, to enter a year or load the samples. The samples (2025 to 2030, and 18 festivals) haven't been compared with a printed almanac, so check them against the temple's. Anyone can join, with a code that's mailed to them, and `stet run` prints that mail. Admins give roles under **People**, and can demote or disable each other. The tests and `--watch` need Node 22.15 or later.

## What's proved, and what's only tested
| Proved | Only tested |
|-|-|
| No day is in two years, and consecutive years meet exactly. | That a year which fits is accepted. |
| Every date inside the table converts to the other calendar and back unchanged, starting from either. No date outside it converts. | That the months are laid out in the right order, against known dates and a model that counts off the days. |
| In any one year, a missing or doubled day falls where its choices say, and never on a date outside the table. | Gathering those dates into lists, and stopping at a gap in the table. |
| A saved remembrance day can only be opened on behalf of a member of its household. | That no reply hints at one, by comparing what an admin, a neighbor, a removed relative and a visitor are sent with it and without it. |
| Only staff change the month table, observances and notices. | Who is shown each notice, and until when. |
| Only its members change a household or its remembrance days, or invite people to it. The exception is that deleting an observance stops everyone following it. | That only the head removes people, and that someone's invitations go when they do. |
| Nobody gets into a household that already exists without an invitation to their address. | |

That a deleted household or observance leaves no rows behind is checked on every change. Nothing about the page is proved, and its tests read back what it shows. The Chinese is tested as text, but no native reader has reviewed it, and nobody has looked at it in a Chinese font.

Remembrance days are hidden from staff in the app, but they aren't encrypted. Whoever can read the server's disk, its backups or its outgoing mail can get at them.

## The code
- share/lunar.stet, src/almanac.stet and src/yearly.stet are the calendar, with its claims.
- src/state.stet has the saved data and its rules, and src/access.stet says who may see a household's. The other files in src/ export what the screens in site/src/ call.
- site/catalogs/ has the Chinese. `stet build` lists anything that isn't translated.

The page uses Stet's look, data table, dialogs, menus, icons and avatars. The month's grid and a year's tiles don't use the data table, since they aren't rows of records. Months and days are picked with plain selects and not the combobox, as those lists are short.

## Putting it online
Stet's pages are experimental, and `stet doc KNOWN.pages` lists their known bugs.

For a hosting service, run `stet release --verify --target x86_64-linux-gnu` and then `stet deploy docker`, which adds a Dockerfile and out/backup. Ship everything in out/, and give it these settings. `stet doc DEPLOY BACKUPS` has the rest.
- HOST=0.0.0.0 serves other machines, and PORT is 8080 by default. HOSTS lists the names that people call it by, separated by commas, such as notes.example.com or a router's nas.lan or nas.fritz.box. The server refuses any other, apart from an address or a local name such as localhost.
- STET_BEHIND_PROXY=https says that a proxy in front of it handles TLS. With no proxy, as on a local network, set it to `none`. Passwords and cookies then travel unencrypted.
- DATA is the folder that it saves in, which has to be on a disk that lasts. After the first start, set DATA_THERE=1, so that it won't start empty if that disk is missing. Back it up with `out/backup --from FOLDER --to NEW_FOLDER`, and never with cp.
- ADMIN_EMAIL and ADMIN_PASSWORD add an admin. Use an address that's yours, since its mail can reset the password. If no admin can sign in, a new address adds another.
- SMTP is the mail relay's HOST:PORT, and SMTP_LOGIN is user:password@HOST if it needs a login. MAIL_FROM is the sender's address, and SITE_URL is where a mail's links lead.
