# Where My Paintings Hang

A web app for a Haitian painters' cooperative that leaves works for sale in hotels, restaurants and shops. It keeps what a venue says apart from what a member saw, and suggests where to go next.

- **Painters** follow each of their works, and are mailed if one is reported missing.
- **Members** get the venues in order, with contradictions first and then by total days unseen, and a checklist for each visit.
- **A venue's contact** sees only the works left there, and is reminded to confirm them each month.
- **Coordinators** invite everyone. Any of them can demote or disable another.

The page is in Haitian Creole, French and English. No native speaker has read the translations yet.

    ADMIN_EMAIL=you@example.com ADMIN_PASSWORD=… stet run --watch

Open http://127.0.0.1:8081, and sign in with those as the first coordinator. Add a venue, and invite people from People. With no mail settings, each mail is printed. This and `stet test` need Node 22.15 or later, and one test needs Chromium.

## What's proved
For every mutation, taking the store's own code on trust:
- A venue's confirmation never changes the day that a member last saw a painting. While the work stays out, only a member's sighting does.
- A report that a work is gone flags it, unless a member has seen it since that day. The flag only goes with a member's sighting that's no older than the last report, or when its painter closes the matter.
- Only a venue's own contact changes what it says, and only a member changes what members found.
- Only its painter edits, moves or deletes a work. Only a coordinator says who speaks for a venue.
- A work isn't left on a day before a member's visit saw it at another venue. That's asked as a stay begins, and not of those that were already saved.
- No entry in a history is changed or removed, and each is added in the caller's name.

For single functions:
- A sighting brings the day last seen up to its own, and clears a flag from any earlier day.
- Two accounts contradict just when one has the work gone and the other doesn't, or when one says the wall and the other storage, at most 7 days apart. Nothing else puts a venue ahead of one with more days unseen. Keeping the members' latest visit as their account is only tested.
- A venue's total is the sum of its paintings' days unseen. The ranking has each venue with paintings just once, with contradictions first and then by that total. Gathering a venue's paintings, and finding today's date in Haiti, are only tested.
- A history's order has each entry just once. Whatever was recorded after a work was left, back, sold or lost comes above that entry, and whatever was recorded before comes below it. Between two such entries, the latest day is on top. That the page then has the work at one venue at a time, and begins where it is now, is only tested.
- The sighting that limits the day of leaving is a member's latest at any other venue. That the refusal names it, and that its own day is accepted, are only tested.
- The function that opens a painting for a contact gives none that isn't at their venue. The compiler checks that the only other ways into a painting are the members' and the rules'.

## What's only tested
- That no reply tells a contact what members found, or what's at another venue.
- That a valid report is accepted, and saved with the answers that were sent.
- Screens that are out of date, two people acting at once, lost replies and crashes.
- Accounts, mail, photos, and everything on the page.

## Reading the code
NOTES.md has the rules and the open questions. In src/, start with stay.stet, which has the two accounts of a painting, and ranking.stet. state.stet and painting_rules.stet say how saved data may change, and access.stet who may see it. The screens are in site/src/, and their tests are src/*_pages.tests.

The page uses Stet's look, data tables, dialogs, menus, toasts, tooltips, uploads and zoomable. Two parts that might have fitted were left:
- combobox, since a cooperative has a few dozen venues, and a phone's own picker suits those.
- tabs, since a painter should see all their works at a glance.

## Putting it online
Stet's pages are experimental, and `stet doc KNOWN.pages` lists their known bugs.

For a hosting service, run `stet release --verify --target x86_64-linux-gnu` and then `stet deploy docker`, which adds a Dockerfile and out/backup. Ship everything in out/, and give it these settings. `stet doc DEPLOY BACKUPS` has the rest.
- HOST=0.0.0.0 serves other machines, and PORT is 8080 by default. HOSTS lists the names that people call it by, separated by commas, such as notes.example.com or a router's nas.lan or nas.fritz.box. The server refuses any other, apart from an address or a local name such as localhost.
- STET_BEHIND_PROXY=https says that a proxy in front of it handles TLS. With no proxy, as on a local network, set it to `none`. Passwords and cookies then travel unencrypted.
- DATA is the folder that it saves in, which has to be on a disk that lasts. After the first start, set DATA_THERE=1, so that it won't start empty if that disk is missing. Back it up with `out/backup --from FOLDER --to NEW_FOLDER`, and never with cp.
- ADMIN_EMAIL and ADMIN_PASSWORD add a coordinator. Use an address that's yours, since its mail can reset the password. If no coordinator can sign in, a new address adds another.
- SMTP is the mail relay's HOST:PORT, and SMTP_LOGIN is user:password@HOST if it needs a login. MAIL_FROM is the sender's address, and SITE_URL is where a mail's links lead.
