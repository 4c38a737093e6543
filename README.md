# Where My Paintings Hang

A web app for a Haitian painters' cooperative that leaves works for sale in hotels, restaurants and shops. It keeps what a venue says apart from what a member saw, and suggests where to go next.

- **Painters** follow each of their works, and are mailed when someone else's report flags one as missing, or a venue reports a sale. They record each sale and its payments, correct a sale that was typed wrong, and see what they're still owed.
- **Members** get the venues in order, with contradictions first and then by total days unseen, a checklist for each visit, and what each venue owes.
- **A venue's contact** sees only the works left there and its unpaid sales. They're reminded each month to say whether each work is on the wall, in storage, gone or sold.
- **Coordinators** invite everyone. Any of them can demote or disable another.

The page is in Haitian Creole, French and English. No native speaker has read the translations yet.

    ADMIN_EMAIL=you@example.com ADMIN_PASSWORD=… stet run --watch

Open http://127.0.0.1:8081, and sign in with those as the first coordinator. Add a venue, and invite people from People. With no mail settings, each mail is printed. This and `stet test` need Node 22.15 or later, and a few tests need Chromium.

## Limits
Flags and visits:
- A visit has a day and no hour. A sighting that's saved on the day of a report clears the flag, even if it was made earlier that day. After a "sold", that may leave neither a flag nor a contradiction, though the venue's word still shows.
- A "sold" that the venue takes back reads as missing, and one that turns into "gone" sends no mail.
- Pressing Enter in a checklist's note saves the visit.
- Someone who marks a work afresh, or in another tab, has given a second answer, and both are saved.

Money:
- "It's back with me" cancels a sale for good, along with its debt and any write-off, and gives no warning.
- To correct a sale's currency, or its share to less than what's paid and written off, take those back first. Recording them again dates them that day.
- In French, an amount that's typed as "15 000" is refused. Type "15000".

People and mail:
- Anyone can take another person's name, and the history then shows their entries under it.
- A venue's page names a contact who was invited, even if they never joined.
- A disabled coordinator's invitations work until someone withdraws them from People.
- A new server that's off on its first Monday skips that week's reminders.

Names and searching:
- All paintings doesn't tell apart venues of one name, and its search doesn't find "missing".
- "Cœur" and "Coeur", or "St" and "St.", are different names, so one place can be listed twice. Two venues can't be merged, and each is ranked by its own works.
- Only titles refuse control characters. Names, media and notes take them.

## What's proved
The proofs are about the server. What the page shows, and that it sends what someone filled in, are only tested. The proofs trust the store's own code, and that sign-in finds the right person and role. They say nothing of a call that panics, or that the store refuses, as when its disk is full.

A *stay* is a work's time at one venue. A *sighting* is a member's visit that saw the work, on the wall or in storage. A painter *closes a matter* by saying that the work is back, sold, lost or accounted for.

**Of every change,** and checked again as each is saved. Data that an earlier release saved may not meet these rules.
- A work's days start on the day that it's left, or on the day that a member last saw it if that's later. While it stays out, only a member's sighting changes the day that it was last seen, and never to an earlier one.
- A venue's report that a work is gone or sold flags it. So does a member's "not found", unless the work has been seen on a later day, or its painter last closed a matter in that stay on a later day. Nothing else raises a flag, or changes the days of its first and last reports. A member's visit never reports a sale.
- The flag only goes when its painter closes the matter, or with a member's sighting from after the last report. One on the very day of that report has to be recorded that day, by the server's clock.
- Within a stay, a venue's account is its last confirmation, and the members' is their latest visit, by the day that it was made. Only a venue's own contact changes the first, and only a member the second. A sighting only replaces a "not found" of its own day if it's recorded that day.
- Only its painter edits, moves or deletes a work. Only members change a venue, and nobody deletes one. Only a coordinator says who speaks for a venue, or changes someone else's name.
- No work is given a title that has a control character. Which characters those are is only tested, and so is that other titles are accepted.
- The receipt for a checklist's answer is only written by whoever gave it, and is never removed.
- No venue is added as the twin of another, or changed into one. Which spellings make twins is only tested, and so is that other names are accepted.
- A work isn't left on a day before a member's visit saw it at another venue.
- No entry in a history is changed or removed. That a work with a history can't be deleted, which would hide that history, is only tested.
- Each entry is in its author's name, and for no day after today. It names the venue where the work is or has just been, if any. A payment, a write-off, a taking back or a correction names none.
- A work comes to a venue or goes from one only with an entry that says so, and never goes straight to another.
- Only a work's painter corrects its sale, or changes it or what's owed for it in any other way.
- A sale at a venue begins with an entry that has its venue, day, price, currency and commission. Its venue, its day and the time that it was recorded never change. What's paid or written off changes only with an entry, by just that entry's amount and in the sale's currency.
- A sale's price, currency and commission only change with a correction's entry that has the new ones. Such an entry changes at least one of them, and no payment or write-off. The currency never changes while a payment or a write-off stands.
- A sale only ends when its work is marked as back, and never while a payment stands.

**Of what a contact is sent:**
- Their checklist has each work that's at their venue just once, and no other.
- The checklist, the photo that's picked for them and the reply to their answers depend on nothing saved but their venue, people's names, which of their own answers have been saved, and these facts about each work that's there: its id, painter, details, photo, stay's id, day of leaving and the venue's own last word. That goes for refusals too. So none tells what members found or wrote, or anything of a work that's elsewhere. That a stay's id itself gives nothing away is only tested.
- When they ask which answers were saved, they learn only of their own.
- Their unpaid sales depend on nothing saved but their venue, people's names, and these facts about each sale that it still owes for: the work's id, painter and title, when it was recorded, its terms and what's owed. So they tell nothing of a note, of another venue's sale, or of one that's settled or cancelled.
- If they try any of the 24 calls for members that src/privacy.stet lists, they get the same refusal, whatever is saved.
- None of this covers what they could learn from timing, from mail, or from when an open page is told to refresh.

**Of the next visit:**
- Every member gets the ranking. It has each venue that has works just once, with contradictions first, then by total days unseen, and then by the venue's id.
- A venue's total, and its counts of works, contradictions and flags, come from just the works that are there. So does its list of works.
- Only a contradiction puts a venue ahead of one with more days unseen. A work has one in just these cases, going by each side's latest account:
  - One side has it on the wall or in storage, and the other has it gone or not found.
  - One has it on the wall and the other in storage, at most 7 days apart.
  - The venue says "sold", and a member saw it on a later day.
  - The venue says "gone", and no member has reported on that stay.
- A venue whose latest word on a work is "gone" comes before every venue that has no contradiction, unless the members' account is "not found".

**Of a confirmation or a visit:**
- A contact's answers are accepted if there are any, none has been saved before, and they're for different works at their venue, each in its present stay. So are a member's for the venue that they visited, if the day has come, each work was there by then and no answer is "sold".
- But a visit is refused if its checklist is out of date: a work there has gained or lost a flag, or a flagged work has a new entry.
- Each answer goes into its work's history as it was sent.
- An answer is only saved if it names its work's present stay. That each new stay gets an id of its own is only tested.
- An answer is saved at most once: it leaves a receipt under its id, and one that has a receipt is refused. Someone who asks about their answers is told just those that have one. That the page keeps each answer's id through a reload, and gives a changed answer a new one, is only tested.

**Of a sale's money:**
- The commission is the price's percentage, rounded down. The share is the rest, and is at least 1.
- The share is exactly what's paid, plus what's written off, plus what's owed, and none of those is negative. The figures for a work's page add up in the same way. That each is the right one, so that a write-off isn't given as paid, is only tested.
- A payment or a write-off is allowed just when it's no more than what's owed. One can be taken back just when it still stands, and its amount is then owed again.
- A correction is allowed just when it changes something, the new share covers what's paid and written off, and none of that stands in another currency. What's owed then changes by just as much as the share.
- The last two rules are proved of the sale's own sums. That a painter's request reaches them with the amount, the terms or the payment that was sent is only tested, and so is that a payment stays taken back.
- A venue's unpaid sales are just those with something owed, each once. Finding a painter's, and that each screen gets the right list, are only tested.
- A list of unpaid sales has each one's day, price, currency, percentage and what's owed, and totals gourdes and dollars apart. The names in it, and the commission as a sum of money, are only tested.
- Such a list goes by day, and then by the time that each sale was recorded. A correction changes neither. That a new sale is given the right time is only tested.

**Of single functions:**
- A sighting brings the day last seen up to its own. It clears a flag whose last report is from an earlier day, or from the same day if the sighting is recorded that day.
- A flag reads as a reported sale just when the venue's latest word is "sold", and nothing has answered it. It's answered by a closing that was recorded after it, by a sighting from a later day, or by one from its own day that was recorded after it that day. That this is given the work's own history, and that the pages go by it, are only tested.
- A history's order has each entry just once. Whatever was recorded after a work was left, back, sold or lost comes above that entry, and whatever was recorded before comes below it. Between two such entries, the latest day is on top. That the page then has the work at one venue at a time, and begins where it is now, is only tested.
- The earliest day that a work can be left comes from its latest sighting at any other venue. That the refusal names that sighting, and that its day is accepted, are only tested.

The compiler checks that only members, the rules, the reminders and a contact's four calls above can look inside a painting, and that no change skips its proof.

## What's only tested
- That the other routes tell a contact nothing: accounts, People, the names of a venue's contacts, and uploading or sending a photo's bytes.
- Finding today's date in Haiti, which the rules and the mutations share, and that venues' ids are in the order that they were added.
- That members are shown each work's days, flag and accounts as they're saved, the day since when it's missing, every venue in the directory, and all of their own works.
- That a painter's valid request is accepted, and saved as it was sent. The same goes for a coordinator's, such as moving a contact to another venue.
- Whole stays, with late visits, reported sales and closed matters, against a model that keeps every report. A sale's payments, write-offs, corrections and cancellings, against one that keeps running totals.
- What the forms for a sale and its correction start with, the days that a sale has waited, and which venues are listed below the ranking.
- That an earlier release's data opens, with its venues, twins, flags, sales, titles and histories. The src/data_before_*/ folders have small stores for that.
- The day that the page gives a visit, and that it sends the flags as they were at the first answer.
- Whole rounds of a checklist, with new stays, lost signals, lost replies and reloads, against a model of what was said.
- That each form saves a price with the currency and commission that stood beside it, and that every screen fits 320 pixels in each language.
- Other screens that are out of date, two people acting at once, reloads, lost replies and crashes.
- When a confirmation is due, accounts, mail, photos, and everything on the page.

## Reading the code
NOTES.md has the rules. In src/, start with stay.stet, which has the two accounts of a painting, and ranking.stet. sale.stet has a sale's sums, sales.stet records and corrects them, and debts.stet lists what's unpaid. state.stet and painting_rules.stet say how saved data may change, and access.stet who may see it. privacy.stet, placement.stet and round_proof.stet are only for proofs. The screens are in site/src/, and their tests are src/*_pages.tests.

The page uses Stet's look, data tables, dialogs, menus, toasts, tooltips, uploads and zoomable. Three parts that might have fitted were left:
- combobox, since a cooperative has a few dozen venues, and a phone's own picker suits those.
- drafts, since it doesn't keep a Map, such as a checklist's answers. site/src/unsaved.stet keeps those.
- tabs, since a painter should see all their works at a glance.

## Putting it online
Back up the data before upgrading from a release whose stays had no ids, since that one can't read what this one saves. A checklist that's open and unsent during that upgrade loses its answers, since they don't say which stay they were for. Stet's pages are experimental, and `stet doc KNOWN.pages` lists their known bugs.

For a hosting service, run `stet release --verify --target x86_64-linux-gnu` and then `stet deploy docker`, which adds a Dockerfile and out/backup. Ship everything in out/, and give it these settings. `stet doc DEPLOY BACKUPS` has the rest.
- HOST=0.0.0.0 serves other machines, and PORT is 8080 by default. HOSTS lists the names that people call it by, separated by commas, such as notes.example.com or a router's nas.lan or nas.fritz.box. The server refuses any other, apart from an address or a local name such as localhost.
- STET_BEHIND_PROXY=https says that a proxy in front of it handles TLS. With no proxy, as on a local network, set it to `none`. Passwords and cookies then travel unencrypted.
- DATA is the folder that it saves in, which has to be on a disk that lasts. After the first start, set DATA_THERE=1, so that it won't start empty if that disk is missing. Back it up with `out/backup --from FOLDER --to NEW_FOLDER`, and never with cp.
- ADMIN_EMAIL and ADMIN_PASSWORD add a coordinator. Use an address that's yours, since its mail can reset the password. If no coordinator can sign in, a new address adds another.
- SMTP is the mail relay's HOST:PORT, and SMTP_LOGIN is user:password@HOST if it needs a login. MAIL_FROM is the sender's address, and SITE_URL is where a mail's links lead.
