# Where My Paintings Hang

This is a web app for a Haitian painters' cooperative that leaves works for sale in hotels, restaurants and shops. It keeps what a venue says apart from what a member saw, and suggests which venue to visit next.

- **Painters** follow their works, hear when one is reported missing or sold, and record each sale and its payments.
- **Members** record what they see when they drop by a venue. Every painter is a member.
- **A venue's contact** says each month whether each work there is on the wall, in storage, gone or sold.
- **Coordinators** are members who invite everyone else. Any of them can demote or disable another.

The page is in Haitian Creole, French and English. No native speaker has read the translations yet.

## Try it
You need Stet, and Node 22.15 or later. Start the app from this folder:

    ADMIN_EMAIL=admin@example.com ADMIN_PASSWORD=a-long-password stet run

Once it says that it's ready, open http://127.0.0.1:8080, and sign in with that address and password. You're now the first coordinator.

1. **Add a venue.** Go to Venues, and press "Add a venue". Name it Hotel Florita, give Jacmel as its town, and save.
2. **Invite its contact.** Go to People, and press "Invite someone". Enter Hal and hal@example.com, choose "Venue contact" and the hotel, and send the invitation. No mail is set up, so its link is printed in your terminal.
3. **Leave a painting.** Go to My paintings, press "Add a painting", give it the title Market, and save. Press "Leave it at a venue", choose the hotel and the day ten days ago, and save. Its page says "10 days unseen".
4. **Confirm it.** Open Hal's link in a private window, choose a password, and sign in as hal@example.com. Press "On the wall", and then "Send the answers". In your own window Market still has 10 days unseen, since only a member's sighting resets them.
5. **Record a visit.** In your own window, go to Next visit and press "Record a visit". Press "Not found", and then "Save the visit".
6. **Read Next visit.** The hotel has 10 days unseen, "1 painting", "1 missing" and "1 contradiction", because the venue says "On the wall" and a member says "Not found". Venues with a contradiction come first, and then those with the most days unseen.

Market is now *flagged*, as a work is whenever it's reported gone, sold or not found. It stays so until a member finds it, or its painter *closes the matter* by saying that it's back, sold, lost or accounted for. NOTES.md has the rules in full.

## Limits
Flags and visits:
- A visit has a day and no hour. A sighting that's saved on the day of a report clears the flag, even if it was made earlier that day. After a "sold", that may leave neither a flag nor a contradiction, though the venue's word still shows.
- A "sold" that the venue takes back reads as missing, and one that turns into "gone" sends no mail.
- Pressing Enter in a checklist's note saves the visit.
- Someone who marks a work afresh, or in another tab, has given a second answer, and both are saved.

Money:
- "It's back with me" cancels a sale for good, along with its debt and any write-off, and gives no warning.
- To correct a sale's currency, or its share to less than what's paid and written off, take those back first. Recording them again dates them that day.
- In French, an amount that's typed as "15 000" is refused. Type "15000".

People and mail:
- Anyone can take another person's name, and the history then shows their entries under it.
- A venue's page names a contact who was invited, even if they never joined.
- A disabled coordinator's invitations work until someone withdraws them from People.
- A new server that's off on its first Monday skips that week's reminders.

Names and searching:
- All paintings doesn't tell apart venues of one name, and its search doesn't find "missing".
- "Cœur" and "Coeur", or "St" and "St.", are different names, so one place can be listed twice. Two venues can't be merged, and each is ranked by its own works.
- Only titles refuse control characters. Names, media and notes take them.

## What's proved
`stet prove --thorough` proves these of the server. The proofs trust Stet's store, and that sign-in finds the right person and role. They say nothing of a call that panics or that the store refuses, or of what an earlier release saved.

- **Days unseen.** While a work is at a venue, only a member's sighting changes the day that it was last seen. It's never left at a venue on a day before a member saw it at another.
- **Flags.** A venue's "gone" or "sold" flags a work. So does a member's "not found", unless a later day's sighting or closing has answered it. Nothing else raises a flag. Only a closing by its painter clears one, or a member's sighting from after the last report. One on the very day of that report counts if it's recorded that day.
- **Who does what.** Only a venue's contact changes its word, and only a member the members' account. Only its painter edits, moves or deletes a work, or changes its sale. Only a coordinator says who speaks for a venue.
- **History.** No entry is changed or removed, and each is saved under its author's account.
- **The ranking.** Every member gets each venue that has works just once, with contradictions first and then by total days unseen. A contradiction is just one of the four kinds in NOTES.md.
- **Answers.** A valid confirmation or visit is accepted, and each answer goes into its work's history as it was sent. An answer is saved at most once under its id, and only if it names its work's present *stay*, which is its time at one venue. A visit is refused if the venue's flags, or a flagged work's history, have changed from those that it was sent with.
- **What a contact sees.** Their checklist has just the works at their venue. It tells nothing of what members found or noted, or of another venue's works, and nor do the reply to their answers or their list of unpaid sales. Each of the 24 members' calls that src/privacy.stet lists gives them the same refusal, whatever is saved. This doesn't cover timing, mail, or when an open page is told to refresh.
- **Money.** The commission is rounded down, and the rest is the painter's share. That's exactly what's paid, plus what's written off, plus what's owed, and none of those is negative. What's paid or written off changes only with an entry in the history, by just its amount. A correction never changes those, or a sale's venue or day. A venue's unpaid sales are just those with something owed, with gourdes and dollars totaled apart.

## What's only tested
`stet test --thorough --scripts` checks the rest, and a few of its tests need Chromium.

- Everything on the page is only tested. That includes the example above, which works it counts as missing or as reported sales, the day that it gives a visit, and what it does after a reload or a lost reply.
- The rule for when a flag is a reported sale is proved, but only tests show that it's given the work's own history. The day since when a work is flagged is only tested.
- Tests show that a painter's or a coordinator's valid request is accepted and saved as it was sent, and that members are shown what's saved. They also show that a work with a history can't be deleted.
- Tests show that each new stay gets an id of its own which gives nothing away, and that accounts, People and the routes for photos tell a contact nothing more.
- It's proved that no new twin of a venue is saved, and no new title with a control character. Which names are twins, and which characters those are, is only tested.
- Today's date in Haiti, when a confirmation is due, mail, accounts, crashes, several people acting at once, and opening earlier releases' data are only tested.

## Reading the code
While you edit, `stet run --watch` serves the app at http://127.0.0.1:8081, and keeps it up to date.

The server is in src/. Start with stay.stet, which has the two accounts of a work, and ranking.stet.

- state.stet has the tables, rules/ says how they may change, with a file for each subject, and access.stet says who may see them.
- confirmations.stet and visits.stet take answers, which round.stet saves. flags.stet reads a flag from a work's history.
- sale.stet has a sale's sums, sales.stet records and corrects them, and debts.stet lists what's unpaid.
- privacy.stet, placement.stet, owing.stet and round_proof.stet are only for proofs.
- The screens are in site/src/, and their tests are src/*_pages.tests. The tests share what's in src/helpers/, and the src/data_before_*/ folders have stores that earlier releases wrote.

The page uses Stet's look, data tables, dialogs, menus, toasts, tooltips, uploads and zoomable. Three parts that might have fitted were left:
- combobox, since a cooperative has a few dozen venues, and a phone's own picker suits those.
- drafts, since it doesn't keep a Map, such as a checklist's answers. site/src/unsaved.stet keeps those.
- tabs, since a painter should see all their works at a glance.

## Putting it online
Back up the data before upgrading from a release whose stays had no ids, since that one can't read what this one saves. A checklist that's open and unsent during that upgrade loses its answers, since they don't say which stay they were for. Stet's pages are experimental.

For a hosting service, run `stet release --verify --target x86_64-linux-gnu` and then `stet deploy docker`, which adds a Dockerfile and out/backup. Ship everything in out/, and give it these settings. `stet doc DEPLOY BACKUPS` has the rest.
- HOST=0.0.0.0 serves other machines, and PORT is 8080 by default. HOSTS lists the names that people call it by, separated by commas, such as notes.example.com or a router's nas.lan or nas.fritz.box. The server refuses any other, apart from an address or a local name such as localhost.
- STET_BEHIND_PROXY=https says that a proxy in front of it handles TLS. With no proxy, as on a local network, set it to `none`. Passwords and cookies then travel unencrypted.
- DATA is the folder that it saves in, which has to be on a disk that lasts. After the first start, set DATA_THERE=1, so that it won't start empty if that disk is missing. Back it up with `out/backup --from FOLDER --to NEW_FOLDER`, and never with cp.
- ADMIN_EMAIL and ADMIN_PASSWORD add a coordinator. Use an address that's yours, since its mail can reset the password. If no coordinator can sign in, a new address adds another.
- SMTP is the mail relay's HOST:PORT, and SMTP_LOGIN is user:password@HOST if it needs a login. MAIL_FROM is the sender's address, and SITE_URL is where a mail's links lead.
