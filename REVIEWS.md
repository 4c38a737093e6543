# Reviews

## 2027-01-08, at 9cd0081

### What was tried
- **The built server:** a visitor, a contact, another member and a coordinator at a painter's sale; the limits of prices and days; 16 payments and corrections at once; a repeated payment, also after a kill; ADMIN_EMAIL set to a member's address; and a kill with 500 mails waiting and one address failing. With 3,000 works at one venue, no call took over about 0.2 s. Nothing went wrong there.
- **The page, in scenes:** forms that go out of date while open, lost, late and repeated requests, reloads, signing out with unsaved answers, 261 works on a checklist, 61 unpaid sales, and several reports on one day.
- **The page, in Chromium at a phone's width:** amounts in French and Creole, a photo of 6,000 by 4,000 pixels, signing out, and bugs 1 and 2.

In what follows, Ann is the painter, Bo is another member and Hal is the hotel's contact.

### Bugs
**1. A missing work is shown as sold, if its "sold" was answered on the same day.**
- Input: on March 10, Hal says that Ann's work is sold for 15,000 gourdes. That day Bo sees it on the wall, and the flag goes. Later that day Bo records "not found". It's the same if Ann marks it as accounted for, in place of the sighting.
- Right answer: "Missing since Mar 10", and 1 missing. NOTES.md shows a flag as a reported sale only while no sighting or closing has answered the "sold". This one was answered, and the new flag is Bo's.
- What it did: Ann was mailed "A painting is missing", but My paintings has "Missing 0" and "Reported sales 1". The work's page says "Reported sold for 15,000 HTG. Flagged since Mar 10, 2027." It still did after another "not found" on March 25.

**2. A price that a contact typed in gourdes is saved in dollars.**
- Input: Hal presses "Sold" and types 15000, beside a currency that already says "Gourdes". Before he sends his answers, Ann edits the work's asking price to 120 US dollars. Hal presses "Send the answers".
- Right answer: "Sold for 15,000 HTG", as he filled it in, or else a stop that tells him of the change. Ann's edit shouldn't alter the venue's word (rule 3).
- What it did: his currency turned to "US dollars" with no notice, and the venue's word was saved as 15,000 dollars in his name. That stays in the history, and Ann's form for the sale offers 15,000 dollars.

**3. A checklist that was saved comes back as unsaved, and is saved twice.**
- Input: Hal marks a work as on the wall and sends it. The server saves it, but its reply is lost, and the tab is reloaded. A minute later he presses "Send the answers". A member's "Save the visit" does the same.
- Right answer: one entry in the history. That's what he gets within 5 seconds of the reload, with "Your earlier try was saved, so this one wasn't sent."
- What it did: after the minute, the warning about the earlier try had gone by itself, and the list still said "1 of 1 answered". The press added a second entry, which can never be removed.

### For the owner to decide
Each of these was seen. README.md or NOTES.md gives the first six, so they may be deliberate.
- **A coordinator who's disabled can get back in.** One invited a second address as a coordinator, and was disabled. The link still worked, and the new account disabled the first coordinator. Should disabling someone end their invitations?
- **A false "sold" can leave no warning.** A sighting on the same day leaves neither a flag nor a contradiction. One on a later day puts the venue first, but only until the venue says "sold" again.
- **A "sold" that the venue takes back reads as missing.** After "sold" on March 1 and "on the wall" on March 3, the page says "Missing since Mar 1", though nobody said that the work was missing.
- **A correction brings back a debt that was written off.** With the whole share of a sale for 1,500 at 30% written off, correcting it to 15,000 makes 9,450 owed.
- **An overpaid sale can't be recorded.** With 7,000 paid, a price of 10,000 can't be corrected to 1,000, or to dollars, unless a real payment is taken back. NOTES.md has both as open questions.
- **Nobody can settle for a painter who's disabled.** The venue's list goes on showing what it owes them, and a coordinator can't record a payment.
- **A sale's commission can change while its form is open.** Ann's form had 30%, and she typed 10000. Bo changed the hotel's commission to 50%, and her field followed. "Save" went through with no stop, so 5,000 was owed and not 7,000. She can correct it if she notices.
- **In French, an amount can't be typed as the page writes it.** The page shows "10 000 HTG", and refuses "15 000" with "Saisissez un nombre entier." English and Creole take their own "15,000".
- **A photo's transparent parts turn black,** as in a PNG that's been cut out from its background.

## 2027-01-08, at 297173a

This review looked where the one above didn't. The code is the same, so that one's three bugs still stand, and aren't repeated here.

### What was tried
- **Accounts:** invitation and reset links, a session that ends during a checklist and is followed by the same person's or another's, Back after signing out, two coordinators who disable each other at once, odd addresses, and ADMIN_EMAIL set to a disabled or an invited account.
- **Mail and reminders:** a relay that's down and comes back, and a server that's off on its first Monday.
- **Checklists and forms, in scenes:** a work that goes and comes back while a checklist is open, a change of language or a server's restart partway through one, minutes of lost replies, and amounts such as "15.000" in each language.
- **Chromium, against the built server:** the longest names and largest sums at 320 pixels in each language, typing a visit's day, searching and filtering All paintings, and photos that are turned sideways, cut short, empty or replaced. 1,500 random steps, in scenes, gave no panic.
- **Not tried:** a release, or a backup and its restoring.

As above, Ann is the painter, Bo is another member and Hal is the hotel's contact.

### Bugs
**1. An unsent answer about one stay comes back, and is saved in the next.**
- Input: the hotel has Ann's "Market" and "Drums". On March 1, Hal marks Market as "Gone", with the note "Ann took it home", and leaves the tab open without sending. Ann records that it's back with her, so it goes from his list, which says "0 of 1 answered". On March 21 she leaves it at the hotel again. Hal marks Drums as on the wall, and sends.
- Right answer: only Drums is confirmed. NOTES.md says that both accounts start afresh when a work is left, and Hal has said nothing of this stay.
- What it did: Market came back to his list with "Gone" already chosen, and that was saved as his word of March 21. The work is "Missing since Mar 21, 2027" and a contradiction, Ann was mailed, and the entry can't be removed.
- A member's visit does the same. Bo's "On the wall" of March 1 was saved as a sighting on March 21, so the work read "Seen today" and not "15 days unseen", in a stay that began on March 6. Rule 2 lets only a member who sees it reset those days.

**2. Choosing a language on "Choose a password" makes a good link fail.**
- Input: Ann opens her new invitation, which comes up in English. She presses "Kreyòl", under the form, and then types a password and saves it. It's the same with a link for a forgotten password, and with "Français" or "English".
- Right answer: her password is set. The link is unused, and an invitation says that it lasts a week.
- What it did: it refused, with "Lyen sa a sèvi deja, oswa li ekspire" (this link has been used or has expired). She asked for a new link, as the form offers, and was told that one was on its way. None was sent, since the first was under ten minutes old. Opening the first mail's link again does work, but she has just been told that it's dead.

**3. A new server that's off on its first Monday skips that week's reminders.**
- Input: the server is first started on Monday at 4 in the morning, and is given a work that has been at the hotel for 60 days, unconfirmed. It's off from before 9 until Tuesday at 10, or Wednesday at 10.
- Right answer: one reminder to Hal as it starts. NOTES.md has him mailed on Monday "or when the server next starts if it's off then". He does get it after a like outage in the second week.
- What it did: it sent nothing in the three days after it started again. This only happened when the server had never yet been running at 9.

All three were seen in scenes. Bug 2, and Hal's part of bug 1, were also seen in Chromium against the built server.

### For the owner to decide
Each of these was seen. README.md or NOTES.md gives the first three, so they may be deliberate.
- **"It's back with me" cancels a debt without saying so.** It's the only choice under a sold work's "Change its status". With 10,504 gourdes owed, the form mentioned neither the sale nor the money, and saving it left nothing owed, for good.
- **A painter isn't mailed when a "sold" turns into "gone".** After "sold" on March 1 and "gone" on March 3, the work is missing, but Ann's only mail says that it was sold.
- **One place under two spellings is visited too late.** "Sacré-Cœur" and "Sacre Coeur", in one town with 40 days each, both ranked below a shop with 60. They can't be merged.
- **A contact who never joined looks like one who did.** Hal's invitation expired unused, so he's never reminded. The venue's page still names him as its contact, and only People shows otherwise.
- **Anyone can take another person's name, and the history follows.** Bo cleared a flag on Ann's work with a sighting, and renamed himself "Ann". The entry then read "Seen on the wall, Ann", just like one of hers. A contact can call himself "Coordinator". Is that what rule 7 means by "in its author's name"?
- **Enter in a checklist's note saves the whole visit.** With one of two works answered, it saved that one and left the screen, with no chance to check the day.
- **Venues with the same name in different towns aren't told apart in All paintings.** Its "Where" filter gave one "Hotel" for the works in Jacmel and in Cap-Haïtien.
- **Two small things on the page.** Searching All paintings for "missing" finds nothing, though a row says "Missing". At 320 pixels, the button to add a photo makes a work's page scroll sideways, in English and Creole.
