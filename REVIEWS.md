# Reviews

## 2027-01-08, at 9cd0081

### What was tried
- **The built server:** a visitor, a contact, another member and a coordinator at a painter's sale; the limits of prices and days; 16 payments and corrections at once; a repeated payment, also after a kill; ADMIN_EMAIL set to a member's address; and a kill with 500 mails waiting and one address failing. With 3,000 works at one venue, no call took over about 0.2 s. Nothing went wrong there.
- **The page, in scenes:** forms that go out of date while open, lost, late and repeated requests, reloads, signing out with unsaved answers, 261 works on a checklist, 61 unpaid sales, and several reports on one day.
- **The page, in Chromium at a phone's width:** amounts in French and Creole, a photo of 6,000 by 4,000 pixels, signing out, and bugs 1 and 2.

In what follows, Ann is the painter, Bo is another member and Hal is the hotel's contact.

### Bugs
**1. A missing work is shown as sold, if its "sold" was answered on the same day.**
- Input: on March 10, Hal says that Ann's work is sold for 15,000 gourdes. That day Bo sees it on the wall, and the flag goes. Later that day Bo records "not found". It's the same if Ann marks it as accounted for, in place of the sighting.
- Right answer: "Missing since Mar 10", and 1 missing. NOTES.md shows a flag as a reported sale only while no sighting or closing has answered the "sold". This one was answered, and the new flag is Bo's.
- What it did: Ann was mailed "A painting is missing", but My paintings has "Missing 0" and "Reported sales 1". The work's page says "Reported sold for 15,000 HTG. Flagged since Mar 10, 2027." It still did after another "not found" on March 25.

**2. A price that a contact typed in gourdes is saved in dollars.**
- Input: Hal presses "Sold" and types 15000, beside a currency that already says "Gourdes". Before he sends his answers, Ann edits the work's asking price to 120 US dollars. Hal presses "Send the answers".
- Right answer: "Sold for 15,000 HTG", as he filled it in, or else a stop that tells him of the change. Ann's edit shouldn't alter the venue's word (rule 3).
- What it did: his currency turned to "US dollars" with no notice, and the venue's word was saved as 15,000 dollars in his name. That stays in the history, and Ann's form for the sale offers 15,000 dollars.

**3. A checklist that was saved comes back as unsaved, and is saved twice.**
- Input: Hal marks a work as on the wall and sends it. The server saves it, but its reply is lost, and the tab is reloaded. A minute later he presses "Send the answers". A member's "Save the visit" does the same.
- Right answer: one entry in the history. That's what he gets within 5 seconds of the reload, with "Your earlier try was saved, so this one wasn't sent."
- What it did: after the minute, the warning about the earlier try had gone by itself, and the list still said "1 of 1 answered". The press added a second entry, which can never be removed.

### For the owner to decide
Each of these was seen. README.md or NOTES.md gives the first six, so they may be deliberate.
- **A coordinator who's disabled can get back in.** One invited a second address as a coordinator, and was disabled. The link still worked, and the new account disabled the first coordinator. Should disabling someone end their invitations?
- **A false "sold" can leave no warning.** A sighting on the same day leaves neither a flag nor a contradiction. One on a later day puts the venue first, but only until the venue says "sold" again.
- **A "sold" that the venue takes back reads as missing.** After "sold" on March 1 and "on the wall" on March 3, the page says "Missing since Mar 1", though nobody said that the work was missing.
- **A correction brings back a debt that was written off.** With the whole share of a sale for 1,500 at 30% written off, correcting it to 15,000 makes 9,450 owed.
- **An overpaid sale can't be recorded.** With 7,000 paid, a price of 10,000 can't be corrected to 1,000, or to dollars, unless a real payment is taken back. NOTES.md has both as open questions.
- **Nobody can settle for a painter who's disabled.** The venue's list goes on showing what it owes them, and a coordinator can't record a payment.
- **A sale's commission can change while its form is open.** Ann's form had 30%, and she typed 10000. Bo changed the hotel's commission to 50%, and her field followed. "Save" went through with no stop, so 5,000 was owed and not 7,000. She can correct it if she notices.
- **In French, an amount can't be typed as the page writes it.** The page shows "10 000 HTG", and refuses "15 000" with "Saisissez un nombre entier." English and Creole take their own "15,000".
- **A photo's transparent parts turn black,** as in a PNG that's been cut out from its background.
