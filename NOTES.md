# Notes

## Rules that must always hold
Who may see and do what:
- A **visitor** sees only the sign-in form. Nobody joins without an invitation.
- A **venue's contact** sees only the works that are with their venue now, and its own unpaid sales. Nobody else speaks for the venue. They never see what members found, or any note, so their word is their own.
- A **member** sees every work, its history, its sale and every venue. They add and correct venues, set their commissions, and record what they see on a visit.
- A **painter** is the member who added a work. Only they can change its details, leave it at a venue, close a matter, correct its sale or change what's owed for it. Nobody does so for them, even if they have left or died.
- A **coordinator** is a member who also invites people, gives them roles and disables them.

What always holds:
1. **Days unseen.** While a work is at a venue, only a member who sees it resets its days. The venue's word doesn't, and nor does looking and not finding it.
2. **Raising a flag.** A work is flagged when its venue says that it's gone or sold, or a member can't find it. But a "not found" raises no flag, and changes no day of one, if the work was seen on a later day, or a matter of that stay was closed on a later day.
3. **Clearing a flag.** A flag stays until its painter closes the matter, or a member sees the work after the last report. A sighting on the very day of that report counts only if it's recorded that day.
4. **Reading a flag.** A flag is a reported sale while the venue's latest word is a "sold" that no sighting or closing has answered. Otherwise the work is missing. Either way, the flag dates from its first report that nothing has answered.
5. **Contradictions.** A contradiction is between the venue's latest word and the members' account, so time alone neither makes nor ends one. There are just four kinds:
   - One side has the work on the wall or in storage, and the other has it gone or not found, however far apart.
   - One has it on the wall and the other in storage, at most 7 days apart, going by the day of the visit.
   - The venue says "sold", and the members' account is a sighting from a later day.
   - The venue says "gone", and no member has reported on that stay.
6. **The ranking.** Venues that have a contradiction come first. Within each group, the most days unseen in total come first, and then the venue that was added first. Flags and debts don't count, and a venue with no works isn't ranked.
7. **History.** A work's history is never rewritten, and each entry is in its author's name. It never shows the work at two venues at once, and its top entry belongs to where the work is now.
8. **Leaving a work.** It can't be left on a day before a member saw it, on the wall or in storage, at another venue.
9. **Answers.** A checklist's answer is saved at most once, and only in the stay that it was given for.
10. **What's owed.** Nothing is owed until the painter records a sale, whatever the venue says. Until it's cancelled, its share is exactly what's paid, plus what's written off, plus what's owed, and none of those is negative. Later changes to the venue or the work don't alter it, and the work can't be marked as back while a payment stands.
11. **Corrections.** A correction changes a sale's price, currency or commission, and never its venue, its day, its order among other sales, or any payment or write-off. So it's refused if the new share is less than those that stand, or if it changes the currency while any stands.
12. **Currencies.** Gourdes and dollars are never added together. A price is saved with the currency and any commission that stood beside it when it was typed, unless the person typing changes them.

## Other rules
Stays and visits:
- A day is a calendar day in Haiti, wherever the reader is.
- A work goes back to its painter before it goes to another venue. It can't be left on a future day, or before 1990. A leaving that rule 8 refuses is told the latest such sighting's day, which is itself allowed, and its venue, which is the later stay's if two share the day.
- Leaving a work counts as seeing it, so its days start then, or at a later sighting if it's left at the same venue again with an earlier day. Both accounts start afresh either way.
- A visit is dated the day of its first answer, unless the member enters another. Once an answer has gone with its stay, it's the day of the first that's left.
- A visit may be recorded late, and always goes into the history. The members' account is their latest visit by its day, and of two on one day the last to be recorded. But a sighting that's recorded after its day never replaces a "not found" of that day, though it counts for the days unseen.
- A painter closes a matter by saying that the work is back, sold, lost or accounted for. The last leaves it at its venue, with its days and any contradiction.
- A sold or lost work can be marked as back. A work can only be deleted while it has no history.
- A history shows one stay after another, with the last to be recorded on top, whatever their days. Within a stay, entries go by their day and then by when they were recorded. An entry made between two stays comes between them.

Checklists:
- A venue is due to confirm a work 30 days after it last did, or after the work was left.
- A confirmation or a visit may leave works out. If any of its answers is refused, none is saved.
- A venue's "sold" needs a price and a currency, with the limits of a work's price. The currency starts as the work's, as it is when "Sold" is first pressed. A visit has no such answer.
- Unsaved answers outlast a reload in their tab. They go when the person leaves the screen, closes the tab or signs out.
- An unsaved answer goes, with its note and price, when its work's stay ends, even if the work is left there again that day. A page that hadn't heard is stopped once, and keeps its other answers.
- Answers that were saved with no reply come off the checklist as soon as the page finds that out. It says so until more are sent, or the person leaves the screen. Changing an answer in any way, even its note, makes it a new one.

Sales:
- A venue's commission is a whole percentage from 0 to 99, and starts at 0.
- A sale at a venue needs a price, a currency and a commission. The form offers the venue's commission, and its price if its latest word is "sold", or else the work's own. Nothing is owed for a work that's sold from home, or for a sale that was saved without a price.
- The form for a sale or a correction follows changes made elsewhere until one of its terms is typed in. A payment's amount is cleared if its sale changes currency before it's saved.
- A sale is dated the day that its painter records it, and its days waiting always count from then.
- A payment is a whole amount in the sale's currency, from 1 up to what's owed. "Already paid" records one for the whole share, and the form's note goes with the sale. A write-off is for all that's owed. Either can be taken back once, and its amount is owed again.
- Any sale that has terms and isn't cancelled can be corrected, paid or not, within the limits of a new sale. A correction has to change something. One that raises a settled sale's share makes it unpaid again, even if the rest had been written off.
- Each payment, write-off, taking back and correction is an entry in the history, dated that day and naming no venue. A correction's entry has the new terms. One from a screen that's out of date is refused.
- Lists of unpaid sales have the oldest first, and within a day the first to be recorded. They give a work's title as it is now. A contact sees each one's title, painter, day, price, commission and what's owed, but not how much of the rest was paid or written off.
- Next visit gives each venue's totals owed. Those that owe but have no works come below the ranking, in the order that they were added.

People, venues and works:
- An invitation or a link for a forgotten password works once, whatever languages are chosen on the way.
- A contact speaks for one venue, and a venue may have several. A member who has paintings can't be made a contact.
- Two venues are twins if their names, and their towns too, differ only in case, accents, spaces, hyphens, dashes or apostrophes, straight or curly. Adding a twin is refused, and so is any correction that makes a new one. Spelling is shown as typed, and a venue is never deleted.
- A new or changed title can't have a control character, such as a line break, a tab or a NUL, or Unicode's line or paragraph separator.
- The page shrinks a photo to 1,200 pixels, which also drops where it was taken. The server takes any picture of up to 3 MB as it comes.
- Every screen and form fits a phone that's 320 pixels wide, in each language, with its buttons and currencies in full. Only a table may scroll sideways.

Mail:
- A contact is mailed at 9 each Monday while a confirmation is due, or when the server next starts if it's off then.
- A painter is mailed that a work is missing just when someone else's "gone" or "not found" flags a work that wasn't flagged.
- They're mailed that a sale was reported just when a venue's "sold" flags a work that wasn't flagged, or when "sold" wasn't already its latest word.
- None of these goes to someone who's disabled, or hasn't accepted their invitation.
