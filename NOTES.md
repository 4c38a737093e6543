# Notes

## Open questions
- **Should other text refuse control characters, as a title does?** A request sent straight to the server can still put a line break or a NUL in a venue's or a person's name, a medium or a note.

## Rules that must always hold
Who may see and do what:
- A **visitor** sees only the sign-in form. Nobody joins without an invitation.
- A **venue's contact** sees only the works that are with their venue now, and its own unpaid sales. They say whether each work is on the wall, in storage, gone or sold. They never see what members found, or any note, so their word is their own.
- A **member** sees every work, its history, its sale and every venue. They add and correct venues, set their commissions, and record what they see on a visit.
- A **painter** is the member who added a work. Only they can change its details, leave it at a venue, say that it's back, sold or lost, correct its sale, or record its money. Nobody closes a matter for them, even if they have left or died.
- A **coordinator** is a member who also invites people, gives them roles and disables them.

What always holds:
1. A venue's confirmation never resets the days since a member saw a painting, or clears a flag.
2. While a painting is at a venue, only a member who sees it resets those days. Looking and not finding it doesn't.
3. Only a venue's own contact speaks for it.
4. A work is flagged when its venue says that it's gone or sold, or a member can't find it. A venue's "sold" records no sale, and nothing is owed until the painter records one.
5. A work reported missing or sold stays flagged until a member finds it or its painter closes the matter. A sighting from before the report isn't a find. Only a later sighting, or a closing on a later day, keeps a report from flagging it.
6. Venues that have a contradiction come first for the next visit. Within each group, the one whose paintings have the most days unseen in total comes first.
7. A painting's history is never rewritten, and each entry is in its author's name.
8. A work's history never shows it at two venues at once, and its top entry belongs to where the work is now.
9. A work can't be left on a day before a member's visit saw it, on the wall or in storage, at another venue.
10. Wall against storage puts a venue first only when the two reports are at most 7 days apart.
11. A venue whose latest word on a work is "gone" has a contradiction, unless the members' account is "not found".
12. A venue's "sold" contradicts the members' account only if that's a sighting from a later day. It never contradicts the leaving.
13. Until a sale is cancelled, its share is exactly what's paid, plus what's written off, plus what's owed, and none of those is negative.
14. Only a work's painter changes what's owed for it. Later changes to the venue or the work don't alter a sale.
15. A sold work can't be marked as back while a payment for that sale stands.
16. Gourdes and dollars are never added together, and debts don't change the ranking.
17. Only a work's painter corrects its sale.
18. A correction never changes a sale's venue, its day, or its order among other sales.
19. A venue never shows as overpaid, and a sale keeps its currency while a payment or a write-off stands.
20. A checklist's answer is saved at most once, and only in the stay that it was given for.
21. A "sold" that a sighting or a closing has answered never makes a later flag read as a reported sale.
22. A price is saved with the currency and any commission that stood beside it when it was typed, unless the person typing changes them.

## Other rules
- A day is a calendar day in Haiti, wherever the reader is.
- Leaving a work at a venue counts as seeing it, so its days start then. If it's left at the same venue again, as of a day before a member saw it there, they start at that sighting. Both accounts start afresh either way.
- A visit is dated the day of its first answer, unless the member enters another. Once an answer has gone with its stay, it's the day of the first that's left.
- A visit may be recorded late. It then doesn't replace a newer one, and "not found" raises no flag if the work has been seen since.
- Of two visits on one day, the last to be recorded is the members' account. But a sighting that's recorded after its day never replaces a "not found" of that day, though it goes into the history and counts for the days unseen. An account that's already saved stays until the next visit.
- A "not found" from a day before its stay's latest closing raises no flag, and changes no day of a newer one. It still goes into the history, and can be the members' account. One from the day of the closing flags the work, and so does any about a later stay. A flag that's already saved stays, whatever raised it.
- A sighting on the very day that a work was last reported missing clears the flag only if it's recorded that day.
- A flagged work is missing since its first report that no sighting or closing has answered.
- A contradiction is between the venue's latest word and the members' latest. Gone or not found contradicts on the wall or in storage, however far apart they are. Wall and storage contradict each other within 7 days, in either order, going by the day of the visit. Time passing alone neither makes nor ends one.
- Until a stay has a member's report, a venue's "gone" contradicts the leaving, and its "in storage" doesn't.
- A venue is due to confirm a work 30 days after it last did, or after the work was left.
- A work is at one venue at a time, and goes back to its painter before it goes to another. It can't be left on a future day, or before 1990.
- A leaving that rule 9 refuses is told the latest such day and its venue, and that day itself is allowed. If two venues share that day, it's told the later stay's. A venue's word, a "not found" and an earlier leaving set no limit.
- A history shows one stay after another, with the last to be recorded on top, whatever their days. A stay runs from "Left for sale" to the entry that the work is back, sold or lost, and what's in between goes by its day and then by when it was recorded. An entry made between two stays comes between them.
- A painter closes a matter by saying that the work is back, sold, lost, or accounted for. The last leaves it at its venue, with its days and any contradiction as they were.
- A sold or lost work can be marked as back. That cancels its sale for good, along with any write-off, and nothing is owed. A work can only be deleted while it has no history.
- A new or changed title can't have a control character, such as a line break, a tab or a NUL, or Unicode's line or paragraph separator. One that's already saved may stay while the work's other details change.
- A venue's "sold" needs a price and a currency, with the limits of a work's price. A member's visit has no such answer. The currency starts as the work's, as it is when "Sold" is first pressed.
- Pages show a flag as a reported sale, and don't count it as missing, while the venue's latest word is a "sold" that no sighting or closing has answered.
- A venue's commission is a whole percentage from 0 to 99, and starts at 0.
- Marking a work at a venue as sold needs a price, a currency and a commission. The form offers the venue's commission, and its price if its latest word is "sold", or else the work's own. The commission is rounded down, and the venue owes the rest, which is the painter's share. Nothing is owed for a work that's sold from home, or for a sale that was saved without a price.
- The form for a sale or a correction follows changes made elsewhere until one of its terms is typed in. A payment's amount is cleared if its sale changes currency before it's saved.
- A sale is dated the day that its painter records it, and its days waiting count from then, whatever has been paid, taken back or corrected since.
- A payment is a whole amount in the sale's currency, from 1 up to what's owed. "Already paid" records one for the whole share, and the form's note goes with the sale. A write-off is for all that's owed. Either can be taken back once, and its amount is owed again.
- A painter may correct the price, currency and commission of a sale at a venue, paid or not, within the limits of a new sale. The commission, the share and what's owed are worked out again, and no mail is sent. A correction that changes none of the three is refused. A work that was sold from home, a sale that was saved without a price and a cancelled sale have nothing to correct.
- Payments and write-offs stay as they were recorded. So a correction is refused if the new share is less than those that stand, or if it changes the currency while any stands. One that raises a settled sale's share makes it unpaid again, even if the rest had been written off.
- Each payment, write-off, taking back and correction is an entry in the history, dated that day. It names no venue, since the work is at none. One from a screen that's out of date is refused. A correction's entry has the new terms, and earlier entries keep theirs.
- A sale is unpaid while anything is owed. Lists of sales have the oldest first, and within a day the first to be recorded. They give a work's title as it is now.
- A contact sees each unpaid sale's title, painter, day, price, commission and what's owed, but not how much of the rest was paid or written off.
- Next visit gives each venue's totals. Those that owe but have no works come below the ranking, in the order that they were added.
- An invitation or a link for a forgotten password works once, whatever languages are chosen on the way.
- A contact speaks for one venue, and a venue may have several. A member who has paintings can't be made a contact.
- Two venues are twins if their names, and their towns too, differ only in case, accents, spaces, hyphens or apostrophes, straight or curly. A dash counts as a hyphen. Adding a twin is refused, and so is renaming or moving a venue into one. Spelling is shown as typed.
- Twins that are already saved can be corrected in any way that makes no new twin, even to the very same spelling. A venue is never deleted.
- A confirmation or a visit may leave works out, and those stay as they were. If any of its answers is refused, none is saved.
- A checklist's unsaved answers outlast a reload in their tab. They go when the person leaves the screen, closes the tab or signs out.
- An unsaved answer goes, with its note and price, when its work's stay ends, even if the work is left there again that day. A page that hadn't heard is stopped once, and keeps its other answers.
- Answers that were saved with no reply come off the checklist as soon as the page finds that out. It says so until more are sent, or the person leaves the screen. Changing an answer in any way, even its note, makes it a new one.
- Venues that tie are ranked in the order that they were added, and one with no paintings isn't ranked. A missing flag alone doesn't move a venue up.
- Every screen and form fits a phone that's 320 pixels wide, in each language, with its buttons and currencies in full. Only a table may scroll sideways.
- The page shrinks a photo to 1,200 pixels, which also drops where it was taken. The server takes any picture of up to 3 MB as it comes.
- A contact is mailed at 9 each Monday while a confirmation is due, or when the server next starts if it's off then.
- A painter is mailed that a sale was reported when a venue's "sold" flags a work that wasn't flagged, or when "sold" wasn't already its latest word. A "sold" sends no other mail.
- A painter is mailed once when someone else's "gone" or "not found" flags a work that wasn't flagged, and not for one about a work that's already flagged, even by the painter. Once the flag has gone, a new one mails again. None of these mails, nor a reminder, goes to someone who's disabled, or hasn't accepted their invitation.
