# Notes

## Open questions
- **Is "Cœur" the same name as "Coeur"?** Today it isn't, since that's no difference of case, accents, spaces, hyphens or apostrophes. So both can be added in one town, as can "St Louis" and "St. Louis".

## Rules that must always hold
Who may see and do what:
- A **visitor** sees only the sign-in form. Nobody joins without an invitation.
- A **venue's contact** sees only the works that are with their venue now, and says whether each is on the wall, in storage or gone. They never see what members found or wrote, so their word is their own.
- A **member** sees every work, its history and every venue. They add and correct venues, and record what they see on a visit.
- A **painter** is the member who added a work. Only they can change its details, leave it at a venue, or say that it's back, sold or lost. Nobody closes a matter for them, even if they have left or died.
- A **coordinator** is a member who also invites people, gives them roles and disables them.

What always holds:
1. A venue's confirmation never resets the days since a member saw a painting, or clears a flag.
2. While a painting is at a venue, only a member who sees it resets those days. Looking and not finding it doesn't.
3. Only a venue's own contact speaks for it.
4. A work is flagged missing when its venue says that it's gone, or a member can't find it. That's so even if the venue says that it was sold, since only the painter knows whether they were paid.
5. A work reported missing stays flagged until a member finds it or its painter closes the matter. A sighting from before the report isn't a find. Only a later sighting, or a closing on a later day, keeps a report from flagging it.
6. Venues that have a contradiction come first for the next visit. Within each group, the one whose paintings have the most days unseen in total comes first.
7. A painting's history is never rewritten, and each entry is in its author's name.
8. A work's history never shows it at two venues at once, and its top entry belongs to where the work is now.
9. A work can't be left on a day before a member's visit saw it, on the wall or in storage, at another venue.
10. Wall against storage puts a venue first only when the two reports are at most 7 days apart.
11. A venue whose latest word on a work is "gone" has a contradiction, unless the members' account is "not found".

## Other rules
- A day is a calendar day in Haiti, wherever the reader is.
- Leaving a work at a venue counts as seeing it, so its days start then. If it's left at the same venue again, as of a day before a member saw it there, they start at that sighting. Both accounts start afresh either way.
- A visit is dated the day of its first answer, unless the member enters another.
- A visit may be recorded late. It then doesn't replace a newer one, and "not found" raises no flag if the work has been seen since.
- Of two visits on one day, the last to be recorded is the members' account. But a sighting that's recorded after its day never replaces a "not found" of that day, though it goes into the history and counts for the days unseen. An account that's already saved stays until the next visit.
- A "not found" from a day before its stay's latest closing raises no flag, and changes no day of a newer one. It still goes into the history, and can be the members' account. One from the day of the closing flags the work, and so does any about a later stay. A flag that's already saved stays, whatever raised it.
- A sighting on the very day that a work was last reported missing clears the flag only if it's recorded that day.
- A flagged work is missing since its first report that no sighting or closing has answered.
- A contradiction is between the venue's latest word and the members' latest. Gone or not found contradicts on the wall or in storage, however far apart they are. Wall and storage contradict each other within 7 days, in either order, going by the day of the visit. Time passing alone neither makes nor ends one.
- Until a stay has a member's report, a venue's "gone" contradicts the leaving, and its "in storage" doesn't.
- A venue is due to confirm a work 30 days after it last did, or after the work was left.
- A work is at one venue at a time, and goes back to its painter before it goes to another. It can't be left on a future day, or before 1990.
- A leaving that rule 9 refuses is told the latest such day and its venue, and that day itself is allowed. If two venues share that day, it's told the later stay's. A venue's word, a "not found" and an earlier leaving set no limit.
- A history shows one stay after another, with the last to be recorded on top, whatever their days. A stay runs from "Left for sale" to the entry that the work is back, sold or lost, and what's in between goes by its day and then by when it was recorded. An entry made between two stays comes between them.
- A painter closes a matter by saying that the work is back, sold, lost, or accounted for. The last leaves it at its venue, with its days and any contradiction as they were.
- A sold or lost work can be marked as back. A work can only be deleted while it has no history.
- A contact speaks for one venue, and a venue may have several. A member who has paintings can't be made a contact.
- Two venues are twins if their names, and their towns too, differ only in case, accents, spaces, hyphens or apostrophes, straight or curly. A dash counts as a hyphen. Adding a twin is refused, and so is renaming or moving a venue into one. Spelling is shown as typed.
- Twins that are already saved can be corrected in any way that makes no new twin, even to the very same spelling. A venue is never deleted.
- A confirmation or a visit may leave works out, and those stay as they were. If any of its answers is refused, none is saved.
- A checklist's unsaved answers outlast a reload in their tab. They go when the person leaves the screen, closes the tab or signs out.
- Venues that tie are ranked in the order that they were added, and one with no paintings isn't ranked. A missing flag alone doesn't move a venue up.
- The page shrinks a photo to 1,200 pixels, which also drops where it was taken. The server takes any picture of up to 3 MB as it comes.
- A contact is mailed at 9 each Monday while a confirmation is due, or when the server next starts if it's off then.
- A painter is mailed once when someone else's report flags a work that wasn't flagged, and not for a report about one that's already flagged, even by the painter. Once the flag has gone, a new one mails again. Neither this mail nor a reminder goes to someone who's disabled, or hasn't accepted their invitation.
