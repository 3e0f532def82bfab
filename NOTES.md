# Notes

## Open questions

None.

## Rules that always hold

A *member* is someone whose renewal is due, and has no account. *Volunteers* and the *secretary* sign in, and the secretary is a volunteer too.

### Who may see and do what

- A visitor sees nothing of the club, and can't join without the secretary's invitation.
- Once a secretary is removed, by being demoted or stepping down, no unaccepted invitation of theirs lets anyone in. All are withdrawn in the same change, and restoring the secretary revives none.
- An invitation belongs to whoever sent it last. One with no known sender ends when any secretary is next removed.
- A volunteer sees the names of the members who haven't decided, the line that helps to place each, and whether anyone knows them.
- Only the caller and the secretary can read a member's reason for leaving. Volunteers may work out who has left, since only the reason is private.
- Only the caller and the secretary can see a member's phone number.
- Only the caller and the secretary can record how a call went.
- Only you can say whom you know, and how many calls you can make.
- Only the secretary adds, edits and removes members, gives out calls, and invites volunteers.
- There can be several secretaries. Each can read every reason, including those recorded before they took over.
- Every member in an accepted paste is either added or named as skipped.
- A reason stays until its answer is changed, its member is removed or the next drive starts.
- No unrelated change reveals a reason, erases one or ends a call.
- Removing a member erases their ticks, their call, their answer and their reason.

### Suggestions and calls

- A suggestion never pairs strangers.
- A suggestion never takes a volunteer past their limit, even if every suggestion is confirmed.
- A suggestion never moves a confirmed call.
- The members with the fewest acquaintances are placed first. No member goes without a suggestion so that someone better known can have one.
- A member whom nobody knows is never in a suggestion, and is on the welcome list until they decide.
- A member has one caller at most, who knows them unless the call is a personal welcome.
- A personal welcome is only given for a member whom nobody knows. It stays if someone ticks them later.
- The secretary picks a volunteer for each welcome by hand. It is never suggested, and it counts toward their limit.
- An undecided member without a caller is on the welcome list or the suggestions screen, and never on both.
- No call is suggested or given for a member who has decided, or to a volunteer who has stepped down.
- Nobody has more calls than they offered to make. A limit is for the whole drive, so a finished call still counts.
- A confirmed call ends only when it's handed back or taken back, its member is removed, or it's finished and the next drive starts.
- A confirmed call never changes hands. Until the member has decided, its caller can hand it back, and the secretary can take it back.

## Other rules that a user would notice

- Of two members who are equally well known, the one who is due sooner is placed first, and then the one who was entered first.
- A call is suggested to the friend with the most room left. Suggestions are shuffled if that fits another member in, so they can change until they're confirmed.
- A member is suggested however far off their renewal is. So if the next drive starts early, someone who has just renewed can take the call of someone better known who is lapsing now.
- No calls are held back for welcomes, so "Confirm all" can leave none for the members whom nobody knows.
- A member whose only friends can't or won't call isn't offered a welcome. They wait on the suggestions screen, and only the secretary can ring them.
- Picking a welcomer warns if it takes a suggested call. Picking another friend doesn't, even if someone less known loses their suggestion.
- "Confirm" confirms nothing if its suggestion has changed since it was shown, and nor does "Confirm all" if any has.
- A friend who hands a call back still counts as knowing the member, but isn't given them again until they offer to be.
- A welcome that's handed back isn't remembered, so the secretary may ask the same person again.
- A volunteer can't untick someone they're calling as a friend, or lower their limit below the calls they have.
- A volunteer who steps down no longer counts as knowing anyone. Their calls stay until the secretary takes them back.
- The secretary can record an answer for a member who has no caller. Only a secretary can then read the reason, and one who is demoted no longer can.
- Leaving needs a reason, which may be "Would rather not say". Undoing the answer erases it.
- Every volunteer sees the drive's totals.
- Whoever removes a secretary is shown the names and addresses withdrawn, until they close the message, and can invite each again from it.
- Someone who is invited as a secretary isn't one until they accept, so changing their role withdraws nothing. Nor does it change whose invitation it is.
- A paste's result lists each skipped row in order, by its own name and hint, and stays until it's closed. It says how to add a namesake, and so does the refusal on adding or editing one by hand.
- One bad row stops all of a paste. Its dates are written like 2027-03-31. A first row that begins with "Name" is a heading, unless it has a phone number or a date.
- A pasted row is bad if it runs over several lines, or its columns seem to have slipped: five digits in a name, a date for a phone number, or a hint with five digits and no words. Such a member can still be added by hand.
- A volunteer is emailed when they're given a call, unless they already have one that they haven't tried.
- Starting the next drive removes those who left, and makes those who renewed due a year later. Ticks, hand-backs, limits and unfinished calls stay.
- Members renew once a year. A due date of February 29 becomes February 28 in the next drive, and stays there.
- Escape or Cancel closes a form's dialog and drops what was typed. A click beside it does nothing.
