# Notes

## Rules that always hold

A *member* is someone whose renewal is due, and has no account. A *stranger* is a member whom nobody knows. *Volunteers* and the *secretary* sign in, and the secretary is a volunteer too.

### Who may see and do what

- A visitor sees nothing of the club, and can't join without the secretary's invitation.
- Once a secretary is removed, by being demoted or stepping down, no unaccepted invitation of theirs lets anyone in. All are withdrawn in the same change, and restoring the secretary revives none.
- An invitation belongs to whoever sent it last. One with no known sender ends when any secretary is next removed.
- A volunteer sees the names of the members who haven't decided, the line that helps to place each, and whether anyone knows them.
- Only the caller and the secretary can read a member's reason for leaving. Volunteers may work out who has left, since only the reason is private.
- Only the caller and the secretary can see a member's phone number.
- Only the caller and the secretary can record how a call went.
- A repeated tap on one member's card never records an answer for another.
- Only the secretary can mark a member as paid already, and only from "Not called yet".
- Marking a member changes nobody else's confirmed call, answer or reason.
- Only you can say whom you know, how many calls you can make, and how many of those may be welcomes.
- Only the secretary adds, edits and removes members, gives out calls, and invites volunteers.
- There can be several secretaries. Each can read every reason, including those recorded before they took over.
- Every member in an accepted paste is either added or named as skipped.
- A reason stays until its answer is changed, its member is removed or the next drive starts.
- No unrelated change reveals a reason, erases one or ends a call.
- Removing a member erases their ticks, their hand-backs, their call, their answer and their reason.

### Suggestions, welcomes and calls

- A suggestion never pairs strangers, and a planned welcome is only for a member whom nobody knows.
- Nobody is planned or given more welcomes than they offered, or passes their limit, even if both lists are confirmed in full.
- An offer of welcomes is from zero up to the limit, and is never set below the welcomes held, finished or not, apart from those waived. Someone who hasn't said gets none. Welcomes from before there were offers stay, and count.
- Neither a suggestion nor a planned welcome ever moves a confirmed call.
- Welcomes and suggestions share the same limits. The members with the fewest acquaintances are placed first, so strangers come first. Nobody goes without if rearranging both lists would fit them in without dropping someone ahead of them.
- An offer that no stranger needs holds nothing back from friends.
- Confirming any part of either list, in any order, costs nobody else on them their place.
- "Confirm" and "Give" save only the pair that was shown, and only while it's still suggested or planned.
- A planned welcome isn't a suggestion. It's never listed among them, and "Confirm all" never gives one.
- A member whom nobody knows is never in a suggestion, and is on the welcome list until they decide.
- A member has one caller at most, who knows them unless the call is a personal welcome.
- A personal welcome is only given while no friend could take the call: nobody knows the member, or each friend has handed it back or has no room, counting confirmed calls alone. It stays if someone ticks them later.
- A volunteer who hands a member back isn't planned or given that member's welcome, even next drive, until they offer again. Neither step counts as knowing the member. Being taken back isn't remembered.
- An undecided member without a caller is on the welcome list or the suggestions screen, and never on both.
- No call is suggested, planned or given for a member who has decided, or to a volunteer who has stepped down.
- Nobody has more calls than they offered to make. A limit is for the whole drive, so a finished call still counts, unless it's waived.
- A call is *waived* for as long as its member is marked as paid already. It stays with its caller, and counts toward neither their limit nor their offer of welcomes. The member counts as renewed.
- Undoing "Paid already" never takes the caller past their limit or their offer of welcomes.
- A confirmed call ends only when it's handed back or taken back, its member is removed, or it's finished and the next drive starts.
- Nobody is given a call without an email, either then or within the hour before.
- A volunteer who holds any call can't be removed, even if it's waived. They can still step down.
- A confirmed call never changes hands. Until the member has decided, its caller can hand it back, and the secretary can take it back.

## Other rules that a user would notice

- Of two members who are equally well known, the one who is due sooner is placed first, and then the one who was entered first.
- A call or a welcome goes to the volunteer with the most calls left, whatever welcomes they have left. Both lists are shuffled if that fits another member in, so a member's caller can change until it's confirmed.
- A member is suggested or planned however far off their renewal is. So if the next drive starts early, someone who has just renewed can take the call of someone better known who is lapsing now.
- A member whose friends can't or won't call waits on the suggestions screen, with no welcome planned. The secretary may pick a welcomer there, which counts toward that volunteer's offer of welcomes.
- A welcomer's card reads the same whether or not anyone knew the member.
- Picking by hand may override the plan, within the offers. Picking a welcomer warns if it takes a suggested call or a planned welcome, neither of which counts as spare. Picking a friend doesn't, even if someone less known loses their place.
- "Confirm" and "Give" save nothing if someone else has changed their pair since it was shown, and nor do "Confirm all" and "Give all" if any has. Pressing again saves what's then shown.
- "Confirm" and "Give" have no pause after a press, and the secretary's own presses on those screens never stop their next one. But a press that's made before the screen has caught up with the last is refused if its pair is no longer on the list.
- A volunteer may leave their offer of welcomes blank, and their overview goes on asking for it.
- A friend who hands a call back still counts as knowing the member, but isn't given them again until they offer to be.
- Someone who hands a welcome back and then ticks the member can be given the call as a friend. If they untick them, the hand-back still stands. So does that of a friend who hands a call back and then unticks the member.
- A secretary who ends their own call has handed it back, whichever screen they did it on.
- A volunteer can't untick someone they're calling as a friend, or lower their limit below the calls that count toward it.
- A volunteer who steps down no longer counts as knowing anyone. Their calls stay until the secretary takes them back.
- The secretary can record an answer for a member who has no caller. Only a secretary can then read the reason, and one who is demoted no longer can.
- "Paid already" is on the member's screen alone. For a member who has no caller, it's the same as "Renewing".
- A waived call's card stays among the caller's finished ones, and says "Paid already. No need to ring." Every other count of a volunteer's calls leaves it out.
- The caller or the secretary may undo "Paid already". If the caller has room, the call is theirs to make again, even if they've stepped down, or it's a welcome and a friend is now free. A welcome from before there were offers needs no offer, while theirs is blank.
- Once the caller's room has gone, "Undo" on "Paid already" asks whether to take or hand the call back, and saves nothing without a yes.
- Neither "Paid already" nor its "Undo" sends an email.
- For a second and a quarter after a press on a card has been answered, or its dialog has closed, every card's buttons are dimmed and can't be tapped or clicked. So they are while an "Undo", a hand-back or a take-back is being saved. The keyboard still works.
- Leaving needs a reason, which may be "Would rather not say". Undoing the answer erases it.
- Every volunteer sees the drive's totals.
- Whoever removes a secretary is shown the names and addresses withdrawn, until they close the message, and can invite each again from it.
- Someone who is invited as a secretary isn't one until they accept, so changing their role withdraws nothing. Nor does it change whose invitation it is.
- A paste's result lists each skipped row in order, by its own name and hint, and stays until it's closed. It says how to add a namesake, and so does the refusal on adding or editing one by hand.
- One bad row stops all of a paste. Its dates are written like 2027-03-31. A first row that begins with "Name" is a heading, unless it has a phone number or a date.
- A pasted row is bad if it runs over several lines, or its columns seem to have slipped: five digits in a name, a date or an English month's name for a phone number, or a hint with five digits and no words. Such a member can still be added by hand.
- A volunteer is emailed whenever they're given a call or a welcome. The one exception is when they were emailed about calls in the past hour, and since then none of their calls has ended, or had an answer recorded or undone. "Paid already" counts as an answer.
- That hour runs from when the email is queued, even if the relay then delays or refuses it. Emails from an earlier release don't count.
- Starting the next drive removes those who left, and makes those who renewed due a year later. Ticks, hand-backs, limits, offers of welcomes and unfinished calls stay.
- Members renew once a year. A due date of February 29 becomes February 28 in the next drive, and stays there.
- Escape or Cancel closes a form's dialog and drops what was typed. A click beside it does nothing.
