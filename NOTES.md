# Notes

A *member* is someone whose renewal is due, and has no account. A *stranger* is a member whom nobody knows. *Volunteers* and the *secretary* sign in, and the secretary is a volunteer too. A volunteer's *offer* is their limit on calls, and how many of those may be welcomes.

## Rules that always hold

### Who may see and do what

- A visitor sees nothing of the club, and can't join without the secretary's invitation.
- An invitation belongs to whoever sent it last. When a secretary is removed, by being demoted or stepping down, the same change withdraws their unaccepted invitations, and any with no known sender. Restoring them revives none.
- Only the secretary adds, edits and removes members, gives out calls, and invites volunteers. There can be several, and each can read every reason, even one from before they took over.
- Only you can say whom you know, and set your offer.
- A volunteer sees the names and hints of the members who haven't decided, and whether anyone knows them. They may work out who has left.
- Only the caller and the secretary can see a member's phone number, record how the call went, or read a reason for leaving.

### What's never lost or changed by accident

- Every member in an accepted paste is either added or named as skipped.
- A confirmed call never changes hands, and no plan moves it. It ends only when its member is removed, when it's finished and the next drive starts, or when its caller hands it back or the secretary takes it back, which they can until the member has decided.
- A reason stays until its answer is changed, its member is removed or the next drive starts.
- No unrelated change reveals a reason, or disturbs a call, an answer or a reason.
- A repeated tap on one member's card never records an answer for another.
- Removing a member erases their ticks, hand-backs, call, answer and reason.
- A volunteer who holds any call, even a waived one, can't be removed. They can step down.

### Who is given a call

- A member has one caller at most, who knows them unless the call is a welcome. No call is suggested, planned or given for a member who has decided, or to a volunteer who has stepped down.
- **Limits.** Nobody is planned or given more calls or welcomes than they offered, even if both lists are confirmed in full. A welcome counts as a call too. An offer is for the whole drive, so a finished call still counts, unless it's waived. An offer of welcomes is from zero up to the limit, and neither number is ever set below what counts toward it. Someone who hasn't said gets none. Welcomes from before there were offers stay, and count.
- **The two lists.** A suggestion never pairs strangers, and a planned welcome is only for a stranger, who is on the welcome list until they decide. An undecided member without a caller is on that list or the suggestions screen, and never on both.
- **Fairness.** The members with the fewest acquaintances are placed first, so strangers come first. Nobody goes without if rearranging both lists would fit them in without dropping someone ahead of them. So an offer that no stranger needs holds nothing back from friends. Confirming any part of either list, in any order, costs nobody else on them their place.
- **"Confirm" and "Give"** save only the pair that was shown, and only while it's still on that list. Their "all" buttons save all of their own list's pairs on those terms, or none. If someone else has changed a pair, the press is stopped, and pressing again saves what's then shown. There's no pause after a press, and the secretary's own presses never stop the next, unless it's made before the screen has caught up and its pair has left the list.
- **Welcomes.** One is only given while no friend could take the call: nobody knows the member, or each friend has handed it back or has no room, counting confirmed calls alone. It stays if someone ticks them later.
- **Hand-backs.** A volunteer who hands a member back isn't planned or given that member's welcome, even next drive, until they offer again. Neither step changes whom they know. Being taken back isn't remembered.
- **Waived calls.** Only the secretary can mark a member as paid already, and only from "Not called yet". The member then counts as renewed, and their call is waived. Its card stays among the caller's finished ones, saying "Paid already. No need to ring.", and every other count of their calls leaves it out. The caller or the secretary may undo the mark, which never takes the caller past their offer. If they have room, the call is theirs to make again, even if they've stepped down, or it's a welcome and a friend is now free. If not, "Undo" asks whether to take or hand the call back, and saves nothing without a yes.
- **Emails.** A volunteer is emailed whenever they're given a call or a welcome, and never for "Paid already" or its "Undo". The one exception is when an email about calls was queued for them in the past hour, even if the relay delayed or refused it. That exception ends once one of their calls ends, or has an answer recorded or undone, which includes "Paid already".

## Other rules that a user would notice

### The plan

- Of two members who are equally well known, the one who is due sooner is placed first, and then the one who was entered first.
- A call or a welcome goes to the volunteer with the most calls left, whatever welcomes they have left. Both lists are shuffled if that fits another member in, so a member's caller can change until it's confirmed.
- A member is placed however far off their renewal is. So if the next drive starts early, someone who has just renewed can take the call of someone better known who is lapsing now.
- A member whose friends can't or won't call waits on the suggestions screen, with no welcome planned, until the secretary picks a welcomer there.
- Picking by hand may override the plan, within the offers. Picking a welcomer warns if it takes a suggested call or a planned welcome, neither of which counts as spare. Picking a friend doesn't, even if someone less known loses their place.

### Volunteers

- A volunteer may leave their offer of welcomes blank, and their overview goes on asking for it.
- A volunteer can't untick someone they're calling as a friend.
- Someone who hands a member back isn't given them as a friend until they offer again, or tick them afresh. Unticking leaves the hand-back standing. A secretary who ends their own call has handed it back, whichever screen they did it on.
- A volunteer who steps down no longer counts as knowing anyone, until they're brought back. Their calls stay until the secretary takes them back.
- Every volunteer sees the drive's totals.
- Whoever removes a secretary is shown the names and addresses withdrawn, until they close the message, and can invite each again from it.
- Someone who is invited as a secretary isn't one until they accept. Changing their role withdraws nothing, and doesn't change whose invitation it is.

### Calls and answers

- Leaving needs a reason, which may be "Would rather not say". Undoing the answer erases it.
- The secretary can record an answer for a member who has no caller, and "Paid already" is then the same as "Renewing". Only a current secretary can read that member's reason.
- For a second and a quarter after a press on a card has been answered, or its dialog has closed, every card's buttons are dimmed and can only be pressed by keyboard. So they are while an "Undo", a hand-back or a take-back is being saved.
- The next drive keeps ticks, hand-backs, offers and unfinished calls. A due date of February 29 becomes February 28, and stays there.

### Pasting and forms

- One bad row stops all of a paste. A row is bad if it runs over several lines, has a date that isn't written like 2027-03-31, or has a number of over 40 characters or a hint of over 120. It's also bad if its columns seem to have slipped, with five digits in a name, or a hint that has five digits and no words, though such a member can be added by hand.
- A first row that begins with "Name" is a heading, unless it has a phone number or a date.
- A paste's result lists each skipped row in order, by its own name and hint, and stays until it's closed. It says how to add a namesake, and so does the refusal on adding or editing one by hand.
- Escape or Cancel closes a form's dialog and drops what was typed. A click beside it does nothing.
