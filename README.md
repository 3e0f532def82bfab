# A Call From a Friend

A renewal drive for one club. It gives each lapsing member to a volunteer who knows them, and shows up the members whom nobody knows at all.

1. The secretary adds or pastes the members who are due, and invites volunteers.
2. Volunteers tick the people they know, and say how many calls they can make, and how many of those may be welcomes.
3. The app plans a personal welcome for the members whom nobody knows, and then suggests a friend for each of the others, least known first. The secretary confirms each list, and may pick a welcomer by hand if no friend can call.
4. Callers get an email, ring their members, and record who renews or leaves, and why.

If a member pays before they're rung, the secretary presses "Paid already" on their screen. Their call is then *waived*: it stays on the caller's list as finished, and doesn't count toward their limit or their offer of welcomes. "Undo" gives the caller the call again. If their room has gone by then, it asks whether to take or hand the call back instead.

To try it, with Node 22.15 or later:

    ADMIN_EMAIL=you@example.com ADMIN_PASSWORD=a-long-password stet run --watch

Open http://127.0.0.1:8081 and sign in with those as the secretary. Until mail is set up, each invitation's link is printed in the terminal.

**The same name and phone number mean one person,** whatever the hint, and so does the same name with no number. Pasting a list again therefore skips those rows, and names each. Someone whose number has been added or corrected since is added a second time. To add a different person, vary the name, such as "John Smith Jr".

**A paste is refused if a row has a date where its phone number should be.** That includes any English month's name that no other letter touches: in full, as three letters or as "Sept", in capitals or not. The rule goes by that word alone. So it also refuses `555 0102 (Jan)`, and such a member has to be added by hand. And it misses a month in another language, as in `30 avril 2027`, which is saved as the number to ring.

When a secretary is demoted or steps down, the invitations that they sent last are withdrawn, along with any that an earlier release saved with no sender. **Accounts that have been accepted stay,** even a second one of their own, so look through Volunteers afterward. Upgrading withdraws nothing, so if a secretary was removed under an earlier release, withdraw their invitations by hand.

After an upgrade from a release with no offers of welcomes, the welcomes already given stay. No more are planned or given until volunteers offer some, which their overview asks them to do. Going back to that release takes a backup. So does going back to one with no "Paid already", whose finished calls all go on counting after an upgrade. Going back to one that keeps no record of its emails about calls may mean letting it drop that record (`stet doc STORE-MIGRATIONS.back`).

NOTES.md has the rules. In the code, start with src/state.stet (the data and its rules), src/access.stet (who sees what) and src/plan.stet (the suggestions and the planned welcomes). The page is in site/src.

## What's proved

`stet prove` shows these, taking Stet's store and sign-in on trust. src/terms.stet defines the claims' words, such as "knows" and "undecided". Two gaps apply throughout:

- The proofs stop at the server's reply. None covers the page, or a request that panics.
- They say what a request can't do, and what's true if it succeeds. That a proper request is accepted is only tested.

**Suggestions and planned welcomes** (src/plan.stet, src/pairing.stet, src/welcome.stet)

- Both are only for undecided members who have no caller, and neither goes to a volunteer who has stepped down.
- A suggestion goes to someone who has ticked the member, and hasn't handed the call back since they last ticked them or offered again.
- A planned welcome is for a member whom nobody knows. It doesn't go to someone who is on record as having handed that member back.
- Confirming both lists in full takes nobody past their limit or their offer of welcomes.
- Nobody goes without a suggestion while a willing friend has a call to spare. A call that's planned for a welcome isn't spare.
- The least known come first, so strangers come before everyone. A member is only left out if fitting them in would drop someone who is ahead of them, in the order that NOTES.md gives.
- Confirming part of either list leaves the same members on the rest of both, though their callers may change.
- Confirming suggestions or giving planned welcomes only saves pairs that are still on that list. It saves all that were sent, and changes no other call. A caller whom the secretary picks by hand needn't put the least known first.

**The secretary's lists** (src/pairing.stet, src/welcome.stet). Who is listed is proved. The names, dates and counts beside them are only tested.

- The welcome list has exactly the undecided members whom no active volunteer knows, once each, with all of the planned welcomes and no others.
- The suggestions screen is sent exactly the undecided members who have no caller and whom someone knows, least known first, with all of the suggestions and no others.
- So every undecided member without a caller is on exactly one of the two.

**Every change,** even one that's added later (src/state.stet). Waived calls don't count toward a limit or an offer here.

- Nobody has more calls than they offered, or a call to a member they haven't ticked, unless it's a welcome.
- Nobody is given more welcomes than they offered. An offer of welcomes is never set below the welcomes held, or above the limit.
- Only the secretary waives a call, and only from "Not called yet". It's only waived while the member stands as renewed.
- Undoing "Paid already" takes nobody past their limit or their offer of welcomes. The exception is a welcome from before there were offers, which needs no offer while theirs is blank.
- A welcome is only given if each of the member's friends has handed the call back or has no room left.
- No call is given for a member who has decided, or to a volunteer who has stepped down. A hand-back bars a caller who is picked by hand, just as it bars a suggestion or a planned welcome.
- A confirmed call never passes straight from one person to another, and doesn't end while the member stands as renewed or left.
- Nobody is given a call or a welcome unless an email to them is on record, from then or within the hour before. That the email is really sent is only tested.
- A volunteer who holds any call can't be removed, even if it's finished or waived.
- Only the secretary gives out a call. Only the secretary or its caller ends it, or records how it went.
- A reason isn't erased while its member stands as left, and is only replaced by recording that answer again.
- Only the secretary changes the list of members. Only you add your ticks, or set your limit or your offer of welcomes. Only you add or undo your hand-backs, unless the member is removed.
- A member who is removed leaves no tick, hand-back, call, answer or reason in the tables.

**Each of today's actions.** The four for signing in and passwords are only tested.

- Recording or undoing an answer ends no call, and leaves everyone else's call, answer and reason alone. That member's call then counts again, if it was waived. That the chosen answer and reason are what's saved, and that Undo leads to "Not called yet", is only tested.
- "Paid already" is refused unless the member is "Not called yet". Afterward they have renewed, any call to them is waived and keeps its caller, and nobody else's call, answer or reason has changed.
- "Undo and hand back" and "Undo and take back" only work on a waived call. They leave that member undecided with no caller, and everyone else's call, answer and reason alone.
- Handing or taking back ends no other call, and changes no answer or reason.
- Handing back is put on record, and being taken back isn't. Offering again clears the record. None of the three adds or removes a tick.
- Removing a member leaves everyone else's call, answer and reason alone. Starting the next drive leaves those of the undecided alone. What it does to those who renewed or left is only tested.
- No other action ends a call, or changes an answer or a reason.

**Reasons and phone numbers** (src/access.stet, src/privacy.stet, src/calling.stet)

- A saved reason for leaving is opened only for that member's caller and the secretary, and only for "My calls", the overview and the member's screen. That's never during a change, even one that's added later.
- What a reason says makes no difference to what any other volunteer's screens are sent. That covers the five queries that src/privacy.stet lists by hand. It doesn't cover how long a reply takes, or hide that the member has left.
- Recording a reason saves it in no other table. That it isn't logged, mailed or given away in the reply to a change is only tested.
- New code could still get at a reason, by indexing the reasons, testing an exact guess, or reading one of those three screens' data just before a change. Today none does, which isn't proved.
- "My calls" has the user's own calls and no others, each with that member's phone number. That no other reply gives a volunteer a phone number is only tested.

## What's only tested

- That as many members as possible get a suggestion or a planned welcome. Small, random drives are compared with every possible plan.
- That the volunteer with the most room is preferred.
- That a hand-back stays on record through ticking, unticking and the next drive. It then still bars a welcome, but someone who ticks the member afresh can be suggested as a friend.
- That the mutations accept what they should and save what was asked, including an answer with its reason, a hand-back and next year's drive. src/drive.tests plays random drives on the server and on a plain model.
- That a mutation with no claim of its own ends no unfinished call. src/unrelated.tests sends every mutation while it watches a call and a reason, and fails if a new one is left out.
- That no mutation's reply gives away a reason, and no reply at all gives another volunteer a phone number. A scene is played twice with different secrets, and an outsider's replies are compared. For a reason, the outsiders are a visitor, another friend, an earlier caller and a demoted secretary.
- That every member in a paste is added or named as skipped. Random lists with repeats are pasted into the page.
- That a pasted list's phone numbers don't end up in names or hints, which every volunteer sees. Random lists with common slips are tried. A number that's written among a hint's words, or typed into the wrong field, is shown as it is.
- That a date which names its month is refused as a phone number. Every spelling of every month is tried, in random layouts.
- That removing a secretary withdraws just the right invitations, names them and ends their links. Random histories are compared with a plain model, and there are scenes for races and for an invitation with no sender.
- That a volunteer is refused the secretary's queries, and can't invite anyone.
- That a volunteer gets no second email within the hour, unless one of their calls has ended or had an answer recorded or undone, and that they then do. src/drive.tests counts everyone's mail against the model.
- That "Confirm" and "Give" send the pair that was shown, and that the secretary's own presses don't stop their next one. Random runs of presses are made in the page.
- That a second press on the same spot of a card records nothing, for a second after the first is saved. Each of a card's buttons is tried in Chromium, at four widths.
- That the screens' counts leave waived calls out, and that neither "Paid already" nor "Undo" sends mail.
- The screens and every link on them, the totals, pasting and mail, along with stale screens, races, lost replies and crashes. src/upgrade.tests starts on an earlier release's data. test/large_club.py runs 2,000 members through the built server, expects the secretary's screens within a second with 50 volunteers, and needs Python 3.

## What's checked as it runs

That only the secretary can rename or disable another volunteer is checked on every change, and isn't proved. So is that an email about calls is only put on record as it's queued. That no unaccepted invitation's known sender has been removed is checked on every change that a secretary makes. Rows that another release saved are checked against the invariants in src/state.stet when the server starts. The data folder isn't encrypted, so whoever runs the server can read it. A reason or a member that's been erased can stay in its files for a day, and in backups for as long as they're kept. A list that's been pasted but not sent is kept in the secretary's browser, with its phone numbers.

## Stet's page parts

The page uses the starter's look, the data table, dialogs, menus, toasts, tooltips, relative times, avatars and icons. It leaves out the combobox's MultiSelect, since volunteers have to see each name to recognize it; the sortable board, since a call can go only to the few who know the member, whom a menu can list; and tabs and shortcuts, since each screen has one job and its own address. Suggestions, welcomes and volunteers are plain lists, since there's nothing in them to sort or filter.

## Putting it online
Stet's pages are experimental, and `stet doc KNOWN.pages` lists their known bugs.

For a hosting service, run `stet release --verify --target x86_64-linux-gnu` and then `stet deploy docker`, which adds a Dockerfile and out/backup. Ship everything in out/, and give it these settings. `stet doc DEPLOY BACKUPS` has the rest.
- HOST=0.0.0.0 serves other machines, and PORT is 8080 by default. HOSTS lists the names that people call it by, separated by commas, such as notes.example.com or a router's nas.lan or nas.fritz.box. The server refuses any other, apart from an address or a local name such as localhost.
- STET_BEHIND_PROXY=https says that a proxy in front of it handles TLS. With no proxy, as on a local network, set it to `none`. Passwords and cookies then travel unencrypted.
- DATA is the folder that it saves in, which has to be on a disk that lasts. After the first start, set DATA_THERE=1, so that it won't start empty if that disk is missing. Back it up with `out/backup --from FOLDER --to NEW_FOLDER`, and never with cp.
- ADMIN_EMAIL and ADMIN_PASSWORD add the secretary. Use an address that's yours, since its mail can reset the password. Starting with a new address adds another, which helps if no secretary can sign in. Secretaries can demote or disable each other.
- SMTP is the mail relay's HOST:PORT, and SMTP_LOGIN is user:password@HOST if it needs a login. MAIL_FROM is the sender's address, and SITE_URL is where a mail's links lead.
