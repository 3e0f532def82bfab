# A Call From a Friend

This web app runs the renewal drive of one club. A reminder is easy to ignore, but a call from someone you know isn't. So the app gives each member whose renewal is due to a volunteer who knows them. It also shows up the members whom nobody knows at all, so that they can get a *welcome*, which is a call from someone new.

The club's secretary and the volunteers sign in. Members have no accounts.

## Try it

You need Stet, and Node 22.15 or later. Start the server from this folder:

    ADMIN_EMAIL=sue@example.com ADMIN_PASSWORD=a-long-password stet run

1. Open http://127.0.0.1:8080, and sign in with that address and password. You are the secretary.
2. Go to "Members", press "Paste a list", paste these rows and press "Add them all". The columns are the name, the phone number, the due date, and a hint that helps volunteers to place the member.

       Mo Farrow,555 0101,2027-03-31,Tuesday doubles
       Ned Okafor,555 0102,2027-04-30
       Una Reyes,555 0103,2027-03-15,Joined in the fall

3. Go to "Volunteers", and press "Invite a volunteer". Enter `Ann` and `ann@example.com`, and press "Send invitation". Until mail is set up, the invitation is printed in the terminal.
4. Open the invitation's link in a private window, so that you stay signed in as the secretary. Choose a password, and sign in with it as `ann@example.com`.
5. As Ann, go to "Who I know". Enter 2 under "Calls I can make", press "Save", and tick Mo Farrow.
6. As the secretary, go to "Suggestions", where Ann is suggested for Mo Farrow. Press "Confirm".

Ann's "My calls" now has Mo's card, with his number. Ned and Una are under the secretary's "Welcome", since nobody has ticked them. All of this is saved in the folder data/, which you can delete to start again.

## Running a drive

1. **The secretary enters the members** who are due, one at a time or pasted from a spreadsheet, and invites the volunteers.
2. **Volunteers tick the people they know.** Each says how many calls they can make in the whole drive, and how many of those may be welcomes.
3. **The app makes a plan.** It finds a welcomer for each member whom nobody knows, and then suggests a friend for each of the others, least known first.
4. **The secretary confirms the plan,** under "Suggestions" and "Welcome". Nobody is asked to call until then. The secretary may pick another friend by hand, or a welcomer if no friend can call.
5. **Callers get an email, and ring their members.** On "My calls" they record who renews or leaves, and why. They can also hand a call back.
6. **The secretary presses "Paid already"** on the screen of a member who pays before being rung. That call is then *waived*, which frees its caller for someone else.
7. **The secretary starts the next drive** from the overview, when renewals are due again. That removes those who left, and makes those who renewed due a year later.

NOTES.md has the exact rules.

## What a secretary should know

- **The same name and phone number mean one person,** whatever the hint, and so does the same name with no number. Pasting a list again therefore skips those rows, and names each. To add a different person, vary the name, such as "John Smith Jr".
- **A skipped row doesn't update the due date.** Edit the member instead.
- **A small difference makes a second member.** That happens if a pasted name has a different space or apostrophe, or if the number has been added or corrected since.
- **A paste's columns go by position,** whatever its heading says. Every volunteer sees the fourth, so keep email addresses and anything private out of it. A phone number that's written among a hint's words, or typed into the wrong field, is shown as it is.
- **A paste is refused if a row has a date where its phone number should be.** That includes any English month's name that no other letter touches: in full, as three letters or as "Sept", in capitals or not. So it also refuses `555 0102 (Jan)`, and such a member has to be added by hand. It misses a month in another language, so `30 avril 2027` is saved as the number to ring.
- **Don't move a renewed member's due date on by hand,** since the next drive adds a year too.
- **You aren't told when an email is refused.** If someone stays "Invited", or doesn't start on their calls, ask whether it came.
- **A removed secretary's invitations are withdrawn, but accounts that have been accepted stay,** even a second one of their own. So look through "Volunteers" after one is demoted or steps down.
- **Whoever runs the server can read everything,** since the data folder isn't encrypted. An erased reason or member can stay in its files for a day, and in backups for as long as they're kept. A list that you've pasted but not sent is kept in your browser, with its phone numbers.

## What's proved, and what's only tested

`stet prove` checks the statements below for every possible club, taking Stet's store and sign-in on trust. The proofs stop at the server's reply, so none covers the page, or a request that panics. They say what a request can't do, and what's true if it succeeds.

**These are proved:**

- **The plan is safe.** A suggestion never pairs strangers, a planned welcome is only for a member whom nobody knows, and neither moves a confirmed call. Confirming both lists in full takes nobody past what they offered.
- **The plan is fair.** A member is only left out if fitting them in would drop someone who is ahead of them, and the least known come first. Confirming part of it costs nobody else their place.
- **Nobody is overlooked.** Every undecided member without a caller is on exactly one of the secretary's two lists. "Confirm" and "Give" only save pairs that are still on their list.
- **No change overloads a volunteer,** even one that's added to the code later. Nobody is given more calls or welcomes than they offered, leaving out those that are waived. Undoing a waiver can't pass an offer either, except that a welcome from before there were offers needs none while the caller's is blank. Nobody is given a call once they've stepped down, or while a hand-back on record bars it.
- **No change takes over someone's call.** A confirmed call never passes straight to another person. Only the secretary gives one out or waives it, and only the secretary or its caller ends it or records an answer. Only you set your offer, or add your ticks.
- **Today's actions leave other members alone.** None ends a call, or changes an answer or a reason, of a member whom it isn't about. A member who is removed leaves nothing in the tables. The four actions for signing in and passwords are only tested.
- **A reason for leaving is only opened for the member's caller and the secretary.** What it says makes no difference to what any other volunteer's screens are sent. That covers the five queries that src/privacy.stet lists by hand, and doesn't cover how long a reply takes, or hide that the member has left. New code could still get at a reason, by indexing the reasons, testing a guess, or reading a screen's data just before a change. Today none does, which isn't proved.

**These are only tested,** by `stet test --scripts`:

- A proper request is accepted, and saves what was asked. Random drives are played on the server and on a plain model, including answers, hand-backs and the next drive.
- As many members as possible get a caller, and the volunteer with the most room is preferred. Small random plans are compared with every possible one.
- No reply gives another volunteer a phone number, and no log, email or reply to a change gives away a reason.
- Each volunteer is sent just the emails that they should be. It's only proved that nobody is given a call without an email on record from within the hour.
- Pasting, invitations and the secretary's sole use of their screens work as described.
- The screens show the right names, dates and counts, and a second tap on a card records nothing. The tests include stale screens, races, lost replies, crashes and data from two earlier releases.
- With 2,000 members and 50 volunteers, the server answers the secretary's screens within a second. That test needs Python 3.

**Three rules are checked as the server runs,** and aren't proved. Only the secretary can rename or disable another volunteer, no unaccepted invitation outlasts its known sender's removal, and an email is only put on record as it's queued. The server also checks that the saved tables agree with each other when it starts.

## Putting it online

**Backups and these hosting steps are untried.** The copy of Stet that this was built with lacks the tools for them, and their guides. Nor has the app been tried behind an HTTPS proxy, or with a mail relay that needs TLS or a login. Stet's web pages are experimental too. So try all of it, and restore a backup, before a club relies on it.

For a hosting service, run `stet release --verify --target x86_64-linux-gnu` and then `stet deploy docker`, which should add a Dockerfile and out/backup. Ship everything in out/, and give it these settings:

- HOST=0.0.0.0 serves other machines, and PORT is 8080 by default. HOSTS lists the names that people call it by, separated by commas, such as club.example.com. The server refuses any other, apart from an address or a local name such as localhost.
- STET_BEHIND_PROXY=https says that a proxy in front of it handles TLS. With no proxy, as on a local network, set it to `none`. Passwords and cookies then travel unencrypted.
- DATA is the folder that it saves in, which has to be on a disk that lasts. After the first start, set DATA_THERE=1, so that it won't start empty if that disk is missing. Back it up with `out/backup --from FOLDER --to NEW_FOLDER`, and never with cp.
- ADMIN_EMAIL and ADMIN_PASSWORD add the secretary. Use an address that's yours, since its mail can reset the password. Starting with a new address adds another, which helps if no secretary can sign in. Secretaries can demote or disable each other.
- SMTP is the mail relay's HOST:PORT, and SMTP_LOGIN is user:password@HOST if it needs a login. MAIL_FROM is the sender's address, and SITE_URL is where a mail's links lead.

### Upgrading from an earlier release

Earlier data opens as it is. What else to expect depends on what your release lacked.

- **If it didn't save who sent an invitation,** those invitations all end when any secretary is next removed. Upgrading withdraws nothing, so withdraw by hand those of a secretary who was removed before.
- **If it had no offers of welcomes,** the welcomes already given stay. No more are planned or given until volunteers offer some, which their overview asks them to do. Going back takes a backup.
- **If it had no "Paid already",** its finished calls all go on counting. Going back takes a backup.
- **If it kept no record of its emails about calls,** those don't hold back a new one. Going back may mean letting it drop that record (`stet doc STORE-MIGRATIONS.back`).

## The code

The server is in src/, and the page is in site/src/. Start with src/state.stet for the saved data, src/state_rules.stet for the rules that every change keeps, src/access.stet for who sees what, and src/plan.stet for the plan. src/terms.stet defines the words that the claims use. Read AGENTS.md before you change anything.

The page uses Stet's own look, data table, dialogs, menus, toasts, tooltips, relative times, avatars and icons. It leaves out MultiSelect, since volunteers have to see each name to recognize it. It leaves out the sortable board, since a menu can list the few who know a member, and tabs and shortcuts, since each screen has one job and its own address. Suggestions, welcomes and volunteers are plain lists, since there's nothing in them to sort or filter.
