# Reviews

## 2027-01-08, of 7180c32

Two small bugs turned up. I saw no strangers paired, no limit passed, no call moved and no reason leaked.

**What I tried,** all on the built server:
- 4,600 random requests in a small club, 1,600 of them eight at a time, with four kills and restarts. After each request or burst, I checked the limits and waived calls, and compared both lists with every possible plan.
- In Chromium: double clicks, "Paid already" and both kinds of Undo, a phone's width, and demoting a secretary who has a reason on screen. I also changed a member while the dialogs for a reason, an edit, a removal and the next drive were open.
- A visitor, a volunteer who has stepped down, a removed secretary's invitation, and ADMIN_EMAIL set to a volunteer's address.
- 28 odd pastes, the years 0000 and 9999, and an upgrade from 27893d5 with two welcomes under way.
- 2,000 members with 40 volunteers, where nothing was slow, and 20,000 members.

I didn't try a real mail relay or a backup.

### Bugs

**1. A pasted date with the month's name in it is saved as a phone number, and the member gets the wrong due date.**
- *Input.* Under "Paste a list", paste two columns, name and due date, with a tab between them: `Ned⇥30-Apr-27` and `Quin⇥15 May 2027`. The page says "Ned has no due date. Choose one below." Choose 2027-12-31, and send it again.
- *Right answer.* The paste is refused, as it is for `30/04/2027`. NOTES.md says that a row is bad if it has "a date for a phone number", and spreadsheets often write dates this way.
- *What it did.* It said "Added 2 members." Both are due on December 31, and their caller's cards show "30-Apr-27" and "15 May 2027" as the numbers to ring. Pasting the corrected row `Ned,555 0102,2027-04-30` then added a second Ned. `30 April 2027` and `April 30, 2027` get through too.

**2. A volunteer gets an email for each call that someone else has already tried.**
- *Input.* Ann records "No answer" for Mo, Ned and Pat, and hands all three back. Bo offers three calls and ticks them. The secretary confirms his three suggestions one by one, and Bo does nothing in between.
- *Right answer.* Bo gets one email. NOTES.md says that a volunteer is emailed "unless they already have one that they haven't tried", and he hasn't tried Mo.
- *What it did.* It sent three. Ann had been sent one for the same three members.

### For the owner to decide

I saw each of these. They look deliberate, or no rule covers them, but they could hurt someone.

- **A call that was made can be waived.** Ann records "Thinking it over", presses "Renewing" by mistake, and presses "Undo". The member is then "Not called yet", so the secretary is offered "Paid already", and Ann can be given one more call than she meant to make.
- **A call that wasn't made can't always be.** A member who is handed back stays at "No answer", so "Paid already" is refused though their new caller has never rung.
- **A caller can undo the secretary's "Paid already",** and nobody is told. If their room has gone, "Undo and hand back" leaves a member who has paid waiting for a new caller. NOTES.md's open question is about this case.
- **Unticking and ticking again cancels a friend's hand-back.** The member is suggested to them again, though they never pressed "Offer again".
- **Starting the next drive early can cost a lapsing member their call.** Pat, who had just paid and was due in a year, took Ann's only call from Mo, who was due in 12 days but had two friends.
- **A removed secretary keeps a second account** that they had invited and accepted, and it's still a secretary.
- **An erased reason stays readable in the data folder** for a while, even once its member is removed.
- **A phone number in a hint is accepted if there's a letter beside it,** as in `Tel 07700 900123` or `07700 900123 (m)`. Every volunteer sees hints.
- **Names that look the same can be listed twice:** "Mo Farrow" with a doubled or non-breaking space, or "O'Brien" with a curly apostrophe, even with the same number.
- **A very large club can't start its next drive.** With 20,000 members decided, it's refused with "the request is too large". By the request's size, that begins at about 19,000, or 13,000 if they all had callers.

## 2027-01-08, of c142389

This looked where the review above didn't. The code is the same, so its two bugs are still open. One more turned up, which is a nuisance and loses nothing.

**What I tried,** on the built server unless it says otherwise:
- Mail through an SMTP relay on the same machine: an outage with a kill and restart, refused and delayed addresses, 13 odd or repeated addresses, and 202 volunteers emailed at once.
- In Chromium: confirming row by row, Back with a dialog open, ticking while offline, an offer changed from elsewhere, and a restart while a reason was being saved. Also ten tabs at once, signing out on a shared device, a session that ends in a form, plain HTTP on a LAN name, and two far time zones.
- Two secretaries demoting each other at once, 150 times. A second server on the same data, and data files that were cut short or damaged.
- 13 odd names, 26 more pastes, and what carries over into the next drive. In a scene, an invitation that has expired.
- The page with 2,000 members, whose slowest screen took 2.4 s, and the server with 3,000 members and 200 volunteers.

I didn't try a relay that needs TLS or a login, or an HTTPS proxy. `stet release` passed, but this copy of Stet lacks the tools for `--verify`, `stet deploy docker` and out/backup, so **backups are still untried.**

### Bugs

**1. "Confirm" and "Give" often refuse the very pair that's on the screen, though only the secretary is using the app.**
- *Input.* Ann and Bo each offer three calls, and tick Mo, Ned and Pat, who are due on the same day. Suggestions shows Ann for Mo, Bo for Ned and Ann for Pat. The secretary confirms Ann for Pat, and the screen now shows Bo for Mo and Ann for Ned. She waits 15 seconds, and presses "Confirm" on Bo for Mo.
- *Right answer.* Bo is given Mo. NOTES.md has "Confirm" save nothing if its pair "has changed since it was shown", and this pair is shown and is still suggested. src/pairing.tests also expects that "the secretary confirms one row after another, and isn't stopped".
- *What it did.* It saved nothing, and said "That wasn't saved, because this has changed since you opened it." A second press worked, and then Ann for Ned was refused in the same way. "Give" does the same with three strangers, if each volunteer offers three welcomes.
- *How often.* I made two random clubs of 60, with eight volunteers who each ticked 20 and offered six calls, one of them a welcome. Always pressing the top row's "Confirm", it took 75 presses to confirm 46 calls in one club, and 65 in the other. That teaches her to press through the warning that's meant for someone else's change.

### For the owner to decide

I saw each of these. They follow the rules, or no rule covers them, but they could hurt someone.

- **An updated list doubles anyone whose number was updated.** Ned is listed with no number, the new list has one, and a second Ned is added with no warning. So too if a spreadsheet drops a leading 0, or the secretary corrects a number in the app and pastes her list again. README.md's "Pasting an updated list therefore doubles nobody" says too much. An updated due date is skipped, with its row.
- **A volunteer can be given calls and never be told.** One untried call stops all further emails. Ann still had Ned from the last drive, and got no email for two calls in the new one. After Sue undid "Paid already", Bo got none for his next call, though his card had last said "No need to ring".
- **The secretary isn't told of refused mail.** When the relay refuses an address, its invitee just stays "Invited", as does one whose link has expired. A refused email about calls isn't sent again, even when the volunteer is given another.
- **Moving a due date on by hand skips a year.** Mo renews, and the secretary edits his date from 2027 to 2028. The next drive makes him due in 2029.
- **Last drive's "Thinking it over" carries over,** so "Paid already" is refused for that member in the new drive, before anyone has rung them in it.
- **A second tap on "Renewing" can renew the next member.** The next card moves under the pointer. A double click is safe, but a separate click 0.35 s later renewed Mo as well as Ned, and Mo's call then counted as finished.
- **A paste's heading isn't checked against its columns.** Under "Name, Phone, Due, Email", each email address becomes a hint, which every volunteer sees. Under "Name, Phone, Joined", the date of joining becomes the due date. A lone heading "Full name" becomes a member.
- **Two volunteers can have the same name,** and Bo can rename himself "Ann". Suggestions and its menus show only the name, so the secretary can't tell which she's confirming.
