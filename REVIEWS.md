# Reviews

## 2027-01-08, of 7180c32

Two small bugs turned up. I saw no strangers paired, no limit passed, no call moved and no reason leaked.

**What I tried,** all on the built server:
- 4,600 random requests in a small club, 1,600 of them eight at a time, with four kills and restarts. After each request or burst, I checked the limits and waived calls, and compared both lists with every possible plan.
- In Chromium: double clicks, "Paid already" and both kinds of Undo, a phone's width, and demoting a secretary who has a reason on screen. I also changed a member while the dialogs for a reason, an edit, a removal and the next drive were open.
- A visitor, a volunteer who has stepped down, a removed secretary's invitation, and ADMIN_EMAIL set to a volunteer's address.
- 28 odd pastes, the years 0000 and 9999, and an upgrade from 27893d5 with two welcomes under way.
- 2,000 members with 40 volunteers, where nothing was slow, and 20,000 members.

I didn't try a real mail relay or a backup.

### Bugs

**1. A pasted date with the month's name in it is saved as a phone number, and the member gets the wrong due date.**
- *Input.* Under "Paste a list", paste two columns, name and due date, with a tab between them: `Ned⇥30-Apr-27` and `Quin⇥15 May 2027`. The page says "Ned has no due date. Choose one below." Choose 2027-12-31, and send it again.
- *Right answer.* The paste is refused, as it is for `30/04/2027`. NOTES.md says that a row is bad if it has "a date for a phone number", and spreadsheets often write dates this way.
- *What it did.* It said "Added 2 members." Both are due on December 31, and their caller's cards show "30-Apr-27" and "15 May 2027" as the numbers to ring. Pasting the corrected row `Ned,555 0102,2027-04-30` then added a second Ned. `30 April 2027` and `April 30, 2027` get through too.

**2. A volunteer gets an email for each call that someone else has already tried.**
- *Input.* Ann records "No answer" for Mo, Ned and Pat, and hands all three back. Bo offers three calls and ticks them. The secretary confirms his three suggestions one by one, and Bo does nothing in between.
- *Right answer.* Bo gets one email. NOTES.md says that a volunteer is emailed "unless they already have one that they haven't tried", and he hasn't tried Mo.
- *What it did.* It sent three. Ann had been sent one for the same three members.

### For the owner to decide

I saw each of these. They look deliberate, or no rule covers them, but they could hurt someone.

- **A call that was made can be waived.** Ann records "Thinking it over", presses "Renewing" by mistake, and presses "Undo". The member is then "Not called yet", so the secretary is offered "Paid already", and Ann can be given one more call than she meant to make.
- **A call that wasn't made can't always be.** A member who is handed back stays at "No answer", so "Paid already" is refused though their new caller has never rung.
- **A caller can undo the secretary's "Paid already",** and nobody is told. If their room has gone, "Undo and hand back" leaves a member who has paid waiting for a new caller. NOTES.md's open question is about this case.
- **Unticking and ticking again cancels a friend's hand-back.** The member is suggested to them again, though they never pressed "Offer again".
- **Starting the next drive early can cost a lapsing member their call.** Pat, who had just paid and was due in a year, took Ann's only call from Mo, who was due in 12 days but had two friends.
- **A removed secretary keeps a second account** that they had invited and accepted, and it's still a secretary.
- **An erased reason stays readable in the data folder** for a while, even once its member is removed.
- **A phone number in a hint is accepted if there's a letter beside it,** as in `Tel 07700 900123` or `07700 900123 (m)`. Every volunteer sees hints.
- **Names that look the same can be listed twice:** "Mo Farrow" with a doubled or non-breaking space, or "O'Brien" with a curly apostrophe, even with the same number.
- **A very large club can't start its next drive.** With 20,000 members decided, it's refused with "the request is too large". By the request's size, that begins at about 19,000, or 13,000 if they all had callers.
