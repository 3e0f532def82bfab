# Notes

## Open questions

The brief is silent on these. Each says what the app does today.

- **Does a finished call still count toward a limit?** Yes. A limit is the number of calls for the whole drive.
- **Can a confirmed call ever be undone?** Yes, but only by a person. Until the member has decided, their caller can hand the call back, and the secretary can take it back.
- **Who gives a personal welcome?** A volunteer whom the secretary picks by hand. It is never suggested, and it counts toward their limit.
- **Can there be two secretaries?** Yes, so that one can hand over to the next. Each can read every reason for leaving, including those recorded before they took over.
- **How often do members renew?** Once a year.

## Rules that always hold

A *member* is someone whose renewal is due, and has no account. *Volunteers* and the *secretary* sign in, and the secretary is a volunteer too.

### Who may see and do what

- A visitor sees nothing of the club, and can't join without the secretary's invitation.
- A volunteer sees the names of the members who haven't decided, the line that helps to place each, and whether anyone knows them.
- Only the caller and the secretary can read a member's reason for leaving.
- Only the caller and the secretary can see a member's phone number.
- Only the caller and the secretary can record how a call went.
- Only you can say whom you know, and how many calls you can make.
- Only the secretary adds, edits and removes members, gives out calls, and invites volunteers.

### Suggestions and calls

- A suggestion never pairs strangers.
- A suggestion never takes a volunteer past their limit, even if every suggestion is confirmed.
- A suggestion never moves a confirmed call.
- The members with the fewest acquaintances are placed first. Nobody goes without a caller so that someone better known can have one.
- A member whom nobody knows is never in a suggestion, and is on the welcome list until they decide.
- A member has one caller at most, who knows them unless the call is a personal welcome.
- Nobody has more calls than they offered to make.
- A confirmed call never changes hands. Only its caller or the secretary can end it.

## Other rules that a user would notice
