// What volunteers tell the app: how many calls they can make, and how each one went.

pub type Limit = Int where 0 <= it <= 999, "Enter a number from 0 to 999."

// `welcome_limit` is how many of the calls may be welcomes. Each is none until they've said.
pub data Offer { limit: Limit?, welcome_limit: Limit? }

// Where a member's renewal stands.
pub table Status | label: Str {
  due            | "Not called yet"
  no_answer      | "No answer"
  thinking       | "Thinking it over"
  renewed        | "Renewed"
  left           | "Left"
}

pub fn Status.is_decided(self) -> Bool { self is :renewed | :left }

// The code on a refusal to undo "Paid already", when the caller's room has gone since.
pub const no_room_code = "no_room"

pub table Cause | label: Str {
  cost          | "The cost"
  no_time       | "No time"
  moved         | "Moved away"
  health        | "Health"
  unwelcome     | "Didn't feel at home"
  other         | "Something else"
  unsaid        | "Would rather not say"
}

pub type Note = Text where it.char_count() <= 1_000, "Keep this to 1,000 characters."

// Why a member left.
pub data Reason { cause: Cause, note: Note }
