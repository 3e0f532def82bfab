// What the secretary enters about a member. A form shows the message that follows each `where`.
import time

pub type Name = Text
  where not it.is_blank() and it.char_count() <= 100, "Enter a name of up to 100 characters."

pub type Phone = Text where it.char_count() <= 40, "Keep the phone number to 40 characters."

// A line that helps a volunteer to put a face to the name, such as "Tuesday doubles".
pub type Hint = Text where it.char_count() <= 120, "Keep the hint to 120 characters."

pub data Details { name: Name, phone: Phone, due: time.Date, hint: Hint }

// The same name and phone number mean one person, whatever the hint.
pub const namesake_advice = "To add a different person, vary the name, such as “John Smith Jr”."
