// How long a talk has for recaps, and how long one takes.

pub type Minutes = Int where 0 <= it <= 30, "Allow from 0 to 30 whole minutes for recaps."
pub type Length = Int where 1 <= it <= 30, "A recap takes from 1 to 30 whole minutes."

// These hold until a talk's speaker says otherwise.
pub const usual_minutes: Minutes = 10
pub const usual_length: Length = 5
