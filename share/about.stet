// The heading of the plan.

pub type Line = Text where it.char_count() <= 120, "Keep it to 120 characters."

// The page has a name of its own for a seminar whose `name` is blank.
pub data About { name: Line = "", meets: Line = "" }
