// What a speaker writes about their talk. A form shows the message that follows each `where`.

pub type Title = Text
  where not it.is_blank() and it.char_count() <= 120, "Enter a title of up to 120 characters."

pub type Summary = Text where it.char_count() <= 2_000, "Keep the summary to 2,000 characters."

pub type IdeaName = Text
  where not it.is_blank() and it.char_count() <= 80, "Name each idea in up to 80 characters."

pub type IdeaList = List<IdeaName> where it.size <= 40, "List at most 40 ideas."

pub data Outline {
  title: Title,
  summary: Summary = "",
  explains: IdeaList = [],
  assumes: IdeaList = [],
}
