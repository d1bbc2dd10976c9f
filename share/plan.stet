// The seminar as every member sees it.

pub data Member { key id: Text, name: Text }

pub data Talk {
  key id: Text,
  speaker: Member,
  title: Text,
  summary: Text = "",
  explains: List<Text> = [],
  assumes: List<Text> = [],
  recaps: List<Text> = [],
}

pub data Plan { unscheduled: List<Talk> }
