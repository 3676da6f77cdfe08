// A message for the student, which is shown until their next command.
pub data Notice { text: Text = "", tone: Tone = :plain }

pub type Tone = plain | good | bad
