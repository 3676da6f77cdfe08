// Why the editor won't do what it was asked, in words for the student.
pub data Refusal { reason: Text }

pub fn refuse(reason: Str) -> never { fail Refusal { reason } }
