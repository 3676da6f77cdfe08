// The state of the interface, and what the student can do to it.

pub data App { typed: Text = "" }

pub fn App.new() -> App { App {} }
