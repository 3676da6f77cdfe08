// Decides whether the open proof is saved, and under what name.
import ./library { Library }
import ./notice { Notice }
import ./proof { Proof }
import ./records { Record, saved_steps }
import ./refusal { Refusal, refuse }
import ./shelf { Shelf }

// How the open proof is kept in the library. `title` is the name that it has, or the one to
// suggest.
pub data Filing { title: Text, saved: Saved = :not_yet }

// What the proof was when it was last opened or saved.
pub type Saved = not_yet | draft(Record) | lemma(Record)

// What the student has just done.
pub type Occasion = asked_to_save | made_step | undid_or_redid

pub type Outcome =
  | not_due
  | written(Notice)
  | not_written(Notice)
  // The student has to be asked for a name, and told if the proof's own was refused.
  | needs_name(Refusal?)

pub fn Filing.of(record: Record, is_lemma: Bool) -> Filing {
  Filing { title: record.name, saved: if is_lemma { :lemma(record) } else { :draft(record) } }
}

pub fn Filing.lacks(self, work: Proof) -> Bool {
  steps = saved_steps(work)
  match @saved {
    :not_yet => not steps.is_empty()
    :draft(record) => steps != record.steps
    // Undoing part of a lemma, to look through it, makes nothing new to save.
    :lemma(record) => steps != record.steps.first_items(steps.size)
  }
}

// A proof is saved when the student asks, and as soon as it's finished. A draft is saved in place.
// Anything else needs a name, since a lemma is never replaced.
pub fn Filing.save(edit self, occasion: Occasion, work: Proof, edit shelf: Shelf) -> Outcome {
  is_due = occasion == :asked_to_save or (work.is_finished() and @lacks(work))
  if not is_due { return :not_due }

  match @saved {
    :draft(record) => @write(record.name, work, edit shelf) catch Refusal(refusal) {
      ask_or_remind(occasion, refusal)
    }
    :lemma(record) if record.steps == saved_steps(work) => {
      shelf.reread()
      if shelf.library.find(record.name)?.record == some(record) {
        return :not_written(Notice { text: "This is saved already." })
      }

      // Another window has deleted it.
      @saved = :not_yet
      ask_or_remind(occasion, none)
    }
    :lemma(_) | :not_yet => ask_or_remind(occasion, none)
  }
}

// After undo or redo, the next key is often another, which a question would take for its answer.
fn ask_or_remind(occasion: Occasion, refusal: Refusal?) -> Outcome {
  if occasion != :undid_or_redid { return :needs_name(refusal) }

  reminder = "The proof is finished. Press s to save it."
  if refusal is some(problem) { refuse("{problem.reason}\n{reminder}") }
  :not_written(Notice { text: reminder })
}

pub fn Filing.suggested_name(self, library: Library) -> Text { library.free_name(@title) }

// Saves the proof under the name that was typed, or the suggested one if that's blank.
pub fn Filing.save_as(edit self, typed: Str, work: Proof, edit shelf: Shelf) -> Outcome {
  name: Text = if typed.is_blank() { @suggested_name(shelf.library.value) } else { typed.trim() }
  @write(name, work, edit shelf)
}

fn Filing.write(edit self, name: Str, work: Proof, edit shelf: Shelf) -> Outcome {
  record = Record.of(name, work)
  continues = if @saved is :draft(last) | :lemma(last) { some(last) } else { none }
  shelf.change(:put(record, work.citations(), continues))
  self = Filing.of(record, work.is_finished())
  text = if work.is_finished() {
    "Proved, and saved as the lemma \"{@title}\"."
  } else {
    "Saved as \"{@title}\"."
  }

  :written(Notice { text, tone: :good })
}
