// deduce [FILE]
//
// A full-screen editor for natural deduction proofs, with a library of lemmas that's kept in FILE.
import cli
import io
import json
import screen_io { ScreenIo }
import settings
import system
import terminal
import extra/term_ui as ui
import ./app { App }
import ./records
import ./refusal
import ./shelf { Shelf }
import ./view

// An editor for natural deduction proofs. It saves them in FILE, or else in
// ~/.local/share/deduce/library.json.
data Options { file: cli.File? }

Options is cli.Cli { file as "FILE" }

// How long the program has to finish after a signal such as SIGTERM.
const time_to_stop = 5s

fn library_path(options: Options) -> Path fails settings.Invalid | io.Error {
  if options.file is some(file) { return file.path() }

  folder = settings.path("XDG_DATA_HOME/deduce")
    else settings.path("HOME/.local/share/deduce")
    else fail settings.invalid("HOME", "it isn't set, so name a FILE")
  io.make_folders(folder)
  "{folder}/library.json"
}

// Takes over the terminal, runs the view until it ends, and then puts the terminal back.
fn run_on_screen(edit app: App) -> ui.Ending {
  // Without the mouse, students can select a proof and copy it.
  options = ui.Options { uses_mouse: false, uses_alt: false }
  (ending, received) = terminal.full_screen(time_to_stop, screen => with ScreenIo = screen.io() {
    ui.run(edit app, options, (edit draft, edit provider) => with ui.View = edit provider {
      view.show(edit draft)
    })
  })

  // If a signal stopped the program, it exits by that signal once main has returned.
  if received is some(signal) { Signals.exit_with_signal(signal) }
  ending
}

// After Ctrl-C or a signal nobody can be asked, so unsaved work is kept under a name of its own.
fn rescue(edit app: App) {
  space = app.workspace else return
  if not space.has_unsaved_work() { return }

  record = records.Record.of("{space.filing.title} (recovered)", space.proof())
  app.shelf.change(:put_beside(record, space.proof().citations())) catch refusal {
    Console.print(json.encode(app.shelf.export(record.name, space.proof())))
    io.print_error("deduce: your work is printed above, as a library of its own. {refusal.reason}")
    return
  }

  newest = app.shelf.library.entries.last() else panic("it has just been added")
  io.print_error("deduce: your work is saved as \"{newest.record.name}\"")
}

fn main() -> u8 {
  options = cli.read<Options>("deduce") catch e { return cli.report(e) }
  path = library_path(options) catch e { return io.report(1, "deduce: {e}") }
  shelf = Shelf.load(path) catch e {
    return match e {
      io.Error(problem) => io.report(1, "deduce: {problem}")
      refusal.Refusal(problem) =>
        io.report(1, "deduce: can't use {path.display()}. {system.unquoted_line(problem.reason)}")
    }
  }

  var app = App { shelf }
  ending = run_on_screen(edit app) catch e {
    rescue(edit app)
    return io.report(1, "deduce: can't use the terminal: {e}")
  }

  rescue(edit app)
  match ending {
    :quit => 0
    :interrupted => 130  // as a shell reports Ctrl-C
  }
}
