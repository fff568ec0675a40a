// The keyboard shortcuts, for running the page while talking to a room.
import widgets/shortcuts { Command }
import ./state

type Shortcut = play | next | back | lens

const commands: List<Command<Shortcut>> = [
  Command { id: :play, label: "Run or pause", keys: "p" },
  Command { id: :next, label: "Next year", keys: "n" },
  Command { id: :back, label: "Back a year", keys: "b" },
  Command { id: :lens, label: "Streets or inspections", keys: "i" },
]

var listener = shortcuts.Listener()

pub fn press(key: KeyEvent) {
  shortcut = @listener.press(key, commands) else return
  match shortcut {
    :play => state.toggle_playing()
    :next => state.pause_and_move(state.session.shown + 1)
    :back => state.pause_and_move(state.session.shown - 1)
    :lens => state.look_through(if state.lens == :actual { :inspected } else { :actual })
  }
}

pub view KeyHints() {
  <footer class="key-hints wide-only"><shortcuts.Sheet commands={commands}/></footer>
}
