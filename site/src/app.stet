import site
import widgets/dialog
import widgets/shortcuts { Command }
import widgets/toasts
import ./views/forms { OpenForm }
import ./views/top_bar { TopBar }
import ./views/workspace { Workspace }
import ./workbench

const config = site.Config { base: "./" }

type Shortcut = undo | redo

const commands = [
  Command { id: Shortcut.undo, label: "Undo", keys: "mod+z" },
  Command { id: Shortcut.redo, label: "Redo", keys: "mod+shift+z" },
]

view Page() {
  var listener = shortcuts.Listener()

  <div
    class="app"
    on.keydown={match @listener.press(event, commands) {
      some(:undo) => workbench.step_back()
      some(:redo) => workbench.step_forward()
      none => {}
    }}
  >
    <TopBar/>
    <Workspace/>
    <OpenForm/>
    <dialog.ConfirmDialog/>
    <toasts.ToastList/>
  </div>
}
