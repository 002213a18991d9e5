// The plan and the paper: side by side on a wide screen, and one at a time on a narrow one.
import extra/panes/divider { Divider }
import ./editor { Editor }
import ./preview { Preview }

// The editor's width, as a percentage of the window's.
const narrowest = 35
const widest = 65

pub view Workspace() {
  var share = 50
  var share_at_grab = 50
  var shows_paper = false

  fn resize(pixels: Int) {
    (window_width, _) = Window.size()
    @share = (@share_at_grab + pixels * 100 / max(window_width, 1)).clamp(narrowest, widest)
  }

  <main class="workspace" class.on-paper={@shows_paper} style.--share="{@share}%">
    <Editor/>
    <Divider
      class="divider"
      label="Width of the plan"
      size={@share}
      least={narrowest}
      most={widest}
      step={48}
      on.grab={@share_at_grab = @share}
      on.move={resize(value)}
      on.release={}
    />
    <Preview/>
    <div class="switcher segmented" role="group" aria-label="Show">
      <button aria-pressed={not @shows_paper} on.click={@shows_paper = false}>
        "Edit the plan"
      </button>
      <button aria-pressed={@shows_paper} on.click={@shows_paper = true}>"See and print"</button>
    </div>
  </main>
}
