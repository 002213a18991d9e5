// The side of the page where the plan is changed.
import widgets/tabs
import ./blocks { Blocks }
import ./totals { Totals }

pub table Step | label: Str {
  totals       | "Totals"
  blocks       | "Blocks"
}

var step = Step.totals

pub view Editor() {
  <section class="editor" aria-label="Plan">
    <div class="pane-bar">
      <tabs.Tabs
        id="steps"
        aria-label="Steps"
        items={Step.all}
        selected={@step}
        on.select={@step = value}
      >
        view label(each) { {each.label} }
      </tabs.Tabs>
    </div>
    <tabs.Panel id="steps" class="pane-body" key={@step}>
      match @step {
        :totals => <Totals/>
        :blocks => <Blocks/>
      }
    </tabs.Panel>
  </section>
}
