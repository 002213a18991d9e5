// The side of the page where the plan is changed.
import widgets/tabs
import ../steps { Step }
import ../workbench
import ./age_bands { AgeBands }
import ./blocks { Blocks }
import ./checks { Checks }
import ./practice { Practice }
import ./totals { Totals }

pub view Editor() {
  <section class="editor" aria-label="Plan">
    <div class="pane-bar">
      <tabs.Tabs
        id="steps"
        aria-label="Steps"
        items={Step.all}
        selected={steps.current}
        on.select={steps.go_to(value)}
        label={StepLabel}
      />
    </div>
    <tabs.Panel id="steps" class="pane-body" key={steps.current}>
      match steps.current {
        :totals => <Totals/>
        :blocks => <Blocks/>
        :bands => <AgeBands/>
        :checks => <Checks/>
        :practice => <Practice/>
      }
    </tabs.Panel>
  </section>
}

view StepLabel(step: Step) {
  live problems = workbench.findings.size()

  {step.label}
  if step == :checks and @problems > 0 { " " <span class="badge warning">"{@problems}"</span> }
}
