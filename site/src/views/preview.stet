// The side of the page that shows what will be printed.
import icons { Icon }
import widgets/tabs
import ../workbench
import ./guide { Guide }
import ./sheet { Sheet }

table Document | label: Str        | print: Str {
  sheet        | "Tally sheet"     | "Print sheet"
  guide        | "Adding-up guide" | "Print guide"
}

var shown = Document.sheet

live is_empty = match @shown {
  :sheet => workbench.pages.is_empty()
  :guide => workbench.all_totals.is_empty()
}

pub view Preview() {
  <section class="preview" aria-label="Preview">
    <div class="pane-bar">
      <tabs.Tabs
        id="documents"
        aria-label="Documents"
        items={Document.all}
        selected={@shown}
        on.select={@shown = value}
      >
        view label(document) { {document.label} }
      </tabs.Tabs>
      <button class="primary" disabled={@is_empty} on.click={Window.print()}>
        <Icon name={icons.printer}/>{@shown.print}
      </button>
    </div>
    <tabs.Panel id="documents" class="pane-body">
      <div class="papers">
        match @shown {
          :sheet if @is_empty => <EmptyPaper>
            "The sheet appears here once an activity is in a block."
          </EmptyPaper>
          :guide if @is_empty => <EmptyPaper>
            "The guide appears here once an office wants a total."
          </EmptyPaper>
          :sheet => <Sheet/>
          :guide => <Guide/>
        }
      </div>
    </tabs.Panel>
  </section>
}

view EmptyPaper(children: view()) {
  <p class="empty-paper">children()</p>
}
