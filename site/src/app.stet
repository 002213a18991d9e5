import site
import widgets/toasts
import ./views/editor { Editor }
import ./views/forms { OpenForm }
import ./views/preview { Preview }
import ./views/top_bar { TopBar }

const config = site.Config { base: "./" }

view Page() {
  <div class="app">
    <TopBar/>
    <main class="workspace"><Editor/><Preview/></main>
    <OpenForm/>
    <toasts.ToastList/>
  </div>
}
