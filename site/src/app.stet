import site
import ./views/preview { Preview }

const config = site.Config { base: "./" }

view Page() {
  <div class="app"><main class="workspace"><Preview/></main></div>
}
