import site
import ./views/sheet { Sheet }

const config = site.Config { base: "./" }

view Page() {
  <main class="desk"><div class="papers"><Sheet/></div></main>
}
