import site
import ./board/board { Board }

const config = site.Config { base: "./" }

view Page() {
  <main class="dark">
    <header><h1>"Beads in the Right Order"</h1></header>
    <div class="stage"><Board/></div>
  </main>
}
