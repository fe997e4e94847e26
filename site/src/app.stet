import ./chapters/feel { Feel }
import ./drawing/shore { Shore }

view Page() {
  <header class="banner">
    <Shore/>
    <hgroup>
      <h1>"Sailing Toward the Wind"</h1>
      <p>"Why a jangada’s quickest way upwind points well away from the mark"</p>
    </hgroup>
  </header>
  <main><div class="chapter"><Feel/></div></main>
}
