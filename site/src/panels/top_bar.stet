// The bar along the top of the page.
import icons { Icon }

pub view TopBar() {
  <header>
    <span class="logo"><Icon name={icons.keyboard}/></span>
    <h1>"Keyboard Focus Wiring"</h1>
    <p class="muted">"Does this panel work without a mouse, in every mode?"</p>
  </header>
}
