import widgets/tabs
import widgets/toasts
import ./chapters/diagram { Diagram }
import ./chapters/feel { Feel }
import ./chapters/race { Race }
import ./chapters/trim { Trim }
import ./drawing/shore { Shore }

table Chapter | title: Str {
  feel        | "The felt wind"
  trim        | "Drive and slip"
  diagram     | "Speed diagram"
  race        | "The race"
}

var chapter = Chapter.feel

view Page() {
  <header class="banner">
    <Shore/>
    <hgroup>
      <h1>"Sailing Toward the Wind"</h1>
      <p>"Why a jangada’s quickest way upwind points well away from the mark"</p>
    </hgroup>
  </header>
  <main>
    <tabs.Tabs
      id="chapters"
      aria-label="Chapters"
      items={Chapter.all}
      selected={@chapter}
      on.select={@chapter = value}
    >
      view label(item) {
        <span class="numeral" aria-hidden="true">"{Int(item) + 1}"</span>
        {item.title}
      }
    </tabs.Tabs>
    <tabs.Panel id="chapters" class="chapter">
      match @chapter {
        :feel => <Feel/>
        :trim => <Trim/>
        :diagram => <Diagram/>
        :race => <Race/>
      }
    </tabs.Panel>
  </main>
  <toasts.ToastList/>
}
