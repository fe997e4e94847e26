import icons { Icon }
import widgets/tabs
import widgets/toasts
import ./about { About }
import ./chapters/diagram { Diagram }
import ./chapters/feel { Feel }
import ./chapters/race { Race }
import ./chapters/trim { Trim }
import ./coach { Coach }
import ./drawing/frame { ChapterPanel }
import ./drawing/shore { Shore }
import ./rules/goals { Chapter }

var chapter = Chapter.feel

view Page() {
  <header class="banner">
    <Shore/>
    <hgroup>
      <h1>"Sailing Toward the Wind"</h1>
      <p>"Why a jangada’s quickest way upwind points well away from the wind"</p>
    </hgroup>
  </header>
  <main id="lesson" tabindex="-1">
    <tabs.Tabs
      id="chapters"
      aria-label="Chapters"
      items={Chapter.all}
      selected={@chapter}
      on.select={@chapter = value}
    >
      view label(item) {
        <span class="numeral" aria-hidden="true">
          if coach.is_complete(item) { <Icon name={icons.check}/> } else { "{Int(item) + 1}" }
        </span>
        {item.title}
      }
    </tabs.Tabs>
    <ChapterPanel id="chapters">
      match @chapter {
        :feel => <Feel/>
        :trim => <Trim/>
        :diagram => <Diagram/>
        :race => <Race/>
      }
      <div class="coach">
        <Coach chapter={@chapter}/>
        <NextButton/>
      </div>
    </ChapterPanel>
  </main>
  <About/>
  <toasts.ToastList/>
}

view NextButton() {
  fn turn_to(next: Chapter) {
    @chapter = next
    Window.focus("lesson")
    Window.scroll_to("lesson")
  }

  if Chapter.all.get(Int(@chapter) + 1) is some(next) {
    <button class.primary={coach.is_complete(@chapter)} on.click={turn_to(next)}>
      "Next: {next.title}"
      <Icon name={icons.arrow_right}/>
    </button>
  }
}
