// The frame round a chapter's drawing, which keeps it still on the screen while it's pressed. A
// drag changes the words around the drawing, and that would move it under the pointer.
//
// The stage only says when a press begins and how it ends. The rest is here and in frame.css. While
// it's pressed, the frame is pinned to the screen. Afterward, the page scrolls to make up for words
// that got longer, and the chapter keeps the room of those that got shorter.
import browser
import page { Rect }
import widgets/tabs

// Where the frame was in the window when its drawing was pressed.
var pinned: Rect? = none

// The chapter keeps this much height after a press, so that the page doesn't jump when that's over.
var kept_height = 0.0

// A press has begun.
pub fn pin() {
  @pinned = page.rect(".frame figure")
  @kept_height = height_in_view()
}

// The press has turned out to be a scroll, so the frame goes with the page.
pub fn unpin() { @pinned = none }

// The press has been let go. If words that were added have moved the frame's place, the page
// scrolls to meet it.
pub action unpin_in_place() {
  restart if running

  held = @pinned.take() else return
  _ = await Window.next_frame()

  // A frame that sticks to the top of the window follows only a part of each scroll.
  while page.rect(".frame figure") is some(now) and (now.y - held.y).abs() >= 1.0 {
    before = window.scroll_y
    window.scroll_by(0.0, now.y - held.y)
    if window.scroll_y == before { return }
  }
}

// How much of its height the chapter needs, for the page and the frame to stay where they are.
fn height_in_view() -> F64 {
  chapter = page.rect(".chapter") else return 0.0
  frame = page.rect(".frame") else return 0.0
  min(chapter.height, max(F64(Window.size().1), frame.y + frame.height) - chapter.y)
}

// The kept height is given back as it goes out of sight.
task give_back_height {
  run while @kept_height > 0.0

  loop {
    await Window.wait_for(["scroll", "resize"])
    @kept_height = height_in_view().clamp(0.0, @kept_height)
  }
}

// The panel of the tabs with this `id`, which holds a chapter and the room that's kept for it.
pub view ChapterPanel(id: HtmlName, children: view()) {
  <tabs.Panel id={id} class="chapter" style.min-height="{@kept_height}px">children()</tabs.Panel>
}

pub view Frame(children: view()) {
  task forget_on_leaving {
    on_exit(() => {
      unpin()
      @kept_height = 0.0
    })

    await sleep(forever)
  }

  <div
    class="frame"
    class.pinned={@pinned is not none}
    style.--left="{@pinned?.x else 0.0}px"
    style.--top="{@pinned?.y else 0.0}px"
    style.--width="{@pinned?.width else 0.0}px"
    style.--height="{@pinned?.height else 0.0}px"
  >
    <figure>children()</figure>
  </div>
}
