// The frame round a chapter's drawing, which keeps it still on the screen while it's pressed. A
// drag changes the words around the drawing, and that would move it under the pointer.
import browser
import page { Rect }

// Where the frame was in the window when its drawing was pressed.
var pinned: Rect? = none

// The chapter keeps this much height after a press, so that the page doesn't jump when that's over.
pub var kept_height = 0.0

pub fn pin() {
  @pinned = page.rect(".frame figure")
  @kept_height = height_in_view()
}

pub fn unpin() { @pinned = none }

// Unpins the frame, and scrolls the page to meet it, if words that were added have moved its place.
pub action unpin_in_place() {
  restart if running

  held = @pinned.take() else return
  _ = await Window.next_frame()

  // A frame that sticks to the top of the window follows only a part of each scroll.
  while page.rect(".frame figure") is some(now) and (now.y - held.y).abs() >= 1.0 {
    before = window.scroll_y
    window.scroll_by(0.0, now.y - held.y)
    if window.scroll_y == before { return }
  }
}

// How much of its height the chapter needs, for the page and the frame to stay where they are.
fn height_in_view() -> F64 {
  chapter = page.rect(".chapter") else return 0.0
  frame = page.rect(".frame") else return 0.0
  min(chapter.height, max(F64(Window.size().1), frame.y + frame.height) - chapter.y)
}

// The kept height is given back as it goes out of sight.
task give_back_height {
  run while @kept_height > 0.0

  loop {
    await Window.wait_for(["scroll", "resize"])
    @kept_height = height_in_view().clamp(0.0, @kept_height)
  }
}

pub view Frame(children: view()) {
  task forget_on_leaving {
    on_exit(() => {
      unpin()
      @kept_height = 0.0
    })

    await sleep(forever)
  }

  <div
    class="frame"
    class.pinned={@pinned is not none}
    style.--left="{@pinned?.x else 0.0}px"
    style.--top="{@pinned?.y else 0.0}px"
    style.--width="{@pinned?.width else 0.0}px"
    style.--height="{@pinned?.height else 0.0}px"
  >
    <figure>children()</figure>
  </div>
}
