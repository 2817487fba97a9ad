// Asks before a step that's hard to undo. A busy page hears of clicks late, so one that was made
// before a question was on screen could land on its buttons. That's no answer, and is dropped.
import browser
import widgets/dialog

// `accept` is the label of the button that says yes.
pub data Question { title: Text, detail: Text, accept: Text }

// When the latest question came on screen, or none until it has.
var shown_at: F64? = none

// Whether the pointer went down before then. It may have been let go since.
var is_press_early = false

pub fn ask(question: Question) -> Bool {
  claim if result { dialog.confirm returned true }

  note_when_shown()
  await dialog.confirm(
    question.title,
    detail: question.detail,
    accept: question.accept,
    is_destructive: true,
  )
}

// The first frame draws the question, and Chromium may begin four more before that's on screen.
action note_when_shown() {
  restart if running

  @shown_at = none
  await next_draw()
  for _ in 0..6 { _ = await Window.next_frame() }

  // An event's time is on the same clock as a click's, which in a page test a frame's isn't.
  @shown_at = Event("shown").time_stamp
}

fn is_early(time: F64) -> Bool { time < (@shown_at else return true) }

// A key or a finger on a button makes a click too, which has the time at which it was really made.
fn drop_early_clicks(around: HTMLElement) {
  around.on_pointerdown(press => @is_press_early = is_early(press.time_stamp), capture: true)
  around.on_click(click => {
    if @is_press_early or is_early(click.time_stamp) { click.stop_propagation() }
    @is_press_early = false
  }, capture: true)
}

// The page draws this once.
pub view Questions() {
  <div class="questions" on.mount={drop_early_clicks(element)}><dialog.ConfirmDialog/></div>
}
