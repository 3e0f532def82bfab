// Keeps a second tap from recording something for the wrong member. As a press ends, cards move or
// a dialog closes, which can put another button under the finger.
import calls { Seen }
import widgets/dialog
import ../../src/calling { Standing }

// This outlasts a tap that begins a second later.
action settle() {
  restart if running

  await sleep(1_250ms)
}

var blocking_save_count = 0

// A card sends a `Seen` with every change, and only gets one from this guard's `save` or
// `save_answer`. So a new button is guarded too.
pub helper tap_guard(standing: Standing) {
  live decision = calls.deciding_on(standing)

  // All of the cards share this, since the tap may land on any of them.
  pub live is_blocking = settle.running or @blocking_save_count > 0

  // Blocks taps from now on, since a question that led here has closed already.
  pub fn save<E>(send: fn(Seen<Standing>) fails E) {
    @blocking_save_count += 1
    on_exit(() => {
      @blocking_save_count -= 1
      settle()
    })

    await send(@decision.seen)
  }

  // Only blocks taps once the reply has come, since nothing moves before then. A caller on a slow
  // line can meanwhile go on to their next card.
  pub fn save_answer<E>(send: fn(Seen<Standing>) fails E) {
    on_exit(() => settle())
    await send(@decision.seen)
  }

  pub fn confirm(title: Str, detail: Str, accept: Str) -> Bool {
    on_exit(() => settle())
    await dialog.confirm(title, detail, accept: accept)
  }

  // Call this when a dialog of the card's own closes.
  pub fn dialog_closed() { settle() }
}
