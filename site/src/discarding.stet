// The two ways to lose an ending, which both ask first if it's an experiment. The claims in
// app.stet keep any other control from going around them.
import widgets/dialog
import ./endings { Letter }
import ./packets { Packet }
import ./pointing
import ./state
import ./viewpoint

pub action start_over(packet: Packet) {
  skip if running

  if state.world.endings.has_experiment() and not await ask_to_discard("this head") { return }
  state.open_packet(packet)
  viewpoint.show_all()
  pointing.clear()
}

pub action remove_ending(letter: Letter) {
  skip if running

  if state.world.endings.is_experiment(letter)
      and not await ask_to_discard("ending {letter.label}") {
    return
  }

  state.remove_ending(letter)
}

// The head stands still until the question is answered.
fn ask_to_discard(what: Str) -> Bool {
  state.set_awaiting_answer(true)
  discards = await dialog.confirm(
    "Discard {what}?",
    accept: "Discard",
    decline: "Keep it",
    is_destructive: true,
  )
  state.set_awaiting_answer(false)
  discards
}
