import widgets/dialog
import widgets/toasts
import ./comparing { EndingList }
import ./controls { PacketControls, SowingControls }
import ./doubles
import ./endings { Endings }
import ./help { Help }
import ./keys
import ./readout { Readout }
import ./slider
import ./stage { Legend, Stage }
import ./state

// No control discards an experiment without a "Discard".
claim before state.open_packet(_) {
  Endings.has_experiment returned false or dialog.confirm returned true
}

claim before state.remove_ending(letter) {
  Endings.is_experiment(_, letter) returned false or dialog.confirm returned true
}

view Page() {
  <main
    class="dark"
    on.keydown={keys.press(event)}
    on.pointerdown={doubles.note_press(event)}
    on.mousedown={doubles.note_mouse_down(event)}
  >
    <Stage/>
    <Legend/>
    <aside on.scrollend={slider.note_scroll_end()}>
      <hgroup>
        <h1>"Room for One More Seed"</h1>
        <p>"Each seed settles in the innermost notch where it fits. Nobody supplies an angle."</p>
      </hgroup>
      <Readout/>
      <SowingControls/>
      <EndingList/>
      <PacketControls/>
      <Help/>
    </aside>
    <dialog.ConfirmDialog/>
    <toasts.ToastList/>
  </main>
}
