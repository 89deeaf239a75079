import ./controls { PacketControls, SowingControls }
import ./keys { Help }
import ./readout { Readout }
import ./stage { Legend, Stage }

view Page() {
  <main class="dark" on.keydown={keys.press(event)}>
    <Stage/>
    <Legend/>
    <aside>
      <hgroup>
        <h1>"Room for One More Seed"</h1>
        <p>"Each seed settles in the innermost notch where it fits. Nobody supplies an angle."</p>
      </hgroup>
      <Readout/>
      <SowingControls/>
      <PacketControls/>
      <Help/>
    </aside>
  </main>
}
