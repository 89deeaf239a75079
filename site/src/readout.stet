// Says what the contacts show.
import ./changes { Change, changes_in }
import ./contacts { Hand }
import ./findings { sequence_of, steady_turn }
import ./garden { Entry }
import ./graph { Axes, history_of }
import ./pointing
import ./spirals { Pair }
import ./state

pub view Readout() {
  live counts = state.world.garden.counts_at(pointing.focus.ring_in(state.world.garden))
  live turn = steady_turn(state.world.garden.head.discs)

  <section>
    <header>
      <h2>
        if pointing.focus is :probe(_, _) { "On your ring" } else { "At the rim" }
      </h2>
      <span id="verdict">{verdict(@counts, state.world.garden.diary)}</span>
    </header>
    <dl class="counts">
      <div class="clockwise"><dt>"spirals clockwise"</dt><dd>{@counts.clockwise}</dd></div>
      <div class="counterclockwise">
        <dt>"the other way"</dt><dd>{@counts.counterclockwise}</dd>
      </div>
      <div class="turn">
        match @turn {
          some(degrees) => { <dt>"measured turn"</dt><dd>"{degrees.to_fixed(1)}°"</dd> }
          none => { <dt>"no steady turn"</dt><dd>"–"</dd> }
        }
      </div>
    </dl>
    <History/>
  </section>
}

fn verdict(counts: Pair, diary: [Entry]) -> Text {
  if counts != Pair {} { return sequence_of(counts)?.label else "Not a famous pair" }
  is_young = diary.all(entry => entry.counts == Pair {})
  if is_young { "Too few seeds to count" } else { "No spirals cross here" }
}

view History() {
  live endings = state.world.endings
  live shown = history_of(@endings.whole())
  live previous = if @endings.previous is some(letter) {
    history_of(@endings.gardens[letter])
  } else {
    []
  }

  live axes = Axes.fitting(@shown + @previous, state.world.garden.packet.count)
  live labels = @axes.labels(@shown)
  live reached = @axes.x(state.world.garden.head.seeds_placed())

  <figure class="history">
    <svg
      viewBox="0 0 {graph.width} {graph.height + scale_height}"
      role="img"
      aria-label="The counts at the rim, seed by seed"
    >
      <rect width={graph.width} height={graph.height} rx="4"/>
      <line class="reached" x1={@reached} x2={@reached} y1="0" y2={graph.height}/>
      if @endings.previous is not none {
        for hand in Hand.all {
          <polyline class="dashed {hand.name}" points={@axes.line(@previous, hand)}/>
        }
      }
      for hand in Hand.all {
        <g class="solid {hand.name}">
          <polyline points={@axes.line(@shown, hand)}/>
          for index, label in @labels.filter(label => label.hand == hand) key index {
            <text x={label.x} y={label.y}>{label.count}</text>
          }
        </g>
      }
      <Scale axes={@axes} changes={changes_in(@endings.whole())}/>
    </svg>
    <figcaption>
      <span class="solid">"Ending {@endings.shown.label}"</span>
      if @endings.previous is some(letter) { <span class="dashed">"Ending {letter.label}"</span> }
      <span class="pebble">"Pebble"</span>
      <span class="resize">"New size"</span>
    </figcaption>
  </figure>
}

const scale_height = 21.0

// The scale of seeds is under the graph, and has a mark at each change.
view Scale(axes: Axes, changes: List<Change>) {
  <g class="scale" transform="translate(0 {graph.height})">
    for seeds in axes.ticks() {
      <line x1={axes.x(seeds)} x2={axes.x(seeds)} y1="0" y2="8"/>
      <text x={axes.x(seeds)} y="19">{seeds}</text>
    }
    <line x1={graph.width} x2={graph.width} y1="0" y2="8"/>
    <text class="last" x={graph.width} y="19">"{axes.length.with_commas()} seeds"</text>
    for index, change in changes key index {
      match change.act {
        :pebble => <circle class="pebble" cx={axes.x(change.after)} cy="5" r="3.5"/>
        :resize(_) => <path class="resize" d="M {axes.x(change.after)} 1 l 4 8 h -8 z"/>
      }
    }
  </g>
}
