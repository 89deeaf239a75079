// Says what the contacts show.
import ./contacts { Hand }
import ./findings { sequence_of, steady_turn }
import ./garden { Entry }
import ./graph { Axes }
import ./spirals { Pair }
import ./state
import ./viewpoint

pub view Readout() {
  live counts = state.world.garden.counts_at(viewpoint.focus.ring_in(state.world.garden))
  live turn = steady_turn(state.world.garden.head.discs)

  <section>
    <header>
      <h2>
        if viewpoint.focus is :probe(_, _) { "On your ring" } else { "At the rim" }
      </h2>
      <span id="verdict">{verdict(@counts, state.world.garden.diary)}</span>
    </header>
    <dl class="counts">
      <div class="clockwise"><dt>"spirals clockwise"</dt><dd>{@counts.clockwise}</dd></div>
      <div class="counterclockwise">
        <dt>"the other way"</dt><dd>{@counts.counterclockwise}</dd>
      </div>
      <div class="turn">
        match @turn {
          some(degrees) => { <dt>"measured turn"</dt><dd>"{degrees.to_fixed(1)}°"</dd> }
          none => { <dt>"no steady turn"</dt><dd>"–"</dd> }
        }
      </div>
    </dl>
    <History/>
  </section>
}

fn verdict(counts: Pair, diary: [Entry]) -> Text {
  if counts != Pair {} { return sequence_of(counts)?.label else "Not a famous pair" }
  is_young = diary.all(entry => entry.counts == Pair {})
  if is_young { "Too few seeds to count" } else { "No spirals cross here" }
}

view History() {
  live axes = Axes.fitting(state.world.garden.diary, state.world.garden.head.seeds_left)

  <svg
    class="history"
    viewBox="0 0 {graph.width} {graph.height}"
    role="img"
    aria-label="The counts so far"
  >
    for hand in Hand.all {
      <g class={if hand == :clockwise { "clockwise" } else { "counterclockwise" }}>
        <polyline points={@axes.line(state.world.garden.diary, hand)}/>
        for index, label in @axes.labels(state.world.garden.diary, hand) key index {
          <text x={label.x} y={label.y}>{label.count}</text>
        }
      </g>
    }
    <text class="caption" x={graph.width - 6.0} y={graph.height - 6.0}>
      "the counts, from first seed to last"
    </text>
  </svg>
}
