// The controls for sowing the head, and for looking at it.
import icons { Icon }
import ./disc { center }
import ./discarding
import ./lens { Lens }
import ./packets { Packet }
import ./slider { SizeSlider }
import ./state
import ./world { Pace }

pub view SowingControls() {
  live size = state.world.seed_size
  live size_now = (state.world.garden.latest().scale * 100.0).round().to_int_clamped()

  <section>
    <header>
      <h2>"Coming seeds"</h2>
      <output id="size">
        if @size_now == @size { "{@size}%" } else { "{@size_now}% → {@size}%" }
      </output>
    </header>
    <SizeSlider/>
    <div class="steps">
      <button disabled={state.world.garden.head.seeds_placed() == 0} on.click={state.go_back_one()}>
        "One seed back"
      </button>
      <button disabled={state.world.garden.head.seeds_left == 0} on.click={state.sow_one()}>
        "One more seed"
      </button>
      <button disabled={not state.world.garden.can_wedge()} on.click={state.wedge(center)}>
        "Wedge in a pebble"
      </button>
      <button disabled={not state.world.garden.has_pebble()} on.click={state.lift_pebble()}>
        "Lift out a pebble"
      </button>
    </div>
    <div class="segmented" role="group" aria-label="Pace">
      for pace in Pace.all { <PaceButton pace={pace}/> }
    </div>
    <GoToSeed/>
    <Tally/>
  </section>
}

// It's above the list of endings, which would otherwise push it out of sight as it grew.
view Tally() {
  live count = state.world.garden.packet.count
  live placed = state.world.garden.head.seeds_placed()
  live left = state.world.garden.head.seeds_left

  <div class="tally">
    <progress aria-label="Seeds placed" max={@count} value={@placed}></progress>
    <span id="tally">
      "{@placed.with_commas()} placed + {@left.with_commas()} left = {@count.with_commas()}"
    </span>
  </div>
}

view GoToSeed() {
  var typed = ""
  var is_refused = false
  live range = "0 to {state.world.garden.packet.count.with_commas()}"

  fn go() {
    found = state.world.garden.packet.read_seeds(@typed)
    @is_refused = found is none
    state.go_to(found else return)
    @typed = ""
  }

  <form class="go" on.submit={go()}>
    <label for="seed">"Go to seed"</label>
    <input
      id="seed"
      inputmode="numeric"
      autocomplete="off"
      placeholder={@range}
      aria-invalid={@is_refused}
      value={edit @typed}
      on.input={@is_refused = false}
    />
    <button>"Go"</button>
    if @is_refused {
      <small class="danger" role="alert">"Enter a whole number from {@range}."</small>
    }
  </form>
}

view PaceButton(pace: Pace) {
  <button aria-pressed={state.world.pace == pace} on.click={state.set_pace(pace)}>
    match pace {
      :rewind => <Icon name={icons.rewind}/>
      :pause => <Icon name={icons.pause}/>
      :grow => <Icon name={icons.play}/>
      :hurry => <Icon name={icons.fast_forward}/>
    }
    {pace.label}
  </button>
}

pub view PacketControls() {
  live packet = state.world.garden.packet
  live left = state.world.garden.head.seeds_left

  <section>
    <header><h2>"Packet"</h2></header>
    <div class="buttons">
      <select aria-label="Kind of seed" value={@packet} on.change={discarding.start_over(value)}>
        for choice in Packet.all { <option value={choice.name}>{choice.label}</option> }
      </select>
      <button class.primary={@left == 0} on.click={discarding.start_over(@packet)}>
        "Start over"
      </button>
    </div>
    <small>{@packet.about}</small>
  </section>
}

pub view LensPicker() {
  <div class="segmented lenses" role="group" aria-label="What to show">
    for choice in Lens.all {
      <button aria-pressed={state.chosen_lens == choice} on.click={state.set_lens(choice)}>
        {choice.label}
      </button>
    }
  </div>
}
