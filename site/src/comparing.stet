// The list of endings, in which a class compares them and chooses one to show.
import fields
import icons { Icon }
import extra/data_table
import ./changes { last_change }
import ./discarding
import ./endings { Endings, Letter }
import ./state

// `counts` are those at the rim, unless the ending `stops_at` fewer seeds than are placed.
data Row { letter: Letter, change: Text, counts: (Int, Int)?, stops_at: Int }

Row is fields.Fields

fn rows_of(endings: Endings, placed: Size) -> List<Row> {
  Letter.all.filter_map(letter => {
    garden = try endings.gardens.get(letter)
    Row {
      letter,
      change: last_change(garden),
      counts: garden.counts_after(placed).map(pair => (pair.clockwise, pair.counterclockwise)),
      stops_at: garden.head.seeds_placed(),
    }
  })
}

pub view EndingList() {
  live placed = state.world.garden.head.seeds_placed()
  live rows = rows_of(state.world.endings, @placed)
  live columns = [
    data_table.column("letter", "Ending", sortable: false),
    data_table.column("change", "Last change", sortable: false),
    data_table.column("counts", "At seed {@placed.with_commas()}", sortable: false),
    data_table.actions_column("Remove", width: 48),
  ]

  live table = data_table.table(@rows, row => row.letter.label, @columns)

  <section class="endings">
    <header>
      <h2>"Endings"</h2>
      <button class="small" on.click={state.begin_ending()}>"New ending"</button>
    </header>
    <data_table.Table table={@table} label="Endings" cards={false} cell={Cell}/>
    if state.world.endings.is_full() { <small>{state.no_letters_left}</small> }
  </section>
}

view Cell(row: Row, field: Text) {
  match field {
    "letter" => <button
      class="plain row-link"
      aria-label="Show ending {row.letter.label}"
      aria-current={row.letter == state.world.endings.shown}
      on.click={state.show_ending(row.letter)}
    >
      {row.letter.label}
    </button>
    "change" => "{row.change}"
    "actions" => if row.letter != state.world.endings.shown {
      <button
        class="ghost icon small"
        aria-label="Remove ending {row.letter.label}"
        on.click={discarding.remove_ending(row.letter)}
      >
        <Icon name={icons.trash_2}/>
      </button>
    }
    else => match row.counts {
      some((clockwise, other_way)) => {
        <b class="clockwise">{clockwise}</b>" and "<b class="counterclockwise">{other_way}</b>
      }
      none => "stops at {row.stops_at.with_commas()}"
    }
  }
}
