// Scrolls a wide grid sideways. It's behind a port so that most tests can do without a layout.
import page
import ./calls { Letters }

// Each pair has a grid, and the songbook has one for a kept song.
pub type Grid = ours | theirs | kept

pub port Grids {
  // Scrolls only as far as it takes to put this column between the beginnings and the far edge.
  show_column(grid: Grid, ending: Letters)
}

pub data DrawnGrids {}

pub DrawnGrids is Grids {
  fn show_column(self, grid: Grid, ending: Letters) { scroll_to_column(grid, ending) }
}

// This leaves room for the button on a call's corner.
const margin = 8.0

// The browser's own scroll_into_view would move the page too.
action scroll_to_column(which: Grid, ending: Letters) {
  restart if running

  await next_draw()
  id = "grid-{which.name}"
  grid = page.rect("#{id}") else return
  table = page.rect("#{id} table") else return
  beginnings = page.rect("#{id} tbody th") else return
  column = page.rect("#{id} [data-ending={ending}]") else return

  // Each of these is a distance from the table's left end.
  scrolled = grid.x - table.x
  least = column.x + column.width + margin - grid.width - table.x
  most = column.x - margin - beginnings.width - table.x
  left = min(max(scrolled, least), most)
  Window.scroll(id, left.round().to_int() else panic("a box has a finite size"), 0)
}
