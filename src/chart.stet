// The list of wrecks: a row for each of the named ones, and then a row for each ground.
import ./dial { Dial }
import ./grounds { Ground, Number }
import ./wrecks { Wreck }

// Which wreck: one by its position in `wrecks.all`, or one in open water.
pub type Site = named(Size) | numbered(Ground, Number)

pub fn Site.wreck(self) -> Wreck {
  match self {
    :named(at) => wrecks.all[at]
    :numbered(ground, number) => grounds.wreck(ground, number)
  }
}

pub const row_count = wrecks.all.size + Ground.all.size

const first_dials: List<Dial> = Ground.all.map(ground => Dial.new(ground))

pub type Chart { pub readonly highlighted: Size = 0, dials: List<Dial> = first_dials }

pub fn Chart.new() -> Chart { Chart {} }

// Only a ground's row has one.
pub fn Chart.dial(self, row: Size) -> edit Dial? { @dials.get(row - wrecks.all.size) }

// Returns none if the row's number is bad.
pub fn Chart.site(self, row: Size) -> Site? {
  dial = @dial(row) else return :named(row)
  :numbered(dial.ground, try dial.number())
}

pub fn Chart.highlight(edit self, row: Size) {
  require row < row_count

  if row != @highlighted { @settle() }
  @highlighted = row
}

// Ends any typing on the highlighted row.
pub fn Chart.settle(edit self) {
  if edit @dial(@highlighted) is some(dial) { dial.settle() }
}

pub fn Chart.refuse(edit self) {
  if edit @dial(@highlighted) is some(dial) { dial.refuse() }
}

// Goes on to the next named wreck, or to the ground's next number, if there is one.
pub fn Chart.offer_next(edit self) {
  if edit @dial(@highlighted) is some(dial) {
    dial.step(1)
  } else if @highlighted + 1 < wrecks.all.size {
    @highlighted += 1
  }
}
