// The list of wrecks: a row for each of the named ones, and then a row for each ground.
import ./dial { Dial }
import ./grounds { Ground, Number }
import ./wrecks { Wreck }

// Which wreck: one by its position in `wrecks.all`, or one in open water.
pub type Site = named(Size) | numbered(Ground, Number)

pub fn Site.wreck(self) -> Wreck {
  match self {
    :named(at) => wrecks.all[at]
    :numbered(ground, number) => grounds.wreck(ground, number)
  }
}

// A named wreck, by its position in `wrecks.all`, or a ground with the number that's on its dial.
pub type Row = named(Size) | ground(Dial)

const first_rows: List<Row> = List.filled_by(wrecks.all.size, at => Row.named(at))
  + Ground.all.map(ground => Row.ground(Dial.new(ground)))

pub type Chart { pub readonly rows: List<Row> = first_rows, pub readonly highlighted: Size = 0 }

pub fn Chart.new() -> Chart { Chart {} }

// The highlighted row's dial, if it's a ground's.
pub fn Chart.dial(self) -> edit Dial? {
  if edit @rows[@highlighted] is :ground(dial) { dial } else { none }
}

// The highlighted row's wreck, or none if its number is bad.
pub fn Chart.site(self) -> Site? {
  match @rows[@highlighted] {
    :named(at) => :named(at)
    :ground(dial) => :numbered(dial.ground, try dial.number())
  }
}

pub fn Chart.highlight(edit self, row: Size) {
  require row < @rows.size

  if row != @highlighted { @settle() }
  @highlighted = row
}

// Ends any typing on the highlighted row.
pub fn Chart.settle(edit self) {
  if edit @dial() is some(dial) { dial.settle() }
}

pub fn Chart.refuse(edit self) {
  if edit @dial() is some(dial) { dial.refuse() }
}

// Goes on to the next named wreck, or to the ground's next number, if there is one.
pub fn Chart.offer_next(edit self) {
  if edit @dial() is some(dial) {
    dial.step(1)
  } else if @highlighted + 1 < wrecks.all.size {
    @highlighted += 1
  }
}
