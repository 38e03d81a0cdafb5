// A slow model of the paint, for undo.tests and secrets.tests.
import ../canvas { Ink, Layout, Spot, Stroke }
import ../mail { PlayerId }
import ../party { Evening, Event }
import ../round { Turn }

// An evening in its first round, with a record of the paint that's kept apart from the round's own.
pub data Studio { evening: Evening, layout: Layout, coats: List<Coat> = [] }

// A stroke that was laid, and hasn't been taken back.
pub data Coat { turn: Turn, ink: Ink, cells: List<(Int, Int)> }

pub fn Studio.new(player_count: Int) -> Studio {
  var evening = Evening.new(player_count)
  _ = evening.start()
  Studio { layout: evening.round().layout(), evening }
}

// The darkness of each cell that isn't paper.
pub fn Studio.paint(self) -> Map<(Int, Int), Int> {
  var paint = Map<(Int, Int), Int>()
  for coat in @coats {
    for cell in coat.cells { paint[cell] = coat.ink.darkness }
  }

  paint
}

// The shade of each block that isn't blank.
pub fn Studio.shades(self, block: Int) -> Map<(Int, Int), F64> {
  var totals = Map<(Int, Int), Int>()
  for (x, y), darkness in @paint() { totals.get_or_insert((x / block, y / block), 0) += darkness }
  var shades =
    Map.of_pairs(totals.map((at, total) => (at, (F64(total) / F64(block * block)).round())))
  shades.retain((_, shade) => shade > 0.0)
  shades
}

// The canvas's cells that a stroke would cover, if it were laid now.
pub fn Studio.cells_under(self, stroke: Stroke) -> List<(Int, Int)> {
  turn = @evening.round().turn() else return []
  List
    .filled_by(144, at => Spot { x: at % 12, y: at / 12 })
    .filter(spot => stroke.covers(spot))
    .map(spot => @cell_of(turn.patch, spot.x, spot.y))
}

pub fn Studio.cell_of(self, patch: Int, x: Int, y: Int) -> (Int, Int) {
  (patch % @layout.across * 12 + x, patch / @layout.across * 12 + y)
}

// Returns false if the round has ended, or the viewer has left.
pub fn Studio.apply(edit self, event: Event, viewer: PlayerId) -> Bool {
  if @evening.round().turn() is some(turn) {
    match event {
      :stroke(stroke) => @coats.push(Coat { turn, ink: stroke.ink, cells: @cells_under(stroke) })
      :undo => if @coats.last()?.turn == turn { _ = @coats.pop() }
      else => {}
    }
  }

  @evening.apply(event, "walrus")
  @evening.is_playing() and @evening.seated().has(viewer)
}

// Returns all that the viewer has been sent since the last time, and then what they see if they
// look.
pub fn Studio.sent_to(edit self, viewer: PlayerId) -> Text {
  @evening.hear(viewer) + @evening.enter(viewer, "look")
}

// Makes a stroke or an undo come from the painter whose turn it is, so that a Studio records it.
pub fn recorded(event: Event) -> Event {
  match event {
    :command(_, :paint(stroke)) => :stroke(stroke)
    :command(_, :undo) => :undo
    else => event
  }
}
