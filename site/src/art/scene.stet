// One hour's picture of a tower that's being solved.
import ../play/advice { Advice }
import ../play/target { Target }
import ../rules/address { Address }
import ../rules/board { Mark }
import ../rules/lighting { Lighting }
import ./facade
import ./ink { Frame, Pen }
import ./layout { Layout }
import ./markings
import ./scenery
import ./spotlight

pub data Scene {
  address: Address,
  lighting: Lighting,
  tentative: List<Mark>,
  hour: Int,
  hovered: Target?,
  cursor: Int?,
  advice: Advice?,
  is_alone: Bool,
}

pub fn Scene.paint(self, pen: Pen, frame: Frame) {
  board = @lighting.linked
  layout = Layout.fit(board.clues.grid, frame.width, frame.height)
  scenery.paint(pen, layout, @address, @address.street.hours()[@hour], frame.seconds)
  facade.paint_names(pen, layout)
  markings.paint_rooms(pen, layout, board)
  facade.paint_windows(pen, layout, @lighting, @hour, frame.seconds)
  facade.paint_hatching(pen, layout, @tentative, @hour)
  facade.paint_totals(pen, layout, @lighting, @hour)
  if @hovered is some(target) { markings.paint_hover(pen, layout, target) }
  markings.paint_seams(pen, layout, board, @tentative)
  if @is_alone { facade.paint_evenings(pen, layout, @lighting, @tentative) }
  if @advice is some(it) { spotlight.paint(pen, layout, it, @hour, frame.beat) }
  if @cursor is some(window) { markings.paint_cursor(pen, layout, window) }
}
