// One hour's picture of a tower that's being solved.
import ../play/advice { Advice }
import ../play/target { Target }
import ../rules/address { Address }
import ../rules/board { Board }
import ./facade
import ./ink { Pen }
import ./layout { Layout }
import ./markings
import ./scenery
import ./spotlight

pub data Scene { address: Address, board: Board, hour: Int, hovered: Target?, advice: Advice? }

pub fn Scene.paint(self, pen: Pen, width: F64, height: F64, seconds: F64) {
  layout = Layout.fit(@board.clues.grid, width, height)
  scenery.paint(pen, layout, @address, @address.street.hours()[@hour], seconds)
  facade.paint_names(pen, layout)
  markings.paint_rooms(pen, layout, @board)
  facade.paint_windows(pen, layout, @board, @hour, seconds)
  facade.paint_totals(pen, layout, @board, @hour)
  if @hovered is some(target) { markings.paint_hover(pen, layout, target) }
  markings.paint_seams(pen, layout, @board)
  if @advice is some(it) { spotlight.paint(pen, layout, it, @hour, seconds) }
}
