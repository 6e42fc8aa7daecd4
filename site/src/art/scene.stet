// One hour's picture of a tower that's being solved.
import ../rules/address { Address }
import ../rules/board { Board }
import ./facade
import ./ink { Pen }
import ./layout { Layout }
import ./scenery

pub data Scene { address: Address, board: Board, hour: Int }

pub fn Scene.paint(self, pen: Pen, width: F64, height: F64, seconds: F64) {
  layout = Layout.fit(@board.clues.grid, width, height)
  scenery.paint(pen, layout, @address, @address.street.hours()[@hour], seconds)
  facade.paint_names(pen, layout)
  facade.paint_windows(pen, layout, @board, @hour, seconds)
  facade.paint_totals(pen, layout, @board, @hour)
}
