import cores
import sim

locked port Numbers = Baton<Size>
locked port Pieces = Order

locked port Finishes = Record

port type Record { pieces: List<Int> = [] }

pub fn Record.add(edit self, piece: Int) { @pieces.push(piece) }

pub fn Record.all(self) -> List<Int> { @pieces }

test "each piece goes to one core, and one that waits comes after all the earlier ones" {
  simulate(() => {
    with Numbers = baton<Size>(0), Pieces = order(), Finishes = Record {} {
      cores.each(3, _ => {
        while take_baton(Numbers) is some(piece) {
          _ = tasks.sleep(1ms)
          if piece == 8 { Numbers.retire() } else { Numbers.give_back(piece + 1) }
          _ = tasks.sleep(1ms * Sim.below(9))
          if piece % 2 == 0 { wait_for_earlier(Pieces, piece) }
          Finishes.add(piece)
          Pieces.finish(piece)
        }
      })

      finishes = Finishes.all()
      expect finishes.sorted() == List.filled_by(9, piece => piece)
      for at, piece in finishes {
        if piece % 2 == 0 { expect finishes[at..].all(later => later >= piece) }
      }
    }
  })
}
