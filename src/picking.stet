// Chooses the lots that each wanted piece comes from.
import sql { Row }
import ./pieces { Batch, Piece }

pub type Positive = Int where it >= 1

// All of one piece in one place. It's loose if it has no box.
pub data Lot is Row { id: Int, box_id: Int?, piece: Piece, count: Positive }

// What's wanted of one piece, and the lots that have its name, in the order to use them up.
pub data Want { need: Batch, lots: List<Lot> }

pub data Pick { lot: Lot, count: Positive }

// How far stock goes toward a need. Only this module can make one.
pub type Supply {
  pub readonly need: Batch,
  pub readonly picks: List<Pick>,
  pub readonly short: Int,
}
  claim @short >= 0 and @picks.sum(pick => pick.count) + @short == @need.count
  claim every pick in @picks {
    pick.lot.piece.replaces(@need.piece) and pick.count <= pick.lot.count
  }

pub spec fn fitting(lots: [Lot], piece: Piece) -> Int {
  lots.sum(lot => if lot.piece.replaces(piece) { lot.count } else { 0 })
}

pub fn supply(want: Want) -> Supply {
  claim result.need == want.need
  claim result.short == max(want.need.count - fitting(want.lots, want.need.piece), 0)
  claim every pick in result.picks { want.lots.has(pick.lot) }

  // No lot gives more than it holds, however many picks name it.
  claim every id: Int {
    result.picks.sum(pick => if pick.lot.id == id { pick.count } else { 0 })
      <= want.lots.sum(lot => if lot.id == id { lot.count } else { 0 })
  }

  var picks = List<Pick>(), short: Int = want.need.count
  for lot in want.lots {
    if short > 0 and lot.piece.replaces(want.need.piece) {
      count = min(short, lot.count)
      picks.push(Pick { lot, count })
      short -= count
    }
  }

  Supply { need: want.need, picks, short }
}

// A player never gets the wrong piece, or a card that could be told from the others by its back.
pub proof fn no_marked_cards(any_supply: Supply) {
  spec wanted = any_supply.need.piece
  claim every pick in any_supply.picks {
    pick.lot.piece.name == wanted.name and pick.lot.piece.design == wanted.design
  }

  claim every pick in any_supply.picks {
    if wanted.kind == :card or pick.lot.piece.kind == :card {
      pick.lot.piece.card_backs == wanted.card_backs
    }
  }
}
