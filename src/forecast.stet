// How many extras of one piece to order with a printing.
import ./pieces { PerCopy }

// How many of the piece players have asked for, and how many copies that have it were sold.
pub data History { requested: Size, sold: Size }

// What the buyers of `copies` more will ask for, at the rate so far, rounded up. That's never more
// than those copies hold, even if sales were recorded late and the rate looks absurd.
pub fn expected_requests(history: History, copies: Size, per_copy: PerCopy) -> Size {
  claim result <= copies * per_copy
  claim if history.sold == 0 or history.requested == 0 { result == 0 }
  claim if history.sold > 0 and history.requested <= history.sold * per_copy {
    (result - 1) * history.sold < history.requested * copies <= result * history.sold
  }

  claim if history.sold > 0 and history.requested > history.sold * per_copy {
    result == copies * per_copy
  }

  if history.sold == 0 { return 0 }
  min((history.requested * copies).ceil_div(history.sold), copies * per_copy)
}

// What the number to order is worked out from.
pub data Reasons {
  expected: Size,
  waiting: Size,
  // What's missing from nearly whole boxes, since each of those is a game to win back.
  to_complete_boxes: Size,
  on_hand: Size,  // What's loose, or in boxes that aren't nearly whole.
  on_order: Size,
}

pub fn Reasons.to_order(self) -> Int {
  max(@expected + @waiting + @to_complete_boxes - @on_hand - @on_order, 0)
}

expect expected_requests(History { requested: 3, sold: 2_000 }, 3_000, 1) == 5
expect expected_requests(History { requested: 3, sold: 0 }, 3_000, 1) == 0
expect expected_requests(History { requested: 90, sold: 1 }, 10, 2) == 20

expect Reasons { expected: 5, waiting: 2, to_complete_boxes: 1, on_hand: 3, on_order: 0 }.to_order()
  == 5

expect Reasons { expected: 5, waiting: 2, to_complete_boxes: 1, on_hand: 3, on_order: 4 }.to_order()
  == 1

expect Reasons { expected: 5, waiting: 0, to_complete_boxes: 0, on_hand: 9, on_order: 0 }.to_order()
  == 0
