// Suggests extra pieces to order with the next printing.
import json { Json }
import sql { Row }
import server/db { Tx }
import server/http
import server/verbs { Verbs }
import ./access { Colleague }
import ./forecast { History, Reasons }
import ./pieces { count_of }
import ./runs
import ./shelf { Copies }
import ./totals

pub fn add_routes(edit router: http.Router<Text>) { router.query("GET /runs/:id/extras", suggest) }

data PrintSize is http.Query { copies: Copies }
data Extra { piece: Text, order: Int, because: Reasons }
data Extras is Json { items: List<Extra> }

// The run is the one to be printed, since its backs and designs decide whom its extras can serve.
fn suggest(_: Colleague, edit tx: Tx, id: Int, size: PrintSize) -> Extras {
  contents = runs.contents_of(edit tx, id)
  histories = histories_for(edit tx, id)
  waiting = totals.waiting(edit tx)
  missing = totals.missing_from_nearly_whole_boxes(edit tx)
  on_hand = totals.outside_nearly_whole_boxes(edit tx)
  on_order = totals.on_order(edit tx)

  extras = contents.map(content => {
    (name, part) = (content.piece.name, content.piece.part())
    because = Reasons {
      expected: forecast.expected_requests(histories[name], size.copies, content.per_copy),
      waiting: count_of(waiting, part),
      to_complete_boxes: count_of(missing, part),
      on_hand: count_of(on_hand, part),
      on_order: count_of(on_order, part),
    }

    Extra { piece: name, order: because.to_order(), because }
  })

  Extras { items: extras.filter(extra => extra.order > 0).sorted_by(extra => -extra.order) }
}

data HistoryRow is Row { name: Text, history: History }

// A piece is taken to go missing as often whatever its design, so this goes by name across all
// runs. Requests from a run with no recorded sales say nothing about a rate, and are left out.
fn histories_for(edit tx: Tx, run_id: Int) -> Map<Text, History> {
  rows = tx.all<HistoryRow>("""
    select c.name, coalesce(sum(r.sold), 0)::bigint as sold,
      coalesce(sum(asked.count) filter (where r.sold > 0), 0)::bigint as requested
    from {access.contents()} c
    join {access.runs()} r on r.id = c.run_id
    left join (
      select n.run_id, n.name, sum(n.count) as count
      from {access.needs()} n join {access.requests()} q on q.id = n.request_id
      where q.status <> 'canceled' group by n.run_id, n.name
    ) asked on asked.run_id = c.run_id and asked.name = c.name
    where c.name in (select own.name from {access.contents()} own where own.run_id = {run_id})
    group by c.name
    """)

  Map.of(rows, row => (row.name, row.history))
}
