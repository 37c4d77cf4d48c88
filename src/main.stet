// Fills a board game studio's missing-piece requests from spares and opened copies. Any number of
// copies of the server can share the database. database.stet has the tables, and access.stet says
// who may do what. NOTES.md lists what must always hold.

import cores
import keys
import settings
import system
import server/config
import server/db { Db, Tx }
import server/http
import ./access { Role }
import ./accounts
import ./boxes
import ./database
import ./extras
import ./filling
import ./opening
import ./orders
import ./queue
import ./rebuilds
import ./refusals
import ./requests
import ./runs
import ./shelf
import ./stock

// A sealed copy is never opened if loose parts or opened copies can fill the request. That's judged
// by this request's needs and every lot that was loaded for them, in the same transaction. The copy
// has a piece that stock is short of, and the sealed copies have all of those.
claim before boxes.open_sealed(_, _, run_id, request_id) inside db.change {
  last requests.waiting_needs(_, id) returned needs
    and id == request_id
    and last stock.wants(_, asked, _) returned wants
    and asked == needs
    and last filling.sealed_runs returned sealed
    and opening.is_worth_opening(wants, sealed, run_id)
}

// Nor is one opened for a request that's on order, as the queue stands in the same transaction.
claim before boxes.open_sealed(_, _, _, request_id) inside db.change {
  last queue.outlook_for(_, id) returned outlook and id == request_id and outlook.expected is none
}

claim never uses access.boxes_to_add except [boxes.open_sealed, boxes.record_return]

// `rebuild` claims which pieces a rebuilt game takes, so nothing else may add one.
claim never uses access.rebuilds_to_add except [rebuilds.rebuild]

// `add_run` refuses labels that look alike, so nothing else may bring one in.
claim never uses access.runs_to_define except [runs.add_run, runs.delete_run]
claim never uses access.contents_to_define except [runs.add_run]

fn add_routes(edit router: http.Router<Text>) {
  accounts.add_routes(edit router)
  runs.add_routes(edit router)
  shelf.add_routes(edit router)
  stock.add_routes(edit router)
  orders.add_routes(edit router)
  boxes.add_routes(edit router)
  requests.add_routes(edit router)
  queue.add_routes(edit router)
  filling.add_routes(edit router)
  rebuilds.add_routes(edit router)
  extras.add_routes(edit router)
  router.health("/healthz", () => true)
}

// HOSTS lists the names that the server answers to, and DATABASE_URL names the database.
pub fn main() {
  system.private_file_modes()  // so that this machine's other users can't read what it saves
  host = settings.host("HOST") else "127.0.0.1"
  port = settings.port("PORT") else 8080
  admin_token = Keys.get("ADMIN_TOKEN") else fail config.invalid("ADMIN_TOKEN", "it isn't set")
  if not keys.has_min_size(admin_token, 16) {
    fail config.invalid("ADMIN_TOKEN", "it's under 16 bytes, so it could be guessed")
  }

  // These fit the largest run that's allowed, which is 2.5 MB with every character escaped, and a
  // plan that looks at a hundred of them, which takes 700 MB (slow/longest_names.py).
  http_config = http.Config {
    max_body: 3 << 20,
    memory: 1 << 30,
    cpu: 2s,
    staff_role: Int(Role.manager),
  }

  // Check the settings first, since a migration can't be undone.
  http_config.validate(host)

  // Transactions behave as if they ran one at a time, across all copies of the server. So what a
  // handler has checked is still true when it commits.
  var opened = db.open_from_settings(db.all_serializable())
  opened.migrate<database.Migrations>()

  // Up to four cores serve requests. They share what's created above, and the database's
  // connections. Each has its own copy of anything that's created inside this call
  // (`stet doc SERVICE.cores`).
  cores.each(config.core_count(port), _ => {
    with Db = opened {
      http.serve(
        host,
        port,
        http_config,
        request => access.sign_in(request, admin_token),
        refusals.respond,
        add_routes,
      )
    }
  })
}
