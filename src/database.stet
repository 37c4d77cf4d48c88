// The tables. `stet test` checks every statement in the program against them.
import server/db
import server/db_rules
import server/idempotency_sql

pub type Migrations {}

// At startup the server runs any of these that it hasn't run before. To change a table, add a step
// at the end, and never edit one that has run. For a rule that spans rows, such as a total, add a
// step from server/db_rules (`stet doc SQL-RULES.checked`).
pub Migrations is db.Schema {
  steps = [
    // Another app has another id, so neither starts on the other's database. Only change it if you
    // copy this project to begin a new app.
    db.app_id("4ba23aac52066978"),
    idempotency_sql.create_table,
    db.step(
      "create_account",
      """
        create table account (
          id bigserial primary key,
          name text not null,
          role text not null check (role in ('support', 'packer', 'manager')),
          token_hash bytea unique);
        insert into account (name, role) values ('admin', 'manager')
        """,
    ),
    db.step(
      "create_print_run",
      """
        create table print_run (
          id bigserial primary key,
          name text not null unique,
          card_backs text not null);
        create table content (
          run_id bigint not null references print_run on delete cascade,
          name text not null,
          kind text not null check (kind in ('card', 'component')),
          design text not null,
          per_copy bigint not null check (per_copy > 0),
          primary key (run_id, name));
        create index content_by_name on content (name)
        """,
    ),
    db.step(
      "tally_copies",
      """
        alter table print_run
          add received bigint not null default 0,
          add sold bigint not null default 0 check (sold >= 0),
          add lost bigint not null default 0,
          add opened bigint not null default 0,
          add rebuilt bigint not null default 0;
        alter table print_run add sealed bigint not null
          generated always as (received + rebuilt - sold - lost - opened) stored
          check (sealed >= 0)
        """,
    ),
    // A lot is all of one piece in one place. It's loose if it has no box, and is deleted when it
    // runs out.
    db.step(
      "create_box_and_lot",
      """
        create table box (
          id bigserial primary key,
          run_id bigint not null references print_run,
          origin text not null check (origin in ('returned', 'opened')),
          added_at timestamptz not null default now(),
          unique (run_id, id));
        create table lot (
          id bigserial primary key,
          box_id bigint,
          run_id bigint not null,
          name text not null,
          count bigint not null check (count > 0),
          foreign key (run_id, box_id) references box (run_id, id),
          foreign key (run_id, name) references content,
          unique (box_id, name));
        create unique index one_loose_lot on lot (run_id, name) where box_id is null;
        create index lot_by_name on lot (name, run_id)
        """,
    ),
    db.step(
      "create_request",
      """
        create table request (
          id bigserial primary key,
          run_id bigint not null references print_run,
          player text not null,
          address text not null,
          note text not null,
          status text not null default 'waiting'
            check (status in ('waiting', 'filled', 'canceled')),
          added_at timestamptz not null default now(),
          closed_at timestamptz,
          check ((status = 'waiting') = (closed_at is null)),
          unique (run_id, id));
        create index request_by_status on request (status, id);
        create table need (
          request_id bigint not null,
          run_id bigint not null,
          name text not null,
          count bigint not null check (count > 0),
          primary key (request_id, name),
          foreign key (run_id, request_id) references request (run_id, id),
          foreign key (run_id, name) references content)
        """,
    ),
    db_rules.on_update(
      "closed_request_stays_closed",
      "request",
      "old.status = 'waiting' or new.status = old.status",
    ),
    // `run_id` and `box_id` say where the pieces came from.
    db.step(
      "create_sent",
      """
        create table sent (
          id bigserial primary key,
          request_id bigint not null,
          name text not null,
          run_id bigint not null,
          box_id bigint,
          count bigint not null check (count > 0),
          foreign key (request_id, name) references need,
          foreign key (run_id, name) references content,
          foreign key (run_id, box_id) references box (run_id, id));
        create index sent_by_need on sent (request_id, name)
        """,
    ),
    db_rules.on_insert(
      "sent_piece_fits",
      "sent",
      """
        exists (
          select 1 from request r
          join print_run theirs on theirs.id = r.run_id
          join content wanted on wanted.run_id = r.run_id and wanted.name = new.name
          join print_run source on source.id = new.run_id
          join content given on given.run_id = new.run_id and given.name = new.name
          where r.id = new.request_id and given.kind = wanted.kind and given.design = wanted.design
            and (wanted.kind <> 'card' or source.card_backs = theirs.card_backs))
        """,
    ),
    db_rules.always(
      "sent_what_was_asked",
      "need",
      """
        (select coalesce(sum(s.count), 0) from sent s
          where s.request_id = need.request_id and s.name = need.name)
        = need.count * (select count(*) from request r
          where r.id = need.request_id and r.status = 'filled')
        """,
    ),
    db.step(
      "open_box_for_request",
      """
        alter table box
          add request_id bigint references request,
          add check ((origin = 'opened') = (request_id is not null))
        """,
    ),
    db_rules.always(
      "opened_box_costs_one_copy",
      "print_run",
      "opened = (select count(*) from box where box.run_id = print_run.id and box.origin = 'opened')",
    ),
    db_rules.on_insert(
      "opened_box_is_whole",
      "box",
      """
        new.origin <> 'opened' or not exists (
          select 1 from content c where c.run_id = new.run_id and not exists (
            select 1 from lot l where l.box_id = new.id and l.name = c.name and l.count = c.per_copy))
        """,
    ),
    // `reused` has all of a rebuilt game's pieces, and where each came from.
    db.step(
      "create_rebuild",
      """
        create table rebuild (
          id bigserial primary key,
          run_id bigint not null references print_run,
          box_id bigint unique,
          added_at timestamptz not null default now(),
          foreign key (run_id, box_id) references box (run_id, id));
        create index rebuild_by_run on rebuild (run_id);
        create table reused (
          id bigserial primary key,
          rebuild_id bigint not null references rebuild,
          name text not null,
          run_id bigint not null,
          box_id bigint,
          count bigint not null check (count > 0),
          foreign key (run_id, name) references content,
          foreign key (run_id, box_id) references box (run_id, id));
        create index reused_by_rebuild on reused (rebuild_id, name)
        """,
    ),
    db_rules.always(
      "rebuild_adds_one_copy",
      "print_run",
      "rebuilt = (select count(*) from rebuild where rebuild.run_id = print_run.id)",
    ),
    db_rules.on_insert(
      "rebuilt_game_is_whole",
      "rebuild",
      """
        not exists (
          select 1 from content c join print_run own on own.id = c.run_id
          where c.run_id = new.run_id and c.per_copy <> (
            select coalesce(sum(u.count), 0) from reused u
            join content given on given.run_id = u.run_id and given.name = u.name
            join print_run source on source.id = u.run_id
            where u.rebuild_id = new.id and u.name = c.name
              and given.kind = c.kind and given.design = c.design
              and (c.kind <> 'card' or source.card_backs = own.card_backs)))
        """,
    ),
    // The request is waiting, and the box has a piece for it that all the other stock is short of.
    db_rules.on_insert(
      "opened_box_is_needed",
      "box",
      """
        new.origin <> 'opened' or exists (
          select 1 from request r
          join need n on n.request_id = r.id
          join print_run theirs on theirs.id = n.run_id
          join content wanted on wanted.run_id = n.run_id and wanted.name = n.name
          join print_run source on source.id = new.run_id
          join content given on given.run_id = new.run_id and given.name = n.name
          where r.id = new.request_id and r.status = 'waiting'
            and given.kind = wanted.kind and given.design = wanted.design
            and (wanted.kind <> 'card' or source.card_backs = theirs.card_backs)
            and n.count > (
              select coalesce(sum(l.count), 0) from lot l
              join content held on held.run_id = l.run_id and held.name = l.name
              join print_run maker on maker.id = l.run_id
              where l.name = n.name and (l.box_id is null or l.box_id <> new.id)
                and held.kind = wanted.kind and held.design = wanted.design
                and (wanted.kind <> 'card' or maker.card_backs = theirs.card_backs)))
        """,
    ),
    // Pieces that were lost or damaged, which includes what a returned copy came without. For the
    // boxes that are already there, that's whatever they lack and didn't give. An older build
    // doesn't record these, so it must not start.
    db.step(
      "create_written_off",
      """
        create table written_off (
          id bigserial primary key,
          name text not null,
          run_id bigint not null,
          box_id bigint,
          count bigint not null check (count > 0),
          foreign key (run_id, name) references content on delete cascade,
          foreign key (run_id, box_id) references box (run_id, id));
        create index written_off_by_box on written_off (box_id, run_id);
        create index sent_by_box on sent (box_id, run_id);
        create index reused_by_box on reused (box_id, run_id);
        insert into written_off (name, run_id, box_id, count)
          select name, run_id, box_id, sum(count) from (
            select c.name, c.run_id, b.id as box_id, c.per_copy as count
              from box b join content c on c.run_id = b.run_id
            union all select name, run_id, box_id, -count from lot
            union all select name, run_id, box_id, -count from sent
            union all select name, run_id, box_id, -count from reused) entry
          where box_id is not null group by name, run_id, box_id having sum(count) > 0
        """,
    ).block_rollback(),
    // Each piece of a copy is in its box, or was sent, reused or written off, and only one of
    // those.
    db_rules.always(
      "box_adds_up",
      "box",
      """
        not exists (
          select 1 from (
            select c.name, -c.per_copy as count from content c where c.run_id = box.run_id
            union all select l.name, l.count from lot l where l.box_id = box.id
            union all select s.name, s.count from sent s where s.box_id = box.id
            union all select u.name, u.count from reused u where u.box_id = box.id
            union all select w.name, w.count from written_off w where w.box_id = box.id) entry
          group by entry.name having sum(entry.count) <> 0)
        """,
    ),
    // Spares that arrived. For those that came before this table, it's whatever is left or was
    // used.
    db.step(
      "create_delivered",
      """
        create table delivered (
          id bigserial primary key,
          name text not null,
          run_id bigint not null,
          count bigint not null check (count > 0),
          foreign key (run_id, name) references content on delete cascade);
        create index delivered_by_run on delivered (run_id, name);
        insert into delivered (name, run_id, count)
          select name, run_id, sum(count) from (
            select name, run_id, box_id, count from lot
            union all select name, run_id, box_id, count from sent
            union all select name, run_id, box_id, count from reused
            union all select name, run_id, box_id, count from written_off) entry
          where box_id is null group by name, run_id
        """,
    ).block_rollback(),
    // Each spare that arrived is loose, or was sent, reused or written off, and only one of those.
    db_rules.always(
      "spares_add_up",
      "print_run",
      """
        not exists (
          select 1 from (
            select d.name, -d.count as count from delivered d where d.run_id = print_run.id
            union all select l.name, l.count from lot l
              where l.run_id = print_run.id and l.box_id is null
            union all select s.name, s.count from sent s
              where s.run_id = print_run.id and s.box_id is null
            union all select u.name, u.count from reused u
              where u.run_id = print_run.id and u.box_id is null
            union all select w.name, w.count from written_off w
              where w.run_id = print_run.id and w.box_id is null) entry
          group by entry.name having sum(entry.count) <> 0)
        """,
    ),
    // If these rows could change, a piece that has left could be put back and handed out again.
    db_rules.on_update("sent_is_final", "sent", "false"),
    db_rules.on_delete("sent_is_kept", "sent", "false"),
    db_rules.on_update("reused_is_final", "reused", "false"),
    db_rules.on_delete("reused_is_kept", "reused", "false"),
    // `rebuilt_game_is_whole` only counts the pieces that fit, and only when the game is added.
    db_rules.always(
      "rebuilt_game_has_nothing_else",
      "rebuild",
      """
        (select sum(u.count) from reused u where u.rebuild_id = rebuild.id)
        = (select sum(c.per_copy) from content c where c.run_id = rebuild.run_id)
        """,
    ),
    // For each of the game's pieces, what's left that fits is no less than waiting players need.
    db_rules.on_insert(
      "rebuild_leaves_enough",
      "rebuild",
      """
        not exists (
          select 1 from (
            select l.run_id, l.name, sum(l.count) as count from lot l group by l.run_id, l.name
            union all select n.run_id, n.name, -n.count from need n
              join request r on r.id = n.request_id where r.status = 'waiting') entry
          join content held on held.run_id = entry.run_id and held.name = entry.name
          join print_run maker on maker.id = entry.run_id
          join content c on c.run_id = new.run_id and c.name = entry.name
          join print_run own on own.id = new.run_id
          where held.kind = c.kind and held.design = c.design
            and (c.kind <> 'card' or maker.card_backs = own.card_backs)
          group by entry.name having sum(entry.count) < 0)
        """,
    ),
    // A stored token would go on working after ADMIN_TOKEN was changed.
    db.step(
      "admin_has_no_stored_token",
      """
        update account set token_hash = null where id = 1;
        alter table account
          add constraint admin_has_no_stored_token check (id <> 1 or token_hash is null)
        """,
    ),
    // The rules on inserts go by a run's backs and contents, so those mustn't change afterward.
    db_rules.on_update("backs_are_final", "print_run", "new.card_backs = old.card_backs"),
    db_rules.on_update("content_is_final", "content", "false"),
    db_rules.on_delete(
      "content_goes_with_its_run",
      "content",
      "not exists (select 1 from print_run r where r.id = old.run_id)",
    ),
    db_rules.on_insert(
      "content_precedes_copies",
      "content",
      "exists (select 1 from print_run r where r.id = new.run_id and r.received = 0)",
    ),
    // Nor may the rows that those rules passed, or what a closed request asked for.
    db_rules.on_update("box_is_final", "box", "false"),
    db_rules.on_update("rebuild_is_final", "rebuild", "false"),
    db_rules.on_update("need_is_final", "need", "false"),
    db_rules.on_insert(
      "need_is_of_waiting_request",
      "need",
      "exists (select 1 from request r where r.id = new.request_id and r.status = 'waiting')",
    ),
    // This is the same rule, but the game's pieces are grouped with the stock and not joined to it.
    // If Postgres had no statistics on the run, the join could go through all stock for each piece.
    db_rules.on_insert(
      "rebuild_spares_the_waiting",
      "rebuild",
      """
        not exists (
          select 1 from (
            select l.run_id, l.name, sum(l.count) as count, false as is_in_game
              from lot l group by l.run_id, l.name
            union all select n.run_id, n.name, -n.count, false from need n
              join request r on r.id = n.request_id where r.status = 'waiting'
            union all select c.run_id, c.name, 0, true from content c
              where c.run_id = new.run_id) entry
          join content held on held.run_id = entry.run_id and held.name = entry.name
          join print_run maker on maker.id = entry.run_id
          group by held.name, held.kind, held.design,
            case when held.kind = 'card' then maker.card_backs end
          having bool_or(entry.is_in_game) and sum(entry.count) < 0)
        """,
    ),
    db_rules.drop("rebuild_leaves_enough"),
    // These are three steps because a table can't be altered while its rules have rows to check.
    db.step(
      "add_send_by",
      """
        alter table request add send_by date;
        alter table request alter send_by set default (now() at time zone 'UTC')::date + 21
        """,
    ),
    db.step(
      "fill_send_by",
      "update request set send_by = (added_at at time zone 'UTC')::date + 21 where send_by is null",
    ),
    db.step("require_send_by", "alter table request alter send_by set not null"),
    db.step(
      "create_order",
      """
        create table spare_order (
          id bigserial primary key,
          run_id bigint not null references print_run,
          due date not null,
          status text not null default 'open' check (status in ('open', 'received', 'canceled')),
          unique (run_id, id));
        create index order_by_status on spare_order (status, id);
        create table ordered (
          order_id bigint not null,
          run_id bigint not null,
          name text not null,
          count bigint not null check (count > 0),
          primary key (order_id, name),
          foreign key (run_id, order_id) references spare_order (run_id, id),
          foreign key (run_id, name) references content)
        """,
    ),
    db_rules.on_update("closed_order_is_final", "spare_order", "old.status = 'open'"),
    db_rules.on_update("ordered_is_final", "ordered", "false"),
    db.step(
      "deliver_to_order",
      """
        alter table delivered
          add order_id bigint,
          add foreign key (run_id, order_id) references spare_order (run_id, id);
        create index delivered_by_order on delivered (order_id, name)
        """,
    ),
    // Unless it's canceled, an order is open exactly as long as some piece hasn't all come.
    db_rules.always(
      "order_is_open_until_received",
      "spare_order",
      """
        status = 'canceled' or (status = 'open') = exists (
          select 1 from (
            select o.name, o.count from ordered o where o.order_id = spare_order.id
            union all select d.name, -d.count from delivered d where d.order_id = spare_order.id) entry
          group by entry.name having sum(entry.count) > 0)
        """,
    ),
    db.step(
      "add_run_assumed",
      "alter table request add run_assumed boolean not null default false",
    ),
    // Games that were rebuilt before this rule stay, and don't make their run printed.
    db_rules.on_insert(
      "rebuilt_run_is_printed",
      "rebuild",
      """
        exists (select 1 from print_run r where r.id = new.run_id and r.received > 0)
        or exists (select 1 from box b where b.run_id = new.run_id and b.origin = 'returned')
        """,
    ),
  ]
}
