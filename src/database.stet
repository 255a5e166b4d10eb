// The tables, and the rules that the database checks. Every statement in the program is checked
// against them.
//
// ## The rules in force
// The steps below are a history, in which some replace others. This is what they add up to, beside
// the keys and plain checks in each `create table`. Each entry is a constraint, an index or a
// trigger, and comes from the step of the same name unless another is given in brackets. A test
// compares these names with the database's, so change this list along with the steps.
//
// Stock and movements
// - stock_adds_up: A row's `on_hand` is the sum of its movements.
// - movement_is_final, movement_is_kept: A movement is never changed or deleted.
// - movement_suits_its_kind: Its kind decides its sign and its `net_sold` [movement_may_be_found].
// - mend_spells_left_out, mend_spells_left_behind: A row that's written without up-to-date spells
//   is given them [mend_spells_left_behind].
//
// Transfers
// - transfer_pays: Its margin exceeds its shipping [create_proposal].
// - transfer_begins_as_proposed, transfer_only_advances: It goes through its statuses in order, and
//   keeps its proposal, its style and its two stores.
// - transfer_keeps_its_purpose: Its purpose never changes.
// - donor_keeps_its_core_sizes: On approval, its donor is left with some of each core size that it
//   sends, or with nothing.
// - line_begins_as_proposed, transfer_line_is_final: A line is only added while its transfer is
//   proposed, and is never changed.
// - transfer_moves_once: A line has at most one movement of each kind.
//
// A transfer's pieces
// The function check_transfer_line has two rules, and names the one that's broken. By
// transfer_keeps_the_total, a line's pieces are out of stock just while it's approved or sent. By
// transfer_moves_between_its_stores, they leave only its donor, and are shelved only by its
// receiver, or by its donor if it's canceled. These triggers have it called at the commit:
// - check_line_when_it_moves: For each new movement of a line.
// - check_lines_when_they_advance: For each change of status, in the transfer's turn
//   [transfer_writers_take_turns].
// - note_added_lines, check_lines_when_they_are_added: For new lines, in the transfer's turn
//   [check_lines_when_they_are_added].
//
// Accounts
// - admin_has_no_stored_token: The first merchandiser has no token but ADMIN_TOKEN.
import server/db
import server/db_rules
import server/idempotency_sql

pub type Migrations {}

// At startup the server runs any of these that it hasn't run before. To change a table, add a step
// at the end, and never edit one that has run. A step is `ignorable` if a build from before it can
// still run on the database.
pub Migrations is db.Schema {
  steps = [
    // Another app has another id, so neither starts on the other's database. Only change it if you
    // copy this project to begin a new app.
    db.app_id("926b0aae771b64e1"),
    idempotency_sql.create_table,
    db.step(
      "create_store",
      """
        create table store (
          id bigserial primary key,
          name text not null unique,
          parcel_cents bigint not null check (parcel_cents >= 0),
          piece_cents bigint not null check (piece_cents >= 0),
          transit_days bigint not null check (transit_days >= 0))
        """,
    ),
    db.step(
      "create_account",
      """
        create table account (
          id bigserial primary key,
          name text not null,
          role text not null,
          store_id bigint references store,
          token_hash bytea unique,
          check ((role = 'store_staff') = (store_id is not null)));
        insert into account (name, role) values ('admin', 'merchandiser')
        """,
    ),
    db.step(
      "create_style",
      """
        create table style (
          id bigserial primary key,
          name text not null unique,
          colors text[] not null,
          sizes text[] not null,
          core_sizes text[] not null check (core_sizes <@ sizes),
          price_cents bigint not null,
          leftover_cents bigint not null check (leftover_cents between 0 and price_cents),
          season_ends date not null)
        """,
    ),
    db.step(
      "create_stock",
      """
        create table stock (
          style_id bigint not null references style,
          store_id bigint not null references store,
          color text not null,
          size text not null,
          on_hand bigint not null check (on_hand >= 0),
          net_sold bigint not null,
          days_available bigint not null,
          last_day date not null,
          primary key (style_id, store_id, color, size));
        create table movement (
          id bigserial primary key,
          style_id bigint not null,
          store_id bigint not null,
          color text not null,
          size text not null,
          day date not null,
          kind text not null,
          change bigint not null check (change <> 0),
          net_sold bigint not null,
          account_id bigint not null references account,
          foreign key (style_id, store_id, color, size) references stock deferrable initially deferred);
        create index movement_by_item on movement (style_id, store_id, color, size)
        """,
    ),
    db_rules.always(
      "stock_adds_up",
      "stock",
      """
        on_hand = (
          select sum(change) from movement
          where movement.style_id = stock.style_id and movement.store_id = stock.store_id
            and movement.color = stock.color and movement.size = stock.size)
        """,
    ),
    db_rules.on_update("movement_is_final", "movement", "false"),
    db_rules.on_delete("movement_is_kept", "movement", "false"),
    db.step(
      "create_proposal",
      """
        create table proposal (
          id bigserial primary key,
          style_id bigint not null references style,
          to_store_id bigint not null references store,
          status text not null);
        create index proposal_by_style on proposal (style_id, status, id);
        create table transfer (
          id bigserial primary key,
          proposal_id bigint not null references proposal,
          style_id bigint not null references style,
          from_store_id bigint not null references store,
          to_store_id bigint not null references store check (to_store_id <> from_store_id),
          status text not null,
          purpose text not null,
          extra_margin_cents bigint not null,
          shipping_cents bigint not null,
          constraint transfer_pays check (extra_margin_cents > shipping_cents));
        create index transfer_by_proposal on transfer (proposal_id);
        create index transfer_by_style on transfer (style_id, status);
        create table transfer_line (
          transfer_id bigint not null references transfer,
          position bigint not null,
          color text not null,
          size text not null,
          quantity bigint not null check (quantity > 0),
          primary key (transfer_id, color, size))
        """,
    ),
    db.step(
      "link_movement_to_transfer",
      """
        alter table movement
          add transfer_id bigint,
          add foreign key (transfer_id, color, size) references transfer_line,
          add check ((transfer_id is not null) = (kind like 'transfer%'));
        create index movement_by_transfer on movement (transfer_id, color, size)
          where transfer_id is not null
        """,
    ),

    // Dropped. check_transfer_line has this rule now.
    db_rules.always(
      "transfer_keeps_the_total",
      "transfer_line",
      """
        (select coalesce(sum(change), 0) from movement
          where movement.transfer_id = transfer_line.transfer_id
            and movement.color = transfer_line.color and movement.size = transfer_line.size)
        + (select case when status in ('approved', 'sent') then transfer_line.quantity else 0 end
          from transfer where transfer.id = transfer_line.transfer_id)
        = 0
        """,
    ),
    db.step(
      "index_transfer_by_store",
      """
        create index transfer_by_donor on transfer (from_store_id, status, id);
        create index transfer_by_receiver on transfer (to_store_id, status, id)
        """,
    ),

    // Replaced by movement_may_be_found.
    db.step(
      "movement_suits_its_kind",
      """
        alter table movement add constraint movement_suits_its_kind check (
          (change > 0) = (kind in ('delivery', 'return', 'transfer_in', 'transfer_back'))
          and net_sold = case when kind in ('sale', 'return') then -change else 0 end) not valid
        """,
    ).ignorable(),
    db.step(
      "validate_movement_suits_its_kind",
      "alter table movement validate constraint movement_suits_its_kind",
    ).ignorable(),

    // With check_transfer_line, this means that each line leaves its donor once, and is then
    // shelved once.
    db.step(
      "transfer_moves_once",
      """
        create unique index concurrently if not exists transfer_moves_once
          on movement (transfer_id, color, size, kind) where transfer_id is not null
        """,
    ),

    // Dropped. check_transfer_line has this rule now.
    db_rules.always(
      "transfer_moves_between_its_stores",
      "transfer",
      """
        not exists (
          select 1 from movement
          where movement.transfer_id = transfer.id and not (
            movement.style_id = transfer.style_id and case movement.kind
              when 'transfer_out' then movement.store_id = transfer.from_store_id
              when 'transfer_in' then movement.store_id = transfer.to_store_id and transfer.status = 'received'
              when 'transfer_back' then movement.store_id = transfer.from_store_id and transfer.status = 'canceled'
              else false end))
        """,
    ).ignorable(),

    // It's judged when an approval commits, since the donor may sell out later. As one of db_rules
    // it would have all tills take turns, which made them three times slower. A plain trigger is
    // enough, because every transaction is serializable.
    db.step(
      "donor_keeps_its_core_sizes",
      """
        create function check_donor() returns trigger language plpgsql as $$
        begin
          if exists (
            select 1 from stock
            where style_id = new.style_id and store_id = new.from_store_id and on_hand > 0
          ) and exists (
            select 1 from transfer_line join stock using (color, size)
              join style on style.id = stock.style_id
            where transfer_id = new.id and style_id = new.style_id and store_id = new.from_store_id
              and size = any(core_sizes) and on_hand = 0
          ) then
            raise check_violation using constraint = 'donor_keeps_its_core_sizes',
              message = 'the transaction would break the rule donor_keeps_its_core_sizes';
          end if;
          return null;
        end $$;
        create constraint trigger donor_keeps_its_core_sizes after update on transfer
          deferrable initially deferred
          for each row when (new.status = 'approved') execute function check_donor()
        """,
    ).ignorable(),
    db_rules.on_insert("transfer_begins_as_proposed", "transfer", "new.status = 'proposed'")
      .ignorable(),
    db_rules.on_update(
      "transfer_only_advances",
      "transfer",
      """
        (new.proposal_id, new.style_id, new.from_store_id, new.to_store_id)
          = (old.proposal_id, old.style_id, old.from_store_id, old.to_store_id)
        and (old.status, new.status) in (
          ('proposed', 'approved'), ('proposed', 'canceled'),
          ('approved', 'sent'), ('approved', 'canceled'), ('sent', 'received'))
        """,
    ).ignorable(),
    db_rules.on_update("transfer_line_is_final", "transfer_line", "false").ignorable(),

    // The admin's only token is ADMIN_TOKEN, so changing that shuts out whoever had the account.
    db.step(
      "admin_has_no_stored_token",
      """
        update account set token_hash = null where id = 1;
        alter table account
          add constraint admin_has_no_stored_token check (id <> 1 or token_hash is null)
        """,
    ).ignorable(),

    // Has the rules transfer_keeps_the_total and transfer_moves_between_its_stores, for plain
    // triggers to call. As db_rules, each took a turn for every transfer in a plan, and those
    // collided with the tills' turns.
    db.step(
      "check_transfer_line",
      """
        create function check_transfer_line(line transfer_line) returns void language plpgsql as $$
        declare
          parcel transfer;
          moved movement;
          total bigint := 0;
        begin
          select * into strict parcel from transfer where id = line.transfer_id;
          for moved in
            select * from movement
            where transfer_id = line.transfer_id and color = line.color and size = line.size
          loop
            if not (moved.style_id = parcel.style_id and (case moved.kind
              when 'transfer_out' then moved.store_id = parcel.from_store_id
              when 'transfer_in' then moved.store_id = parcel.to_store_id and parcel.status = 'received'
              when 'transfer_back' then moved.store_id = parcel.from_store_id and parcel.status = 'canceled'
              else false end)) then
              raise check_violation using constraint = 'transfer_moves_between_its_stores',
                message = 'the transaction would break the rule transfer_moves_between_its_stores';
            end if;
            total := total + moved.change;
          end loop;
          if parcel.status in ('approved', 'sent') then total := total + line.quantity; end if;
          if total <> 0 then
            raise check_violation using constraint = 'transfer_keeps_the_total',
              message = 'the transaction would break the rule transfer_keeps_the_total';
          end if;
        end $$
        """,
    ).ignorable(),
    db.step(
      "check_line_when_it_moves",
      """
        create function check_moved_line() returns trigger language plpgsql as $$
        begin
          perform check_transfer_line(line) from transfer_line line
          where transfer_id = new.transfer_id and color = new.color and size = new.size;
          return null;
        end $$;
        create constraint trigger check_line_when_it_moves after insert on movement
          deferrable initially deferred
          for each row when (new.transfer_id is not null) execute function check_moved_line()
        """,
    ).ignorable(),

    // A proposed transfer has no movements, so canceling it needs no check. The trigger is in
    // force, but its function is replaced by transfer_writers_take_turns.
    db.step(
      "check_lines_when_they_advance",
      """
        create function check_advanced_lines() returns trigger language plpgsql as $$
        begin
          perform check_transfer_line(line) from transfer_line line where transfer_id = new.id;
          return null;
        end $$;
        create constraint trigger check_lines_when_they_advance after update on transfer
          deferrable initially deferred
          for each row when ((old.status, new.status) <> ('proposed', 'canceled'))
          execute function check_advanced_lines()
        """,
    ).ignorable(),

    // A proposed transfer has no movements, so a line that's added to one passes
    // check_transfer_line.
    db.step(
      "line_begins_as_proposed",
      """
        create function check_new_lines() returns trigger language plpgsql as $$
        begin
          if exists (
            select 1 from transfer
            where id = any(array(select distinct transfer_id from added)) and status <> 'proposed'
          ) then
            raise check_violation using constraint = 'line_begins_as_proposed',
              message = 'the transaction would break the rule line_begins_as_proposed';
          end if;
          return null;
        end $$;
        create trigger line_begins_as_proposed after insert on transfer_line
          referencing new table as added for each statement execute function check_new_lines()
        """,
    ).ignorable(),

    // These end the db_rules of those names. check_transfer_line goes on checking both rules.
    db_rules.drop("transfer_keeps_the_total").ignorable(),
    db_rules.drop("transfer_moves_between_its_stores").ignorable(),

    // Writers that advance a transfer or add to its lines take turns to commit. A turn is a write,
    // so the later one either sees what the earlier did, or is rolled back if it reads from a
    // snapshot. Each transfer has its own, which no till takes. A movement needs none, since it can
    // only change the total along with a new status or a new line.
    db.step(
      "transfer_writers_take_turns",
      """
        create table transfer_turn (transfer_id bigint primary key);
        create function check_transfer_in_turn(checked_id bigint) returns void language plpgsql as $$
        begin
          insert into transfer_turn values (checked_id)
          on conflict (transfer_id) do update set transfer_id = excluded.transfer_id;
          if (select status from transfer where id = checked_id) <> 'proposed' then
            perform check_transfer_line(line) from transfer_line line where transfer_id = checked_id;
          end if;
        end $$;
        create or replace function check_advanced_lines() returns trigger language plpgsql as $$
        begin
          perform check_transfer_in_turn(new.id);
          return null;
        end $$
        """,
    ).ignorable(),

    // Only a trigger for each row can wait for the commit, and a plan can have 100,000 lines. So
    // they're noted in lines_added, and checked once for each transfer.
    db.step(
      "check_lines_when_they_are_added",
      """
        create table lines_added (transfer_id bigint not null);
        create function note_added_lines() returns trigger language plpgsql as $$
        begin
          insert into lines_added select distinct transfer_id from added order by transfer_id;
          return null;
        end $$;
        create trigger note_added_lines after insert on transfer_line
          referencing new table as added for each statement execute function note_added_lines();
        create function check_added_lines() returns trigger language plpgsql as $$
        begin
          perform check_transfer_in_turn(new.transfer_id);
          return null;
        end $$;
        create constraint trigger check_lines_when_they_are_added after insert on lines_added
          deferrable initially deferred for each row execute function check_added_lines()
        """,
    ).ignorable(),

    // Tells whether a cleared store has been restocked, without reading its season's sales.
    db.step(
      "index_movement_by_arrival",
      """
        create index concurrently if not exists movement_by_arrival
          on movement (style_id, store_id, day) where kind in ('delivery', 'transfer_in')
        """,
    ),

    // The days that days_available counts, as history.Spell has them.
    db.step(
      "add_stock_spells",
      """
        alter table stock
          add spell_starts integer[] not null default array[]::integer[],
          add spell_ends integer[] not null default array[]::integer[]
        """,
    ).ignorable(),

    // The ledger saves a row's spells with it. This is for rows that a build from before
    // add_stock_spells wrote.
    db.step(
      "spells_from_movements",
      """
        create function spells_from_movements(shelf stock, out starts integer[], out ends integer[])
        language plpgsql stable set plan_cache_mode = force_generic_plan as $$
        begin
          select array_agg(number order by number) filter (where is_first),
            array_agg(number + 1 order by number) filter (where is_last)
          into starts, ends
          from (
            select day - date '1970-01-01' as number,
              (lag(closing) over by_day = 0 and lag(day) over by_day < day - 1) is not false as is_first,
              lead(day) over by_day is null or (closing = 0 and lead(day) over by_day > day + 1) as is_last
            from (
              select day, sum(sum(change)) over (order by day) as closing from movement
              where style_id = shelf.style_id and store_id = shelf.store_id
                and color = shelf.color and size = shelf.size
              group by day) totals
            window by_day as (order by day)) marked;
        end $$
        """,
    ).ignorable(),

    // A build from before add_stock_spells may still be serving, and leaves the spells alone. One
    // entry only adds days or only takes them away, so they're out of date exactly if it changed
    // their count or their last.
    db.step(
      "mend_spells_left_behind",
      """
        create function mend_spells() returns trigger language plpgsql as $$
        begin
          update stock set (spell_starts, spell_ends) = (select * from spells_from_movements(new))
          where style_id = new.style_id and store_id = new.store_id
            and color = new.color and size = new.size;
          return null;
        end $$;
        create constraint trigger mend_spells_left_out after insert on stock
          deferrable initially deferred
          for each row when (cardinality(new.spell_starts) = 0) execute function mend_spells();
        create constraint trigger mend_spells_left_behind after update on stock
          deferrable initially deferred
          for each row when (
            (new.days_available, new.last_day) <> (old.days_available, old.last_day)
            and (new.spell_starts, new.spell_ends) = (old.spell_starts, old.spell_ends))
          execute function mend_spells()
        """,
    ).ignorable(),

    // Keeps fill_spells's place, and is dropped by drop_spells_filled.
    db.step(
      "create_spells_filled",
      """
        create table spells_filled (last_style bigint, last_store bigint);
        insert into spells_filled values (0, 0)
        """,
    ).ignorable(),

    // Each batch is one style at one store. It can't see a movement that's committed meanwhile, so
    // it leaves alone a row that has been given its spells.
    db.step(
      "fill_spells",
      """
        with batch as (
          update spells_filled set last_style = style_id, last_store = store_id
          from (
            select style_id, store_id from stock
            where (style_id, store_id)
              > ((select last_style from spells_filled), (select last_store from spells_filled))
            order by style_id, store_id limit 1) ahead
          returning style_id, store_id
        ), filled as (
          update stock set (spell_starts, spell_ends) = (select * from spells_from_movements(stock))
          where style_id = (select style_id from batch) and store_id = (select store_id from batch)
            and cardinality(spell_starts) = 0)
        select * from batch
        """,
    )
      .repeat_until_done()
      .ignorable(),
    db.step("drop_spells_filled", "drop table spells_filled").ignorable(),

    // It's apart from `style`, which every till reads. A style has no row until its forecast is
    // set.
    db.step(
      "create_forecast",
      """
        create table forecast (
          style_id bigint primary key references style,
          enough_days bigint not null check (enough_days between 1 and 365),
          curve jsonb not null)
        """,
    ),

    // This is the movement_suits_its_kind that's in force. A build from before it can't list
    // movements that include a `found`, so it isn't ignorable.
    db.step(
      "movement_may_be_found",
      """
        alter table movement drop constraint movement_suits_its_kind,
          add constraint movement_suits_its_kind check (
            (change > 0) = (kind in ('delivery', 'return', 'found', 'transfer_in', 'transfer_back'))
            and net_sold = case when kind in ('sale', 'return') then -change else 0 end) not valid
        """,
    ),
    db.step(
      "validate_movement_may_be_found",
      "alter table movement validate constraint movement_suits_its_kind",
    ).ignorable(),
    db_rules.on_update("transfer_keeps_its_purpose", "transfer", "new.purpose = old.purpose")
      .ignorable(),

    // When each style's last saved plan began. It's apart from `style`, which every till reads.
    db.step(
      "create_last_plan",
      """
        create table last_plan (
          style_id bigint primary key references style,
          began_at timestamptz not null)
        """,
    ).ignorable(),
  ]
}
