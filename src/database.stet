// The tables.
import server/api_keys_sql
import server/cached
import server/db
import server/idempotency_sql
import server/members_sql
import server/session_sql

pub type Migrations {}

// At startup the server runs any of these that it hasn't run before. To change a table, add a step
// at the end, and never edit one that has run.
pub Migrations is db.Schema {
  steps = [
    db.app_id("bcf3ea8ddbf8fff1"),
    idempotency_sql.create_table,
    members_sql.create_table,
    session_sql.create_table,
    db.step(
      "create_site",
      "create table site (id bigserial primary key, name text not null unique)",
    ),
    api_keys_sql.create_table,
    db.step(
      "create_trap",
      """
        create table trap (
          id bigserial primary key,
          site_id bigint not null references site,
          name text not null,
          unique (site_id, id),
          unique (site_id, name))
        """,
    ),

    // A trap has one row for a night, with all of its counts, so a new upload can only replace the
    // last one whole. A failed night has no counts at all, and a night with no catch has `{}`.
    db.step(
      "create_report",
      """
        create table report (
          site_id bigint not null,
          night date not null,
          trap_id bigint not null,
          counts jsonb check (jsonb_typeof(counts) = 'object'),
          failure text,
          received_at timestamptz not null,
          primary key (site_id, night, trap_id),
          foreign key (site_id, trap_id) references trap (site_id, id),
          constraint counts_or_failure check ((counts is null) <> (failure is null)))
        """,
    ),
    cached.create_table,

    // The order in which members were added. Their ids are in the order of a server's clock, which
    // may be wrong, so those only place the members who were here before this step. The trigger
    // also places whoever an older build adds.
    db.step(
      "create_member_order",
      """
        create table member_order (
          member_id text primary key references st_member on delete cascade,
          place bigserial unique);
        insert into member_order (member_id) select id from st_member order by id collate "C";
        create function place_member() returns trigger language plpgsql set search_path from current as $$
        begin
          insert into member_order (member_id) values (new.id);
          return null;
        end $$;
        create trigger place_member after insert on st_member
        for each row execute function place_member()
        """,
    ).ignorable(),

    // A name whose `counts_as` is null is excluded.
    db.step(
      "create_correction",
      "create table correction (id bigserial primary key, name text not null unique, counts_as text)",
    ),

    // Gives the corrections plain punctuation. It takes them oldest first, under their usual lock,
    // and removes each that would then be its name's second or make a loop. The constraint stops an
    // older build from adding one that nothing would match. Reports are left as they are, and their
    // names are made plain as they're counted.
    db.step(
      "plain_correction_punctuation",
      """
        create function plain_punctuation(text) returns text language sql immutable
        return regexp_replace(
          regexp_replace($1, '\u{2018}|\u{2019}|\u{2bc}', '''', 'g'),
          '\u{2010}|\u{2011}|\u{2012}|\u{2013}|\u{2014}|\u{2212}', '-', 'g');
        do $$
        declare
          -- Corrected names are numbered from 1, and 0 is any other end. For each name whose
          -- correction is kept, this has one further along its chain. Walking a chain halves it.
          ahead int[];
          link record;
          chain_end int;
        begin
          perform pg_advisory_xact_lock(hashtext(current_schema() || '.correction'));
          for link in
            with plain as (
              select id, plain_punctuation(name) as name, plain_punctuation(counts_as) as counts_as
              from correction),
            numbered as (select name, row_number() over () as number from plain group by name)
            select id, own.number, coalesce(target.number, 0) as counts_as
            from plain join numbered own using (name)
            left join numbered target on target.name = plain.counts_as
            order by id
          loop
            chain_end := link.counts_as;
            while ahead[chain_end] is not null loop
              ahead[chain_end] := coalesce(ahead[ahead[chain_end]], ahead[chain_end]);
              chain_end := ahead[chain_end];
            end loop;
            if ahead[link.number] is not null or chain_end = link.number then
              delete from correction where id = link.id;
            else
              ahead[link.number] := chain_end;
            end if;
          end loop;
        end $$;
        update correction set name = plain_punctuation(name), counts_as = plain_punctuation(counts_as);
        alter table correction add constraint has_plain_punctuation
        check (name = plain_punctuation(name) and counts_as = plain_punctuation(counts_as))
        """,
    ),
  ]
}
