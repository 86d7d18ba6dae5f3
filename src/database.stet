// The tables, and the rules that the database keeps whichever route or program writes to it. Every
// rule in this file is in force. Those that no longer are have moved to src/replaced_steps.stet.
//
// ## The order of locks
//
// A serializable transaction may commit on what it read earlier, after a change to that has been
// answered. So a write locks the rows that it relies on. If one has changed, the write runs again,
// and a change that comes later waits for it. So that nothing deadlocks, all go in this order:
//
// 1. Turns, by rising id: the caller's, and that of an account which they're changing.
// 2. Accounts: the caller's, and then the one that they're changing, or a publication's approvers'.
// 3. Dates: a reviewer's own, those that are being replaced, or a publication's approvers'.
// 4. Fragments: the one that's being revised, or all that a publication lists.
// 5. The manual that's being renamed or published.
//
// A request takes its turns and its caller's account as it's admitted (src/access/locks.stet).
// What a publication relies on is locked as it commits, by the two triggers under "Publications".
// Only what a request changes is locked for it alone. The rest is shared, since a publication locks
// its approvers' accounts while they may be writing too.
import sql
import server/db
import server/db_rules
import server/idempotency_sql
import ./replaced_steps as replaced

pub type Migrations {}

// At startup the server runs any of these that it hasn't run before. To change a table, add a step
// at the end, and never edit one that has run. If it replaces a rule, move the old step to
// src/replaced_steps.stet, and give the new one all of the rule's reasons.
pub Migrations is db.Schema {
  steps = [
    db.app_id("c01d6c7d14cde24e"),
    idempotency_sql.create_table,
    db.step(
      "create_account",
      """
        create table account (
          id bigserial primary key,
          name text not null unique,
          roles text[] not null check (roles <@ array['writer', 'reviewer', 'admin']),
          token_hash bytea unique);
        insert into account (name, roles) values ('admin', array['admin'])
        """,
    ),
    db.step(
      "create_fragment_and_revision",
      """
        create table fragment (
          name text primary key,
          latest bigint not null);
        create table revision (
          id bigserial primary key,
          fragment text not null references fragment,
          number bigint not null,
          is_warning boolean not null,
          author_id bigint not null references account,
          saved_at timestamptz not null default now(),
          includes text[] not null,
          text text not null,
          unique (fragment, number))
        """,
    ),
    db_rules.on_update("revision_is_final", "revision", "false"),
    db_rules.on_delete("revision_is_kept", "revision", "false"),
    db.step(
      "create_authorized_period",
      """
        create table authorized_period (
          id bigserial primary key,
          reviewer_id bigint not null references account,
          first_day date not null,
          last_day date not null,
          check (first_day <= last_day));
        create index period_by_reviewer on authorized_period (reviewer_id)
        """,
    ),
    db.step(
      "create_approval",
      """
        create table approval (
          revision_id bigint not null references revision,
          reviewer_id bigint not null references account,
          approved_at timestamptz not null default now(),
          primary key (revision_id, reviewer_id))
        """,
    ),
    db_rules.on_insert(
      "no_self_approval",
      "approval",
      "new.reviewer_id <> (select author_id from revision where id = new.revision_id)",
    ),
    db_rules.on_update("approval_is_final", "approval", "false"),
    db_rules.on_delete("approval_is_kept", "approval", "false"),
    db.step(
      "create_manual",
      """
        create table manual (
          id bigserial primary key,
          name text not null unique,
          root text not null references fragment)
        """,
    ),
    // tie_publications_to_manuals adds manual_id, and has `manual` refer to manual_name instead.
    db.step(
      "create_publication",
      """
        create table publication (
          id bigserial primary key,
          manual text not null references manual (name),
          number bigint not null,
          published_by bigint not null references account,
          published_at timestamptz not null default now(),
          revision_count bigint not null check (revision_count > 0),
          text text not null,
          unique (manual, number));
        create table used_revision (
          publication_id bigint not null references publication,
          revision_id bigint not null,
          approved_by bigint not null,
          primary key (publication_id, revision_id),
          constraint used_revision_was_approved
            foreign key (revision_id, approved_by) references approval);
        create index used_by_revision on used_revision (revision_id)
        """,
    ),
    // A publication can't be deleted either, since its used revisions refer to it.
    db_rules.on_update("publication_is_final", "publication", "false"),
    db_rules.on_update("used_revision_is_final", "used_revision", "false"),
    db_rules.on_delete("used_revision_is_kept", "used_revision", "false"),
    db_rules.always(
      "publication_is_whole",
      "publication",
      "revision_count = (select count(*) from used_revision where publication_id = publication.id)",
    ),
    // `latest` numbers the next revision, and counts those that are turned down too.
    db_rules.always(
      "latest_is_highest",
      "fragment",
      "latest = (select max(r.number) from revision r where r.fragment = fragment.name)",
    ),
    db_rules.on_insert(
      "revision_follows_another",
      "revision",
      """
        new.number = 1 or exists (
          select 1 from revision r where r.fragment = new.fragment and r.number = new.number - 1)
        """,
    ),
    replaced.warning_stays_marked,
    db.step("check_each_publication", replaced.check_each_publication),
    db.step("anchor_each_publication", replaced.anchor_each_publication),
    db.step("check_whole_warnings", replaced.check_whole_warnings),
    // A rejection has a reason, and a withdrawal has none.
    db.step(
      "create_turndown",
      """
        create table turndown (
          revision_id bigint primary key references revision,
          account_id bigint not null references account,
          at timestamptz not null default now(),
          reason text)
        """,
    ),
    db_rules.on_update("turndown_is_final", "turndown", "false"),
    db_rules.on_delete("turndown_is_kept", "turndown", "false"),
    db_rules.on_insert(
      "author_withdraws_and_others_reject",
      "turndown",
      """
        (new.reason is null)
          = (new.account_id = (select author_id from revision where id = new.revision_id))
        """,
    ),
    // What's published has an approval, so this also keeps it from being turned down.
    db_rules.always(
      "turned_down_has_no_approval",
      "turndown",
      "not exists (select 1 from approval a where a.revision_id = turndown.revision_id)",
    ),
    db.step("publish_current_revisions", publish_current_revisions),
    db.step("keep_current_mark", keep_current_mark),
    db_rules.drop("warning_stays_marked"),  // The replaced rule, and not the trigger of that name.
    db.step("keep_manual_names", keep_manual_names),
    db_rules.on_update("manual_name_is_final", "manual_name", "false"),
    db_rules.on_delete("manual_name_is_kept", "manual_name", "false"),
    db.step("tie_publications_to_manuals", tie_publications_to_manuals),
    db_rules.on_insert(
      "publication_follows_another",
      "publication",
      """
        new.number = 1 or exists (
          select 1 from publication p where p.manual_id = new.manual_id and p.number = new.number - 1)
        """,
    ),
    db.step("publish_under_present_name", publish_under_present_name),
    db.step("record_renames", record_renames),
    db_rules.on_delete("manual_rename_is_kept", "manual_rename", "false"),
  ]
}

// ## Revisions

// A new revision is marked if the current one is. One that's turned down meanwhile can only lift a
// mark, so writers needn't take turns. Triggers run in the order of their names, so a gap in the
// numbers is still reported as one.
const keep_current_mark: Sql = """
  create function check_mark() returns trigger language plpgsql as $$
  begin
    if (
      select r.is_warning from revision r
      where r.fragment = new.fragment and r.number < new.number
        and not exists (select 1 from turndown t where t.revision_id = r.id offset 0)
      order by r.number desc limit 1
    ) then
      raise check_violation using constraint = 'warning_stays_marked';
    end if;

    return null;
  end $$;
  create constraint trigger warning_stays_marked after insert on revision
    deferrable initially deferred
    for each row when (not new.is_warning and new.number > 1) execute function check_mark()
  """

// ## Publications

// The trigger check_publication, which an earlier step made, runs this for each new publication as
// it commits. It sees the publication's whole list then, and that can't grow later. It takes locks
// 2 to 4, and then requires these:
// - The publication is dated now. The other rules are about the moment of publishing, since dates,
//   roles and current revisions change afterward.
// - Whoever is credited with a listed warning, or with anything that one leads to, is a reviewer
//   who is authorized that day. Only those approvers are locked.
// - Each listed revision is current, so any later ones are turned down. That's final, so it needs
//   no lock.
// - The list has the root, and all that a listed revision includes. A fragment that was left off
//   would escape both approval and the outdated search.
//
// As steps of db_rules, these would have all writers of the tables that they read take turns, which
// serializable transactions don't need. One function both locks and checks, so that the inclusions
// are followed once. They're looked up in JSON objects, since a join might scan the whole list at
// each level. src/revisions.stet explains the settings and `offset 0`.
const publish_current_revisions: Sql = """
  create or replace function check_publication() returns trigger language plpgsql
    set jit = off set enable_seqscan = off as $$
  declare
    includes_of jsonb;
    approver_of jsonb;
    warnings text[];
    approver_ids bigint[];
  begin
    select jsonb_object_agg(r.fragment, r.includes::text), jsonb_object_agg(r.fragment, u.approved_by),
      array_agg(r.fragment) filter (where r.is_warning)
    into includes_of, approver_of, warnings
    from used_revision u join revision r on r.id = u.revision_id where u.publication_id = new.id;

    approver_ids := array(
      with recursive in_warning (name) as (
        select unnest(warnings)
        union
        select unnest((includes_of ->> name)::text[]) from in_warning)
      select distinct (approver_of -> name)::bigint from in_warning where approver_of ? name);

    perform from account where id = any(approver_ids) for share;
    perform from authorized_period where reviewer_id = any(approver_ids) for share;
    perform from used_revision u join revision r on r.id = u.revision_id
      join fragment f on f.name = r.fragment
      where u.publication_id = new.id for share of f;

    if new.published_at <> now() then
      raise check_violation using constraint = 'publication_is_dated_now';
    end if;

    if exists (
      select 1 from unnest(approver_ids) approver_id where not exists (
        select 1 from authorized_period p join account a on a.id = p.reviewer_id
        where p.reviewer_id = approver_id and 'reviewer' = any(a.roles)
          and (new.published_at at time zone 'UTC')::date between p.first_day and p.last_day)
    ) then
      raise check_violation using constraint = 'warning_approver_is_authorized';
    end if;

    if exists (
      select 1 from used_revision u join revision r on r.id = u.revision_id
      join fragment f on f.name = r.fragment
      where u.publication_id = new.id and r.number <> f.latest and exists (
        select 1 from revision later
        where later.fragment = f.name and later.number > r.number
          and not exists (select 1 from turndown t where t.revision_id = later.id offset 0)
        offset 0)
    ) then
      raise check_violation using constraint = 'publication_uses_latest';
    end if;

    if exists (
      with listed as (
        select r.fragment, r.includes from used_revision u join revision r on r.id = u.revision_id
        where u.publication_id = new.id)
      select root from manual where name = new.manual
      union all select unnest(includes) from listed
      except select fragment from listed
    ) then
      raise check_violation using constraint = 'publication_lists_inclusions';
    end if;

    return null;
  end $$
  """

// A new publication has its manual's present name. Triggers run in the order of their names, so
// this takes lock 5 after check_publication has taken the others. That matters when an approver is
// renaming the manual.
const publish_under_present_name: Sql = """
  create function check_publication_name() returns trigger language plpgsql as $$
  begin
    perform from manual where id = new.manual_id and name = new.manual for share;
    if not found then
      raise check_violation using constraint = 'publication_has_present_name';
    end if;

    return null;
  end $$;
  create constraint trigger check_publication_name after insert on publication
    deferrable initially deferred for each row execute function check_publication_name()
  """

// ## Manuals' names

// manual_name has every name that a manual has or once had, and manual.name is its present one.
//
// The trigger takes the name before the manual's row is written. So two transactions that want one
// name meet at its `on conflict`, where the later one waits and, being serializable, runs again.
const keep_manual_names: Sql = """
  create table manual_name (
    name text primary key,
    manual_id bigint not null,
    unique (name, manual_id));
  create function keep_name() returns trigger language plpgsql as $$
  begin
    insert into manual_name values (new.name, new.id) on conflict do nothing;
    return new;
  end $$;
  create trigger keep_name before insert or update of name on manual
    for each row execute function keep_name();
  insert into manual_name select name, id from manual;
  alter table manual_name add foreign key (manual_id) references manual deferrable initially deferred;
  alter table manual add constraint manual_owns_its_name
    foreign key (name, id) references manual_name (name, manual_id)
  """

// publication.manual stays the name that it was published under, and manual_id says whose it is.
// The trigger fills that in, so an earlier build can go on publishing.
//
// publication_is_final would refuse the fill. It's off only inside this transaction, which has the
// table locked. The tables are locked in the order that a request reads them.
const tie_publications_to_manuals: Sql = """
  lock table manual, publication;
  alter table publication add column manual_id bigint;
  alter table publication disable trigger user;
  update publication p set manual_id = n.manual_id from manual_name n where n.name = p.manual;
  alter table publication enable trigger user;
  alter table publication
    alter column manual_id set not null,
    add constraint publication_number_is_unique unique (manual_id, number),
    drop constraint publication_manual_fkey,
    add constraint publication_manual_fkey
      foreign key (manual, manual_id) references manual_name (name, manual_id);
  create function find_manual() returns trigger language plpgsql as $$
  begin
    new.manual_id := (select manual_id from manual_name where name = new.manual);
    return new;
  end $$;
  create trigger find_manual before insert on publication
    for each row execute function find_manual()
  """

// Each change of a manual's name adds a row, so their count goes up as it commits. The highest id
// might not, and a counter would have renames take turns. Earlier ones count once for each former
// name.
const record_renames: Sql = """
  create table manual_rename (
    id bigserial primary key,
    manual_id bigint not null references manual);
  create function record_rename() returns trigger language plpgsql as $$
  begin
    insert into manual_rename (manual_id) values (new.id);
    return null;
  end $$;
  create trigger record_rename after update of name on manual
    for each row when (new.name <> old.name) execute function record_rename();
  insert into manual_rename (manual_id)
    select n.manual_id from manual_name n join manual m on m.id = n.manual_id where m.name <> n.name
  """
