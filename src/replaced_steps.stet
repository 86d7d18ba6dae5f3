// Migrations whose rules have since been replaced. A new database still runs them, so they can't be
// edited or removed. src/database.stet has today's rules, and all of their reasons.
import sql
import server/db
import server/db_rules

// Replaced by keep_current_mark.
pub const warning_stays_marked: db.Step = db_rules.on_insert(
  "warning_stays_marked",
  "revision",
  """
    new.is_warning or not exists (
      select 1 from revision r
      where r.fragment = new.fragment and r.number = new.number - 1 and r.is_warning)
    """,
)

// Replaced by check_whole_warnings, apart from its trigger.
pub const check_each_publication: Sql = """
  create function check_publication() returns trigger language plpgsql as $$
  begin
    if new.published_at <> now() then
      raise check_violation using constraint = 'publication_is_dated_now';
    end if;

    if exists (
      select 1 from used_revision u join revision r on r.id = u.revision_id
      where u.publication_id = new.id and r.is_warning and not exists (
        select 1 from authorized_period p join account a on a.id = p.reviewer_id
        where p.reviewer_id = u.approved_by and 'reviewer' = any(a.roles)
          and (new.published_at at time zone 'UTC')::date between p.first_day and p.last_day)
    ) then
      raise check_violation using constraint = 'warning_approver_is_authorized';
    end if;

    if exists (
      select 1 from used_revision u join revision r on r.id = u.revision_id
      join fragment f on f.name = r.fragment
      where u.publication_id = new.id and r.number <> f.latest
    ) then
      raise check_violation using constraint = 'publication_uses_latest';
    end if;

    if exists (
      with listed as (
        select r.fragment, r.includes from used_revision u join revision r on r.id = u.revision_id
        where u.publication_id = new.id)
      select root from manual where name = new.manual
      union all select unnest(includes) from listed
      except select fragment from listed
    ) then
      raise check_violation using constraint = 'publication_lists_inclusions';
    end if;

    return null;
  end $$;
  create constraint trigger check_publication after insert on publication
    deferrable initially deferred for each row execute function check_publication()
  """

// Dropped by check_whole_warnings.
pub const anchor_each_publication: Sql = """
  create function anchor_publication() returns trigger language plpgsql as $$
  declare
    approver_ids bigint[] := array(
      select distinct u.approved_by from used_revision u join revision r on r.id = u.revision_id
      where u.publication_id = new.id and r.is_warning);
  begin
    perform from account where id = any(approver_ids) for share;
    perform from authorized_period where reviewer_id = any(approver_ids) for share;
    perform from used_revision u join revision r on r.id = u.revision_id
      join fragment f on f.name = r.fragment
      where u.publication_id = new.id for share of f;
    return null;
  end $$;
  create constraint trigger anchor_publication after insert on publication
    deferrable initially deferred for each row execute function anchor_publication()
  """

// Replaced by publish_current_revisions.
pub const check_whole_warnings: Sql = """
  drop trigger anchor_publication on publication;
  drop function anchor_publication();
  create or replace function check_publication() returns trigger language plpgsql as $$
  declare
    includes_of jsonb;
    approver_of jsonb;
    warnings text[];
    approver_ids bigint[];
  begin
    select jsonb_object_agg(r.fragment, r.includes::text), jsonb_object_agg(r.fragment, u.approved_by),
      array_agg(r.fragment) filter (where r.is_warning)
    into includes_of, approver_of, warnings
    from used_revision u join revision r on r.id = u.revision_id where u.publication_id = new.id;

    approver_ids := array(
      with recursive in_warning (name) as (
        select unnest(warnings)
        union
        select unnest((includes_of ->> name)::text[]) from in_warning)
      select distinct (approver_of -> name)::bigint from in_warning where approver_of ? name);

    perform from account where id = any(approver_ids) for share;
    perform from authorized_period where reviewer_id = any(approver_ids) for share;
    perform from used_revision u join revision r on r.id = u.revision_id
      join fragment f on f.name = r.fragment
      where u.publication_id = new.id for share of f;

    if new.published_at <> now() then
      raise check_violation using constraint = 'publication_is_dated_now';
    end if;

    if exists (
      select 1 from unnest(approver_ids) approver_id where not exists (
        select 1 from authorized_period p join account a on a.id = p.reviewer_id
        where p.reviewer_id = approver_id and 'reviewer' = any(a.roles)
          and (new.published_at at time zone 'UTC')::date between p.first_day and p.last_day)
    ) then
      raise check_violation using constraint = 'warning_approver_is_authorized';
    end if;

    if exists (
      select 1 from used_revision u join revision r on r.id = u.revision_id
      join fragment f on f.name = r.fragment
      where u.publication_id = new.id and r.number <> f.latest
    ) then
      raise check_violation using constraint = 'publication_uses_latest';
    end if;

    if exists (
      with listed as (
        select r.fragment, r.includes from used_revision u join revision r on r.id = u.revision_id
        where u.publication_id = new.id)
      select root from manual where name = new.manual
      union all select unnest(includes) from listed
      except select fragment from listed
    ) then
      raise check_violation using constraint = 'publication_lists_inclusions';
    end if;

    return null;
  end $$
  """
