// The tables and their rules. Every statement in the program is checked against them. The steps
// below are a history, in which some undo others, so this is what holds today. database.tests
// compares these names with a real database's.
//
// ## Tables
// - account: a caller's name and role, and the hash of their token
// - product: its name and its current limits
// - shipment: its own copy of the limits, its assessment, and its standing with quality staff
// - leg: one custodian's turn with a shipment, and their share of its totals
// - reading: a time and a temperature that were uploaded to a leg
// - voiding: whether a reading is voided now, for each that ever was
// - decision: a release or a rejection, with the revision and the assessment that it was made on
// - correction: what was corrected and why, with the legs as they were
// - corrected_reading: each reading that a correction voided or restored
//
// ## Rules
// These are in addition to the keys and checks in each `create table`. None ties a reading's time
// to its leg's, since a reading from outside its leg is set aside.
//
// The record is never changed or deleted:
// - reading_is_final, reading_is_kept
// - decision_is_final, decision_is_kept
// - correction_is_final, correction_is_kept
// - corrected_reading_is_final, corrected_reading_is_kept
//
// Custody and the figures agree:
// - legs_follow_one_another: a shipment has legs, with no hole or overlap, up to its delivery
// - readings_keep_their_custodian: a leg that has readings can't change custodian
// - every_second_is_counted: a leg's totals add up to its length
// - shares_add_up: the legs' totals add up to the shipment's
// - verdict_follows_figures: the verdict is the one that the shipment's other figures give
// - corrections_are_counted: `corrections` is the number that are on record
//
// Any change to a figure raises the revision:
// - new_figures_raise_the_revision: the limits, the verdict, the totals and `out_of_range_readings`
// - set_aside_raises_the_revision, correction_raises_the_revision
// - refusal_stays_and_raises_the_revision: `readings_refused`, which is also never cleared
//
// Only quality staff decide or correct:
// - only_quality_decides, only_quality_corrects
//
// A decision is on the current figures, and a later revision marks it:
// - decision_is_on_current_figures, decision_is_on_current_set_aside
// - decision_is_on_current_refusal, decision_is_on_current_corrections
// - standing_follows_decisions: `decision` and `needs_review` agree with the latest decision
//
// A transaction that adds a reading, or changes a leg or a figure, has read `voiding`:
// - new_readings_are_assessed, changed_legs_are_assessed, new_figures_are_assessed
import server/db
import server/db_rules
import server/idempotency_sql

pub type Migrations {}

// At startup the server runs any of these that it hasn't run before. To change a table or a rule,
// add a list of steps at the end, and bring the summary above up to date. Never edit a step that
// has run.
pub Migrations is db.Schema {
  steps = first_steps + setting_aside_steps + refusal_steps + correction_steps + old_copy_steps
}

// ## The first tables and rules

pub const first_steps: List<db.Step> = [
  // Another app has another id, so neither starts on the other's database.
  db.app_id("d56a1105082e300f"),
  idempotency_sql.create_table,
  db.step(
    "create_account",
    """
      create table account (
        id bigserial primary key,
        name text not null,
        role text not null check (role in ('custodian', 'staff', 'quality', 'admin')),
        token_hash bytea unique);
      insert into account (name, role) values ('admin', 'admin')
      """,
  ),
  db.step(
    "create_product",
    """
      create table product (
        id bigserial primary key,
        name text not null unique,
        min_celsius numeric(6, 2) not null,
        max_celsius numeric(6, 2) not null check (max_celsius >= min_celsius),
        max_gap_seconds bigint not null check (max_gap_seconds > 0),
        budget_seconds bigint not null check (budget_seconds >= 0))
      """,
  ),
  // A shipment has its own copy of the limits. The totals, here and on each leg, are worked out
  // afresh from the readings in each transaction that could change them.
  db.step(
    "create_shipment",
    """
      create table shipment (
        id bigserial primary key,
        reference text not null unique,
        product_id bigint not null references product,
        delivered_at timestamptz,
        assessed_until timestamptz not null,
        min_celsius numeric(6, 2) not null,
        max_celsius numeric(6, 2) not null,
        max_gap_seconds bigint not null,
        budget_seconds bigint not null,
        verdict text not null default 'incomplete',
        safe_seconds bigint not null default 0,
        excursion_seconds bigint not null default 0,
        unknown_seconds bigint not null default 0,
        out_of_range_readings bigint not null default 0,
        constraint safe_only_if_complete
          check (verdict <> 'within_budget' or (unknown_seconds = 0 and delivered_at is not null)));
      create index shipment_by_product on shipment (product_id, id);
      create table leg (
        id bigserial primary key,
        shipment_id bigint not null references shipment,
        custodian_id bigint not null references account,
        started_at timestamptz not null,
        ended_at timestamptz check (ended_at > started_at),
        safe_seconds bigint not null default 0,
        excursion_seconds bigint not null default 0,
        unknown_seconds bigint not null default 0,
        unique (shipment_id, started_at));
      create unique index one_open_leg on leg (shipment_id) where ended_at is null;
      create index leg_by_custodian on leg (custodian_id, id)
      """,
  ),
  // A reading's whole content is its key, so a repeat adds nothing, and two that disagree are
  // both kept.
  db.step(
    "create_reading",
    """
      create table reading (
        leg_id bigint not null references leg,
        at timestamptz not null,
        celsius numeric(6, 2) not null,
        received_at timestamptz not null default now(),
        primary key (leg_id, at, celsius))
      """,
  ),
  db_rules.on_update("reading_is_final", "reading", "false"),
  db_rules.on_delete("reading_is_kept", "reading", "false"),
  db.step(
    "create_decision",
    """
      alter table shipment
        add revision bigint not null default 0,
        add decision text,
        add needs_review boolean not null default false;
      create index shipment_to_review on shipment (id) where needs_review;
      create table decision (
        id bigserial primary key,
        shipment_id bigint not null references shipment,
        outcome text not null,
        note text not null,
        decided_by bigint not null references account,
        decided_at timestamptz not null default now(),
        revision bigint not null,
        min_celsius numeric(6, 2) not null,
        max_celsius numeric(6, 2) not null,
        max_gap_seconds bigint not null,
        budget_seconds bigint not null,
        verdict text not null,
        safe_seconds bigint not null,
        excursion_seconds bigint not null,
        unknown_seconds bigint not null,
        out_of_range_readings bigint not null);
      create index decision_by_shipment on decision (shipment_id, id)
      """,
  ),
  db_rules.on_insert(
    "only_quality_decides",
    "decision",
    "exists (select 1 from account where account.id = new.decided_by and account.role = 'quality')",
  ),
  db_rules.on_update("decision_is_final", "decision", "false"),
  db_rules.on_delete("decision_is_kept", "decision", "false"),
  db_rules.always(
    "standing_follows_decisions",
    "shipment",
    """
      coalesce(shipment.decision, '') = coalesce(
        (select d.outcome from decision d where d.shipment_id = shipment.id order by d.id desc limit 1), '')
      and needs_review = coalesce(
        revision > (select max(d.revision) from decision d where d.shipment_id = shipment.id), false)
      """,
  ),
  // The calculation relies on this. The last leg ends on delivery, and is open until then.
  db_rules.always(
    "legs_follow_one_another",
    "shipment",
    """
      exists (select 1 from leg where leg.shipment_id = shipment.id)
      and not exists (
        select 1 from leg
        where leg.shipment_id = shipment.id and leg.ended_at is distinct from coalesce(
          (select min(later.started_at) from leg later
            where later.shipment_id = shipment.id and later.started_at > leg.started_at),
          shipment.delivered_at))
      """,
  ).ignorable(),
  // No longer in force. This refused a reading from outside its leg, until
  // no_reading_precedes_its_leg replaced it. Its update that changes nothing made the two
  // triggers take turns.
  db.step(
    "readings_lie_within_their_leg",
    """
      create function check_new_readings() returns trigger language plpgsql as $$
      begin
        update leg set safe_seconds = safe_seconds where id in (select distinct leg_id from added);
        if exists (
          select from (select leg_id, min(at), max(at) from added group by leg_id) times
            join leg on leg.id = times.leg_id
          where times.min < leg.started_at or times.max > leg.ended_at)
        then
          raise check_violation using constraint = tg_name, message = tg_name;
        end if;
        return null;
      end $$;
      create trigger readings_lie_within_their_leg after insert on reading
        referencing new table as added for each statement execute function check_new_readings();

      create function check_leg_times() returns trigger language plpgsql as $$
      begin
        if (select min(at) < new.started_at or max(at) > new.ended_at from reading where leg_id = new.id)
        then
          raise check_violation using constraint = tg_name, message = tg_name;
        end if;
        return null;
      end $$;
      create trigger readings_lie_within_their_leg after update of started_at, ended_at on leg
        for each row execute function check_leg_times()
      """,
  ).ignorable(),
  db_rules.always(
    "shares_add_up",
    "shipment",
    """
      safe_seconds = (select sum(leg.safe_seconds) from leg where leg.shipment_id = shipment.id)
      and excursion_seconds = (select sum(leg.excursion_seconds) from leg where leg.shipment_id = shipment.id)
      and unknown_seconds = (select sum(leg.unknown_seconds) from leg where leg.shipment_id = shipment.id)
      """,
  ).ignorable(),
  // So a change of custody can't be saved without the totals that follow from it.
  db_rules.always(
    "every_second_is_counted",
    "shipment",
    """
      assessed_until = coalesce(delivered_at, assessed_until)
      and not exists (
        select 1 from leg
        where leg.shipment_id = shipment.id and (
          least(leg.safe_seconds, leg.excursion_seconds, leg.unknown_seconds) < 0
          or leg.safe_seconds + leg.excursion_seconds + leg.unknown_seconds
            <> extract(epoch from coalesce(leg.ended_at, shipment.assessed_until) - leg.started_at)))
      """,
  ).ignorable(),
  // No longer in force, since verdict_follows_figures replaced it.
  db_rules.always(
    "verdict_follows_totals",
    "shipment",
    """
      verdict = case
        when excursion_seconds > budget_seconds then 'over_budget'
        when unknown_seconds > 0 or delivered_at is null then 'incomplete'
        else 'within_budget' end
      """,
  ).ignorable(),
  // standing_follows_decisions goes by revisions. These two tie a revision to the first figures,
  // and each figure that's added later has two such rules of its own.
  db_rules.on_update(
    "new_figures_raise_the_revision",
    "shipment",
    """
      new.revision > old.revision or (
        (new.revision, new.min_celsius, new.max_celsius, new.max_gap_seconds, new.budget_seconds,
          new.verdict, new.safe_seconds, new.excursion_seconds, new.unknown_seconds,
          new.out_of_range_readings)
        = (old.revision, old.min_celsius, old.max_celsius, old.max_gap_seconds, old.budget_seconds,
          old.verdict, old.safe_seconds, old.excursion_seconds, old.unknown_seconds,
          old.out_of_range_readings))
      """,
  ).ignorable(),
  db_rules.on_insert(
    "decision_is_on_current_figures",
    "decision",
    """
      exists (
        select 1 from shipment s
        where s.id = new.shipment_id
          and (s.revision, s.min_celsius, s.max_celsius, s.max_gap_seconds, s.budget_seconds,
            s.verdict, s.safe_seconds, s.excursion_seconds, s.unknown_seconds,
            s.out_of_range_readings)
          = (new.revision, new.min_celsius, new.max_celsius, new.max_gap_seconds, new.budget_seconds,
            new.verdict, new.safe_seconds, new.excursion_seconds, new.unknown_seconds,
            new.out_of_range_readings))
      """,
  ).ignorable(),
]

// ## Setting aside readings from after their leg

pub const setting_aside_steps: List<db.Step> = [
  // An older build would count the readings that are set aside, so it must not start.
  db.step(
    "add_set_aside_out_of_range",
    """
      alter table shipment add set_aside_out_of_range bigint not null default 0;
      alter table decision add set_aside_out_of_range bigint not null default 0
      """,
  ).block_rollback(),
  // No longer in force. This let a reading come after its leg's end, but still refused one from
  // before its start, until allow_readings_before_their_leg dropped it.
  db.step(
    "no_reading_precedes_its_leg",
    """
      create or replace function check_new_readings() returns trigger language plpgsql as $$
      begin
        update leg set safe_seconds = safe_seconds where id in (select distinct leg_id from added);
        if exists (
          select from (select leg_id, min(at) from added group by leg_id) times
            join leg on leg.id = times.leg_id
          where times.min < leg.started_at)
        then
          raise check_violation using constraint = tg_name, message = tg_name;
        end if;
        return null;
      end $$;
      alter trigger readings_lie_within_their_leg on reading rename to no_reading_precedes_its_leg;

      create or replace function check_leg_times() returns trigger language plpgsql as $$
      begin
        if (select min(at) < new.started_at from reading where leg_id = new.id) then
          raise check_violation using constraint = tg_name, message = tg_name;
        end if;
        return null;
      end $$;
      drop trigger readings_lie_within_their_leg on leg;
      create trigger no_reading_precedes_its_leg after update of started_at on leg
        for each row execute function check_leg_times()
      """,
  ),
  // These two tie the new count to a revision, as the other figures are above.
  db_rules.on_update(
    "set_aside_raises_the_revision",
    "shipment",
    "new.revision > old.revision or new.set_aside_out_of_range = old.set_aside_out_of_range",
  ),
  db_rules.on_insert(
    "decision_is_on_current_set_aside",
    "decision",
    "new.set_aside_out_of_range = (select s.set_aside_out_of_range from shipment s where s.id = new.shipment_id)",
  ),
]

// ## Marking a shipment that has turned readings away

pub const refusal_steps: List<db.Step> = [
  // An older build would refuse an upload and leave no trace of it.
  db.step(
    "add_readings_refused",
    """
      alter table shipment add readings_refused boolean not null default false;
      alter table decision add readings_refused boolean not null default false
      """,
  ).block_rollback(),
  db_rules.always(
    "verdict_follows_figures",
    "shipment",
    """
      verdict = case
        when excursion_seconds > budget_seconds then 'over_budget'
        when unknown_seconds > 0 or delivered_at is null or readings_refused then 'incomplete'
        else 'within_budget' end
      """,
  ),
  db_rules.drop("verdict_follows_totals"),
  db_rules.on_update(
    "refusal_stays_and_raises_the_revision",
    "shipment",
    "new.readings_refused = old.readings_refused or (new.readings_refused and new.revision > old.revision)",
  ),
  db_rules.on_insert(
    "decision_is_on_current_refusal",
    "decision",
    "new.readings_refused = (select s.readings_refused from shipment s where s.id = new.shipment_id)",
  ),
]

// ## Corrections

pub const correction_steps: List<db.Step> = [
  // From here on, no rule ties a reading's time to its leg's. One from before the leg's start is
  // set aside, and an older build would count it.
  db.step(
    "allow_readings_before_their_leg",
    """
      drop trigger no_reading_precedes_its_leg on reading;
      drop trigger no_reading_precedes_its_leg on leg;
      drop function check_new_readings, check_leg_times
      """,
  ).block_rollback(),
  // `leg_id` has no foreign key, since the record outlasts a leg that's removed. An older build
  // would leave the count out of a decision.
  db.step(
    "create_correction",
    """
      alter table shipment add corrections bigint not null default 0;
      alter table decision add corrections bigint not null default 0;
      create table correction (
        id bigserial primary key,
        shipment_id bigint not null references shipment,
        kind text not null,
        leg_id bigint,
        custodian_id bigint references account,
        at timestamptz,
        count bigint,
        reason text not null,
        corrected_by bigint not null references account,
        corrected_at timestamptz not null default now(),
        revision bigint not null,
        legs_before jsonb not null,
        unique (shipment_id, revision))
      """,
  ).block_rollback(),
  db_rules.on_insert(
    "only_quality_corrects",
    "correction",
    "exists (select 1 from account where account.id = new.corrected_by and account.role = 'quality')",
  ),
  db_rules.on_update("correction_is_final", "correction", "false"),
  db_rules.on_delete("correction_is_kept", "correction", "false"),
  // With standing_follows_decisions, these have each correction mark a decision.
  db_rules.always(
    "corrections_are_counted",
    "shipment",
    "corrections = (select count(*) from correction c where c.shipment_id = shipment.id)",
  ),
  db_rules.on_update(
    "correction_raises_the_revision",
    "shipment",
    "new.revision > old.revision or new.corrections = old.corrections",
  ),
  db_rules.on_insert(
    "decision_is_on_current_corrections",
    "decision",
    "new.corrections = (select s.corrections from shipment s where s.id = new.shipment_id)",
  ),
  // This isn't a db_rules step, since one that reads `reading` runs a trigger for each new row,
  // which made a large upload three times as slow. The lock waits for any reading that's being
  // added. A foreign key already keeps such a leg from being removed.
  db.step(
    "readings_keep_their_custodian",
    """
      create function check_leg_is_empty() returns trigger language plpgsql as $$
      begin
        perform from leg where id = new.id for update;
        if exists (select from reading where leg_id = new.id) then
          raise check_violation using constraint = tg_name, message = tg_name;
        end if;
        return null;
      end $$;
      create trigger readings_keep_their_custodian after update of custodian_id on leg
        for each row when (new.custodian_id <> old.custodian_id) execute function check_leg_is_empty()
      """,
  ),
  // corrected_reading is the record of what each void or restore changed, and voiding is how each
  // of those readings stands now. An older build would count the ones that are voided.
  db.step(
    "create_voiding",
    """
      create table corrected_reading (
        correction_id bigint not null references correction,
        at timestamptz not null,
        celsius numeric(6, 2) not null,
        primary key (correction_id, at, celsius));
      create table voiding (
        leg_id bigint not null references leg,
        at timestamptz not null,
        celsius numeric(6, 2) not null,
        is_voided boolean not null,
        primary key (leg_id, at, celsius))
      """,
  ).block_rollback(),
  db_rules.on_update("corrected_reading_is_final", "corrected_reading", "false"),
  db_rules.on_delete("corrected_reading_is_kept", "corrected_reading", "false"),
]

// ## Refusing an old copy's writes

const old_copy_steps: List<db.Step> = [
  // block_rollback doesn't stop a copy that's already running, and one from before corrections
  // would store wrong figures. Every later build reads `voiding` when it assesses a shipment, and
  // so holds a lock on that table until it commits. No earlier one does. So a transaction that
  // adds a reading, or changes a leg or a figure, has to end with that lock.
  // assessing.load_voided is the read that takes it.
  //
  // pg_locks is slow, so only a transaction's first such row asks for the check. It doesn't raise
  // check_violation, which would be a 400, since the caller should send the write again.
  db.step(
    "new_readings_are_assessed",
    """
      create function check_voiding_was_read() returns trigger language plpgsql as $$
      begin
        if not exists (
          select from pg_locks where pid = pg_backend_pid() and relation = 'voiding'::regclass)
        then
          raise '%: this copy of the server is too old to assess a shipment', tg_name;
        end if;
        return null;
      end $$;
      create function is_first_to_ask() returns boolean language sql as $$
        select case
          when current_setting('excursions.has_asked', true) = 'yes' then false
          else set_config('excursions.has_asked', 'yes', true) = 'yes' end
      $$;
      create constraint trigger new_readings_are_assessed after insert on reading
        initially deferred for each row when (is_first_to_ask())
        execute function check_voiding_was_read()
      """,
  ).ignorable(),
  db.step(
    "changed_legs_are_assessed",
    """
      create constraint trigger changed_legs_are_assessed after update on leg
        initially deferred for each row when (is_first_to_ask())
        execute function check_voiding_was_read()
      """,
  ).ignorable(),
  // Any change to a figure raises the revision.
  db.step(
    "new_figures_are_assessed",
    """
      create constraint trigger new_figures_are_assessed after update of revision on shipment
        initially deferred for each row when (is_first_to_ask())
        execute function check_voiding_was_read()
      """,
  ).ignorable(),
]
