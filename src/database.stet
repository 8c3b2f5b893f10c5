// The tables, and the rules that the database keeps whichever route writes to it.
import sql
import server/db
import server/db_rules
import server/idempotency_sql

pub type Migrations {}

// The server runs any new steps as it starts. Add steps at the end, and never edit one that has
// run.
pub Migrations is db.Schema {
  steps = [
    db.app_id("40f8ab43e0834423"),
    idempotency_sql.create_table,
    db.step(
      "create_account",
      """
        create table account (
          id bigserial primary key,
          name text not null,
          role text not null,
          token_hash bytea unique);
        insert into account (name, role) values ('admin', 'admin')
        """,
    ),
    db.step(
      "create_trial",
      """
        create table trial (id bigserial primary key, name text not null unique);
        create table plot (
          trial_id bigint not null references trial,
          label text not null,
          row_index bigint not null,
          column_index bigint not null,
          variety text,
          primary key (trial_id, label),
          unique (trial_id, row_index, column_index))
        """,
    ),
    db.step(
      "create_harvest",
      """
        create table harvest (
          id bigserial primary key,
          trial_id bigint not null references trial,
          day date not null,
          unique (trial_id, day),
          unique (trial_id, id));
        create table visit (
          harvest_id bigint not null,
          trial_id bigint not null,
          position bigint not null,
          plot text not null,
          primary key (harvest_id, plot),
          unique (harvest_id, position),
          foreign key (trial_id, harvest_id) references harvest (trial_id, id),
          foreign key (trial_id, plot) references plot)
        """,
    ),
    db.step(
      "create_weighing",
      """
        create table weighing (
          id bigserial primary key,
          harvest_id bigint not null references harvest,
          grams bigint not null check (grams between 0 and 10000000),
          recorded_plot text not null,
          recorded_by bigint not null references account,
          recorded_at timestamptz not null default now(),
          unique (harvest_id, id));
        create table attachment (
          weighing_id bigint primary key,
          harvest_id bigint not null,
          plot text not null,
          constraint one_weight_per_plot unique (harvest_id, plot),
          foreign key (harvest_id, weighing_id) references weighing (harvest_id, id),
          foreign key (harvest_id, plot) references visit deferrable initially deferred)
        """,
    ),
    db_rules.on_update("weighing_is_final", "weighing", "false"),
    db_rules.on_delete("weighing_is_kept", "weighing", "false"),
    db_rules.on_insert(
      "border_has_no_weight",
      "attachment",
      """
        exists (
          select 1 from harvest join plot on plot.trial_id = harvest.trial_id
          where harvest.id = new.harvest_id and plot.label = new.plot and plot.variety is not null)
        """,
    ),
    db.step(
      "create_sample_and_note",
      """
        create table sample (code text primary key, weighing_id bigint not null references weighing);
        create index sample_by_weighing on sample (weighing_id);
        create table note (
          id bigserial primary key,
          weighing_id bigint not null references weighing,
          text text not null);
        create index note_by_weighing on note (weighing_id)
        """,
    ),
    db_rules.on_update("sample_is_final", "sample", "false"),
    db_rules.on_delete("sample_is_kept", "sample", "false"),
    db_rules.on_update("note_is_final", "note", "false"),
    db_rules.on_delete("note_is_kept", "note", "false"),
    db.step(
      "create_correction",
      """
        create table correction (
          id bigserial primary key,
          harvest_id bigint not null references harvest,
          slip text not null,
          reason text not null,
          totals text not null,
          status text not null default 'pending',
          proposed_by bigint not null references account,
          proposed_at timestamptz not null default now());
        create index correction_by_harvest on correction (harvest_id, id);
        create table move (
          correction_id bigint not null references correction,
          weighing_id bigint not null references weighing,
          from_plot text,
          to_plot text,
          primary key (correction_id, weighing_id));
        create index move_by_weighing on move (weighing_id)
        """,
    ),
    db.step(
      "add_decision",
      """
        alter table correction
          add decided_by bigint references account,
          add decided_at timestamptz,
          add constraint decision_is_signed check ((status = 'pending') = (decided_by is null)),
          add constraint approved_by_another check (status <> 'approved' or decided_by <> proposed_by)
        """,
    ),
    db.step(
      "add_rejection_reason",
      """
        alter table correction add rejection_reason text
        """,
    ),
    db_rules.on_update("decision_is_final", "correction", "old.status = 'pending'"),
    db_rules.on_update("attachment_is_never_edited", "attachment", "false"),
    db_rules.on_delete(
      "lifted_only_with_approval",
      "attachment",
      """
        exists (
          select 1 from move join correction on correction.id = move.correction_id
          where move.weighing_id = old.weighing_id and move.from_plot = old.plot
            and correction.status = 'approved')
        """,
    ),
    db.step(
      "create_dismissal",
      """
        create table dismissal (
          id bigserial primary key,
          weighing_id bigint not null references weighing,
          reason text not null,
          dismissed_by bigint not null references account,
          dismissed_at timestamptz not null default now(),
          is_undone boolean not null default false);
        create unique index dismissed_once on dismissal (weighing_id) where not is_undone
        """,
    ),

    // Every total rests on the layout. `now()` is when the transaction began, so a plot can only be
    // added together with its trial.
    db.step(
      "add_laid_out_at",
      """
        alter table trial add laid_out_at timestamptz not null default now()
        """,
    ),
    db_rules.on_update("trial_is_final", "trial", "false"),
    db_rules.on_insert(
      "plot_comes_with_trial",
      "plot",
      "exists (select 1 from trial where trial.id = new.trial_id and trial.laid_out_at = now())",
    ),
    db_rules.on_update("plot_is_final", "plot", "false"),
    db_rules.on_delete("plot_is_kept", "plot", "false"),
    db_rules.on_update("harvest_is_final", "harvest", "false"),

    // What a supervisor approves is what was proposed. Only the decision is ever written later.
    db_rules.on_insert("correction_starts_pending", "correction", "new.status = 'pending'"),
    db_rules.on_update(
      "proposal_is_final",
      "correction",
      """
        (new.id, new.harvest_id, new.slip, new.reason, new.proposed_by, new.proposed_at)
          = (old.id, old.harvest_id, old.slip, old.reason, old.proposed_by, old.proposed_at)
        and (new.totals = old.totals or new.status = 'approved')
        """,
    ),
    db_rules.on_update(
      "decided_by_right_person",
      "correction",
      """
        (new.status = 'withdrawn' and new.decided_by = new.proposed_by)
        or (new.status in ('approved', 'rejected') and exists (
          select 1 from account
          where account.id = new.decided_by and account.role in ('supervisor', 'admin')))
        """,
    ),
    db_rules.on_delete("correction_is_kept", "correction", "false"),
    db_rules.on_insert(
      "move_comes_with_proposal",
      "move",
      """
        exists (
          select 1 from correction
          where correction.id = new.correction_id and correction.proposed_at = now()
            and correction.harvest_id
              = (select weighing.harvest_id from weighing where weighing.id = new.weighing_id))
        """,
    ),
    db_rules.on_update("move_is_final", "move", "false"),
    db_rules.on_delete("move_is_kept", "move", "false"),

    // A weight has arrived at each place as often as it has left it, apart from where it is now.
    // It arrived first on the plot that it was recorded for, and null is off the plots. So an
    // approval has to take each of its weights from where it is to where its move says, and nothing
    // else can move one. Counting needs no order of approvals, which their times wouldn't give.
    db_rules.always(
      "weight_follows_approved_moves",
      "weighing",
      """
        not exists (
          select 1 from (
            select weighing.recorded_plot as place, 1 as arrivals
            union all
            select (select attachment.plot from attachment where attachment.weighing_id = weighing.id), -1
            union all
            select unnest(array[move.to_plot, move.from_plot]), unnest(array[1, -1])
            from move join correction on correction.id = move.correction_id
            where move.weighing_id = weighing.id and correction.status = 'approved') as journey
          group by journey.place having sum(journey.arrivals) <> 0)
        """,
    ),

    // The dismissal that stood when the move was proposed. Older moves count as having had none.
    db.step("add_move_dismissal", "alter table move add dismissal_id bigint references dismissal"),

    // A weight can't be put on a plot until its dismissal is undone, which takes an approved move
    // that names that dismissal. Nothing else about one changes, since the history shows it.
    db_rules.always(
      "dismissed_weight_is_off_plots",
      "dismissal",
      """
        dismissal.is_undone
        or not exists (select 1 from attachment where attachment.weighing_id = dismissal.weighing_id)
        """,
    ),
    db_rules.on_update(
      "undone_only_with_approval",
      "dismissal",
      """
        new.is_undone and exists (
          select 1 from move join correction on correction.id = move.correction_id
          where move.weighing_id = new.weighing_id and move.dismissal_id = new.id
            and correction.status = 'approved')
        """,
    ),
    db_rules.on_update(
      "dismissal_is_final",
      "dismissal",
      """
        (new.id, new.weighing_id, new.reason, new.dismissed_by, new.dismissed_at)
          = (old.id, old.weighing_id, old.reason, old.dismissed_by, old.dismissed_at)
        """,
    ),
    db_rules.on_delete("dismissal_is_kept", "dismissal", "false"),

    // A key isn't unique, since older samples may share one. A new sample has to come with a key
    // that no other has, so an older build that's still serving can't add one.
    db.step(
      "create_sample_key",
      """
        create table sample_key (code text primary key references sample, key text not null);
        create index sample_key_by_key on sample_key (key)
        """,
    ),
    db_rules.on_insert(
      "sample_has_key_of_its_own",
      "sample",
      """
        1 = (
          select count(*) from sample_key own join sample_key alike on alike.key = own.key
          where own.code = new.code)
        """,
    ),
    db_rules.on_update("sample_key_is_final", "sample_key", "false"),
    db_rules.on_delete("sample_key_is_kept", "sample_key", "false"),

    // In a key, every dash is a hyphen. The check comes first, so that an older build that's still
    // serving can't add a key that the update would miss.
    db.step(
      "require_plain_hyphens",
      "alter table sample_key add constraint key_has_plain_hyphens check (key !~ {other_dash}) not valid",
    ),
    db_rules.drop("sample_key_is_final"),
    db.step(
      "give_sample_keys_plain_hyphens",
      "update sample_key set key = regexp_replace(key, {other_dash}, '-', 'g') where key ~ {other_dash}",
    ),
    db_rules.on_update("sample_key_is_final_again", "sample_key", "false"),
    db.step(
      "validate_plain_hyphens",
      "alter table sample_key validate constraint key_has_plain_hyphens",
    ),
  ]
}

// A pattern for the dashes that aren't a hyphen. It's part of migrations, so never edit it.
const other_dash: Sql = """
  ('\u{58a}|\u{5be}|\u{1400}|\u{1806}|\u{2010}|\u{2011}|\u{2012}|\u{2013}|\u{2014}|'
  || '\u{2015}|\u{2212}|\u{2e17}|\u{2e1a}|\u{2e3a}|\u{2e3b}|\u{2e40}|\u{2e5d}|\u{301c}|'
  || '\u{3030}|\u{30a0}|\u{fe31}|\u{fe32}|\u{fe58}|\u{fe63}|\u{ff0d}|\u{10d6e}|\u{10ead}')
  """
