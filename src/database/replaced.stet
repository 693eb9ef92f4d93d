part of database

// Nothing in this file is in force. These steps are kept because they have run.
//
// They made a rejection final, and gave way to these two in sheets.stet:
// - `sheet_only_moves_on`, to `sheet_only_changes_status`.
// - `sheet_keeps_its_history`, to `sheet_keeps_who_and_when`.
//
// One more step has been replaced in part: see `create_awaited_recount`, in recounts.stet.

const sheet_only_moves_on = db_rules.on_update(
  "sheet_only_moves_on",
  "sheet",
  """
    (new.station, new.ballots_cast, new.spoiled, new.valid_votes, new.entered_by)
      = (old.station, old.ballots_cast, old.spoiled, old.valid_votes, old.entered_by)
    and (old.status = 'pending' and new.status in ('verified', 'rejected')
      or old.status = 'verified' and new.status in ('superseded', 'rejected'))
    """,
)

const sheet_keeps_its_history = db_rules.on_update(
  "sheet_keeps_its_history",
  "sheet",
  """
    (new.id, new.entered_at) = (old.id, old.entered_at)
    and case when new.status = 'verified' then new.verified_at is not null
      else (new.verified_by, new.verified_at)
        is not distinct from (old.verified_by, old.verified_at) end
    """,
)

const drop_sheet_only_moves_on = db_rules.drop("sheet_only_moves_on")
const drop_sheet_keeps_its_history = db_rules.drop("sheet_keeps_its_history")
