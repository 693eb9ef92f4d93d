// The tables, and the rules that the database keeps whichever route writes to them. This file only
// has the order of the steps. To learn what's in force for a table, read its section in
// src/database/:
//
//     accounts.stet      account
//     register.stet      party, district, station, election and register_change
//     sheets.stet        sheet, sheet_vote and reinstatement
//     rules.stet         rule_version
//     drawings.stet      drawing
//     declarations.stet  declaration
//     recounts.stet      recount and awaited_recount
//     turn.stet          turn
//     replaced.stet      the rules that are no longer in force
//
// At startup the server runs any step that it hasn't run before, so never edit or reorder one that
// has run. To change a table, write a new step in its section, bring the section's summary up to
// date, and list the step in a new release below.
part database/accounts
part database/declarations
part database/drawings
part database/recounts
part database/register
part database/replaced
part database/rules
part database/sheets
part database/turn

import server/db
import server/db_rules
import server/idempotency_sql

pub type Migrations {}

pub Migrations is db.Schema { steps = Release.all.flat_map(release => release.new_steps()) }

// The releases that changed the database, oldest first, each named for what it brought.
pub type Release =
  | first
  | stricter_database
  | register_record
  | declarations
  | reinstatements
  | suspended_waits

pub fn Release.new_steps(self) -> List<db.Step> {
  match self {
    :first => [
      db.app_id("e2783edc457df71b"),
      idempotency_sql.create_table,
      create_account,
      create_register,
      create_sheet,
      valid_votes_are_the_sum,
      review_sheets,
      sheet_only_moves_on,
      sheet_is_kept,
      votes_are_final,
      votes_are_kept,
      create_rule_version,
      rule_version_is_final,
      rule_version_is_kept,
      create_drawing,
      drawing_is_final,
      drawing_is_kept,
    ]
    :stricter_database => [
      tie_is_drawn_once,
      counted_district_is_final,
      reported_station_is_final,
      sheet_starts_pending,
      sheet_keeps_its_history,
      account_keeps_its_role,
      account_is_kept,
      sheets_name_the_right_roles,
      set_by_a_commissioner,
      recorded_by_a_commissioner,
    ]
    :register_record => [
      first_sheet_begins_the_count,
      count_begins_for_good,
      election_is_kept,
      create_register_change,
      register_change_is_final,
      register_change_is_kept,
      changed_by_a_commissioner,
      station_is_kept,
      create_annulment,
      annulled_station_has_no_sheet,
      annulled_station_gets_no_sheet,
    ]
    :declarations => [
      create_declaration,
      declared_by_a_commissioner,
      declaration_is_kept,
      declare_the_nation,
      nation_follows_its_districts,
      declared_result_is_closed,
      create_recount,
      ordered_by_a_commissioner,
      recount_is_final,
      recount_is_kept,
      declaration_starts_standing,
      only_a_recount_sets_aside,
      create_awaited_recount,
      compare_declarations,
    ]
    :reinstatements => [
      create_reinstatement,
      reinstatement_is_final,
      reinstatement_is_kept,
      reinstated_by_a_supervisor,
      annulled_station_gets_none_back,
      sheet_only_changes_status,
      sheet_keeps_who_and_when,
      drop_sheet_only_moves_on,
      drop_sheet_keeps_its_history,
      new_sheet_meets_reinstatements,
    ]
    :suspended_waits => [
      counted_sheet_meets_corrections,
      annulment_suspends_the_wait,
      declaration_meets_recounts,
      create_turn,
    ]
  }
}
