// Which dialog is open. While any is, both games stand still and take no moves.
import ./rules/run { Run }

pub type Dialog = pause | help | results | puzzle_result(Run)

pub var dialog: Dialog? = none
pub live is_open = @dialog is not none

pub fn open(take wanted: Dialog) { @dialog = wanted }

pub fn close() { @dialog = none }
