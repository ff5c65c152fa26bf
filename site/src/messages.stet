// What the page has to say of the last thing that the player did. It lasts until their next step.
import ./rules/bench { Bench }
import ./rules/grid { Cell }
import ./rules/remarks { Remark }

// What came of the last step, where the table itself doesn't show it: a refusal or a hint.
var step_remark: Remark? = none
pub var hinted_cell: Cell? = none

// What came of copying or opening a link, which is said of a finished window too.
pub var link_remark: Remark? = none

// The line under the table. With nothing to report, it's about the work at the cursor.
pub fn shown_remark(bench: Bench) -> Remark {
  @link_remark else @step_remark else remarks.remark_on(bench)
}

pub fn report_refusal(remark: Remark) { @step_remark = remark }

pub fn report_hint(remark: Remark, cell: Cell) { (@step_remark, @hinted_cell) = (remark, cell) }

pub fn report_link(remark: Remark?) { @link_remark = remark }

pub fn clear() {
  (@step_remark, @hinted_cell, @link_remark) = (none, none, none)
}
