// How the page's tests open it, work it and read it. It has no tests of its own.
import json
import test_tabs { BrowserTab, css, open_tab }
import ../rules/plan { Plan }

pub const marks_field = "Rail marks every (mm)"

// The Plan screen, with this job and nothing to undo.
pub fn open_job(plan: Plan) -> BrowserTab {
  tab = open_tab("/")
  tab.store(:local, "telescope-job", json.encode(plan))
  tab
}

pub fn open_sheet(plan: Plan) -> BrowserTab {
  tab = open_job(plan)
  tab.click("Job sheet")
  tab
}

// The Parts and limits screen, with the job that the browser has.
pub fn open_parts() -> BrowserTab {
  tab = open_tab("/")
  tab.click("Parts and limits")
  tab
}

pub fn enter(tab: BrowserTab, field: Str, text: Str) {
  tab.type(field, text)
  tab.press("enter")
}

// Enters something on Parts and limits, and comes back to the Plan screen.
pub fn change_setting(tab: BrowserTab, field: Str, text: Str) {
  tab.click("Parts and limits")
  enter(tab, field, text)
  tab.click("Plan")
}

pub fn saved_job(tab: BrowserTab) -> Text? { tab.stored(:local, "telescope-job") }

// The Plan screen's verdict, and then each problem's headline, time and explanation.
pub fn listed(tab: BrowserTab) -> List<Text> { tab.texts(css(".verdict, .finding > *")) }

pub const clear: List<Text> = ["No problems found"]

// The cells in one column of the table that's showing. The first column is number 1.
pub fn column(tab: BrowserTab, number: Int) -> List<Text> {
  tab.texts(css("tbody td:nth-child({number})"))
}

// The figures in a column of the sheet's peak forces, on one line and without their units.
pub fn peaks(tab: BrowserTab, number: Int) -> Text {
  column(tab, number).join(" ").replace(" N·m", "")
}

// The labels of the fields that can be typed in.
pub fn typed_fields(tab: BrowserTab) -> List<Text> {
  tab.texts(css("label:has(input:not([type=checkbox], [type=file]))"))
}
