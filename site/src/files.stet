// Opens another job in place of this one, and saves a job as a file.
import browser
import json
import widgets/dialog
import widgets/toasts
import ./examples { Example }
import ./job
import ./playback
import ./rules/plan { Plan }

// Only one job is kept in the browser, so the planner is asked before their own work is replaced.
fn start_from(plan: Plan) {
  if job.plan != plan and not Example.all.any(example => example.plan() == job.plan) {
    detail = "Undo can bring it back until you leave this page. But Undo goes back {job.undo_steps} changes at most, and starts over if another tab changes the job. To keep it, use Save first."
    if not await dialog.confirm("Replace the current job?", detail: detail, accept: "Replace") {
      return
    }
  }

  job.commit(plan)
  job.select(none)
  playback.seek(0)
}

pub action open_example(example: Example) {
  skip if running

  await start_from(example.plan())
}

pub action open(file: File) {
  queue if running

  text = await Files.read_text(file)
  if text is some(content) and json.try_decode<Plan>(content) is some(plan) {
    await start_from(plan)
  } else {
    toasts.show("That file isn't a job that this page can read.", kind: :error)
  }
}

pub fn download() {
  Files.download(File([json.pretty(json.encode(job.plan))], "telescope-job.json"))
}
