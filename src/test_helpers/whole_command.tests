// Runs the real main on a simulated machine.
import server/scenarios { CommandResult, read_file, run_command }
import ../main

const columns = "product,can_size,min_celsius,minutes\n"

pub const beans_plan = "{columns}beans,300x407,121.1,2\nbeans,603x700,121.1,3\n"
pub const peas_plan = "{columns}peas,A2,121,5\n"
pub const two_sizes_plan = "{columns}peas,A2,121,2\npeas,A10,121,3\n"
pub const peas_and_corn_plan = "{columns}peas,A2,121,1.5\ncorn,A2,118,3\n"

pub const command = "--schedule plan --out review log"

// Plays the scene on a machine that has the two files which `command` reads.
pub fn with_files(plan: Str, log: Str, scene: fn()) {
  scenarios.run(main.main, autostart: false, files: [("plan", plan), ("log", log)], scene)
}

// The same, for a log that comes from standard input.
pub fn with_plan(plan: Str, scene: fn()) {
  scenarios.run(main.main, autostart: false, files: [("plan", plan)], scene)
}

// Returns a file of the review that `command` saved.
pub fn saved(name: Str) -> Text { read_file("review/{name}") else panic("{name} wasn't saved") }

pub fn expect_review(plan: Str, log: Str, options: Str, expected: CommandResult) {
  with_files(plan, log, () => { expect run_command("{options} {command}") == expected })
}
