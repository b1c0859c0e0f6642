// Helpers for the tests that run the real main on a simulated machine.
import server/scenarios { CommandResult, run_command }
import /src/main

// Runs the command with these flags on a file that holds this draft.
pub fn run_on(text: Str, flags: Str = "") -> CommandResult {
  var run: CommandResult? = none
  scenarios.run(main.main, autostart: false, files: [("draft", text)], () => {
    run = run_command("{flags} draft")
  })

  run else panic("the command was run")
}

// The exit codes here are README.md's.
pub fn passed(report: Str) -> CommandResult { CommandResult { exit_code: 0, stdout: report } }

pub fn problems(report: Str) -> CommandResult { CommandResult { exit_code: 1, stdout: report } }

pub fn refused(message: Str) -> CommandResult {
  CommandResult { exit_code: 2, stderr: "ballotcheck: {message}\n" }
}

pub fn unchecked(report: Str) -> CommandResult { CommandResult { exit_code: 3, stdout: report } }

// How the command ends on a sound draft of two linked questions.
pub fn pair_passed(voters: Int) -> CommandResult {
  passed(
    "2 questions in 1 group: 0 problems, 0 groups unchecked.\nThe search was for electorates of up to {voters} voters.\n"
  )
}
