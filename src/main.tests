// Helpers that run the real main on a simulated machine, with the scales that come with it. The
// tests that use them are in src/tests/, which has a file for each subject.
import server/scenarios { CommandResult, run_command, write_file }
import ./tests/samples { shipped }

pub fn with_tool(scene: fn()) {
  scenarios.run(main, autostart: false, files: [("scales.txt", shipped)], scene)
}

pub fn refusal(exit_code: Int, message: Str) -> CommandResult {
  CommandResult { exit_code, stderr: "lasts: {message}\n" }
}

pub fn run_on(scales: [Text], command: Str) -> CommandResult {
  write_file("scales.txt", scales.join("\n"))
  run_command(command)
}
