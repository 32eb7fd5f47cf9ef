// Runs the real main on a simulated machine, for the tests in end_to_end/.
import server/scenarios { CommandResult, run_command }
import ./end_to_end/fixtures { code_list, history_of, mixed_goods }

// On that machine, the file h is the history and c is the list.
pub fn with_files(past: Text, list: Text, scene: fn()) {
  scenarios.run(main, autostart: false, files: [("h", past), ("c", list)], scene)
}

pub fn with_history(past: Text, scene: fn()) { with_files(past, code_list, scene) }

pub fn with_mixed_goods(scene: fn()) {
  with_files(history_of(mixed_goods), code_list + "6110.20,Sweaters of cotton\n", scene)
}

pub fn tariff(arguments: Str, input: Str = "") -> CommandResult {
  run_command("--history h --codes c {arguments}", input: input)
}

pub fn refusal(exit_code: u8, message: Str) -> CommandResult {
  CommandResult { exit_code, stderr: "tariff: {message}\n" }
}
