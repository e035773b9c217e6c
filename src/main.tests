// The tests in src/scenarios run the real main on a simulated machine, through these helpers. They
// have a file for each subject. The only tests here are those that call main's private functions.
import unix
import server/scenarios { CommandResult, run_command, start_command }
import ./automaton { Pattern }

// The command, with or without --basic.
pub data Tool { scope: Scope }

fn Tool.option(self) -> Str {
  if @scope is :basic { "--basic" } else { "" }
}

pub fn Tool.run(self, arguments: Str, input: [u8] = []) -> CommandResult {
  run_command("{@option()} {arguments}", input)
}

pub fn Tool.start(self, arguments: Str) -> scenarios.HostProcess {
  start_command("{@option()} {arguments}")
}

pub fn Tool.masked(self, log: Str) -> Text { @run("secrets", input: log).stdout }

// Runs a test's commands on a machine whose file "secrets" has this text.
pub fn with_scope(scope: Scope, listed: Str, scene: fn(Tool)) {
  scenarios.run(main, autostart: false, files: [("secrets", listed)], () => scene(Tool { scope }))
}

// The same, both with and without --basic.
pub fn with_secrets(listed: Str, scene: fn(Tool)) { with_scope(each(Scope.all), listed, scene) }

test "losing the counts on standard error is a failure too"
    with Stderr = unix.FakeStderr { fails: true } {
  expect write_counts(none, ["A"], [1]) fails Failure.write_failed(_)
}

test "if a read fails, the tail isn't released" with Stdout = system.FakeStdout.new() {
  Stdin.read.answer_next(:ok(copy "a hunter".bytes))
  Stdin.read.answer_next(:failed(:denied))
  masker = Masker.new([Pattern { bytes: copy "hunter2".bytes, owner: 0 }], 1, "***")
  expect mask_log(masker) fails Failure.bad_input(_)
  expect Stdout.write_unbuffered.calls.map(call => call.args.data) == [copy "a ".bytes]
}
