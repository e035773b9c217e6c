// logmask SECRETS
//
// Copies standard input to standard output as it arrives, with the listed secrets masked.
import cli
import io
import system
import ./automaton { Pattern }
import ./forms
import ./masker { Masker }
import ./masks
import ./secrets { Secret }

// Copies a build log from standard input to standard output, and masks the secrets in it.
data Options {
  secrets: cli.File,  // a file with a line for each secret: NAME=VALUE or NAME:base64=VALUE
}

Options is cli.Cli { secrets as "SECRETS" }

// The ways that a run can fail. Each one holds the message for the user.
type Failure = bad_input(Text) | write_failed(Text)

fn read_secrets(file: cli.File) -> List<Secret> {
  contents = io.reader(file.path()).read_all() catch e { fail Failure.bad_input("{e}") }
  secrets.parse(contents) catch e {
    fail Failure.bad_input("{file}, line {e.line_number}: {e.problem.message}")
  }
}

fn patterns_for(listed: [Secret]) -> List<Pattern> {
  var patterns = List<Pattern>()
  for owner, secret in listed {
    for bytes in secret.values.flat_map(value => forms.of(value)) {
      patterns.push(Pattern { bytes, owner: u32(owner) })
    }
  }

  patterns
}

fn write_log(bytes: [u8]) {
  if bytes.is_empty() { return }
  io.write_stdout(bytes) catch e { fail Failure.write_failed("the log is incomplete: {e}") }
}

// Writes what each read releases before it waits for the next. If a read fails, the tail is
// dropped, since the rest of a secret may have been on its way.
fn mask_log(take masker: Masker) -> List<Int> {
  var out = List<u8>()
  loop {
    next = io.read_stdin_chunk() catch e { fail Failure.bad_input("can't read the log: {e}") }
    chunk = next else break
    masker.feed(chunk, edit out)
    write_log(out)
    out.clear()
  }

  counts = masker.finish(edit out)
  write_log(out)
  counts
}

fn run(options: Options) {
  listed = read_secrets(options.secrets)
  if listed.is_empty() {
    io.print_error("logmask: no secrets are listed, so nothing is masked")
  }

  patterns = patterns_for(listed)
  mask = masks.choose(patterns) else fail Failure.bad_input("every mask could be part of a secret")
  _ = mask_log(Masker.new(patterns, listed.size, mask))
}

// Prints the message on standard error, with any control characters escaped, and returns the code.
fn report_error(exit_code: u8, message: Str) -> u8 {
  io.report(exit_code, "logmask: {system.unquoted_line(message)}")
}

fn main() -> u8 {
  options = cli.read<Options>("logmask") catch e { return cli.report(e) }
  run(options) catch failure {
    return match failure {
      :bad_input(message) => report_error(2, message)
      :write_failed(message) => report_error(3, message)
    }
  }

  0
}
