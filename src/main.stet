// logmask SECRETS [--counts FILE]
//
// Copies standard input to standard output as it arrives, with the listed secrets masked.
import cli
import io
import system
import ./automaton { Pattern }
import ./forms
import ./masker { Masker }
import ./masks
import ./secrets { Secret }

// Copies a build log from standard input to standard output, and masks the secrets in it.
data Options {
  secrets: cli.File,  // a file with a line for each secret: NAME=VALUE or NAME:base64=VALUE
  counts: cli.File?,  // write the count for each secret here, and not to standard error
}

Options is cli.Cli { secrets as "SECRETS" }

// The ways that a run can fail. Each one holds the message for the user.
type Failure = bad_input(Text) | write_failed(Text)

fn read_secrets(file: Path) -> List<Secret> {
  contents = io.reader(file).read_all() catch e { fail Failure.bad_input("{e}") }
  secrets.parse(contents) catch e {
    fail Failure.bad_input("line {e.line_number} of the secrets: {e.problem.message}")
  }
}

fn patterns_for(listed: [Secret]) -> List<Pattern> {
  var patterns = List<Pattern>()
  for owner, secret in listed {
    for bytes in secret.values.flat_map(value => forms.of(value)) {
      patterns.push(Pattern { bytes, owner: u32(owner) })
    }
  }

  patterns
}

fn write_log(bytes: [u8]) {
  if bytes.is_empty() { return }
  io.write_stdout(bytes) catch e { fail Failure.write_failed("the log is incomplete: {e}") }
}

// Writes what each read releases before it waits for the next. If a read fails, the tail is
// dropped, since the rest of a secret may have been on its way.
fn mask_log(take masker: Masker) -> List<Int> {
  var out = List<u8>()
  loop {
    next = io.read_stdin_chunk() catch e { fail Failure.bad_input("can't read the log: {e}") }
    chunk = next else break
    masker.feed(chunk, edit out)
    write_log(out)
    out.clear()
  }

  counts = masker.finish(edit out)
  write_log(out)
  counts
}

fn write_counts(file: Path?, names: [Text], counts: [Int]) {
  lines = List.filled_by(names.size, i => "{names[i]} {counts[i]}")
  if file is not none {
    io.save_or_print(file, add => {
      for line in lines { add("{line}\n") }
    }) catch e {
      // The path is left out, since it could have a secret in it, as /home/admin might.
      fail Failure.write_failed("the counts are lost: {e.reason}")
    }
  } else {
    for line in lines { io.print_error(line) }
  }
}

fn refuse_to_overwrite_secrets(options: Options) {
  counts = options.counts else return
  is_same = io.is_same_file(counts.path(), options.secrets.path()) catch e {
    fail Failure.bad_input("can't tell whether --counts is the list of secrets: {e.reason}")
  }

  if is_same {
    fail Failure.bad_input("--counts would overwrite the secrets")
  }
}

fn run(options: Options) {
  refuse_to_overwrite_secrets(options)
  listed = read_secrets(options.secrets.path())
  if listed.is_empty() {
    io.print_error("logmask: no secrets are listed, so nothing is masked")
  }

  patterns = patterns_for(listed)
  mask = masks.choose(patterns) else fail Failure.bad_input("every mask could be part of a secret")
  masker = Masker.new(patterns, listed.size, mask)

  // A name can give a secret away too, as in admin=admin.
  names = listed.map(secret => if masker.has_pattern_in(secret.name) { mask } else { secret.name })
  write_counts(options.counts?.path(), names, mask_log(masker))
}

// Prints the message on standard error, with any control characters escaped, and returns the code.
fn report_error(exit_code: u8, message: Str) -> u8 {
  io.report(exit_code, "logmask: {system.unquoted_line(message)}")
}

fn main() -> u8 {
  options = cli.read<Options>("logmask") catch e { return cli.report(e) }
  run(options) catch failure {
    return match failure {
      :bad_input(message) => report_error(2, message)
      :write_failed(message) => report_error(3, message)
    }
  }

  0
}
