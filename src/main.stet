// logmask SECRETS [--counts FILE] [--basic]
//
// Copies standard input to standard output as it arrives, with the listed secrets masked.
import cli
import io
import system
import unix { Stderr }
import ./forms { Scope }
import ./mask_choice
import ./masker { Masker }
import ./secrets { Secret }
import ./spec/expected
import ./spec/suffixes

// Standard output gets the masked log, and otherwise only the help, or counts that are sent there.
claim never uses Stdout except [mask_log, cli.read, cli.report, write_counts]

// Only the masker reads standard input, unless that's named as the list of secrets.
claim never uses Stdin except [mask_log, read_secrets]

// Nothing but the counts changes a file.
claim never uses files except [files.read, write_counts]

// Copies a build log from standard input to standard output, and masks the secrets in it.
data Options {
  secrets: cli.File,  // a file with a line for each secret: NAME=VALUE or NAME:base64=VALUE
  counts: cli.File?,  // write the count for each secret here, and not to standard error
  // for very large lists: only the basic forms, with no hex, other spellings or second layer
  basic: Bool,
}

Options is cli.Cli { secrets as "SECRETS" }

fn Options.scope(self) -> Scope {
  claim (result is :basic) == @basic

  if @basic { :basic } else { :full }
}

// The ways that a run can fail. Each one holds the message for the user. That never has an argument
// in it, since a path may contain a secret, and a secret may be passed in place of a path.
type Failure = bad_input(Text) | write_failed(Text)

fn read_secrets(file: Path) -> List<Secret> {
  contents = io.reader(file).read_all() catch e {
    fail Failure.bad_input("can't read the file of secrets: {e.reason}")
  }

  secrets.parse(contents) catch e { fail Failure.bad_input(e.message()) }
}

// The bytes that a read gave. It has none if it failed or met the end of the input.
spec fn bytes_of(outcome: List<u8>??) -> [u8] { (outcome else none) else [] }

fn write_log(bytes: [u8]) {
  if bytes.is_empty() { return }
  io.write_stdout(bytes) catch e { fail Failure.write_failed("the log is incomplete: {e}") }
}

// Writes what each read releases before it waits for the next. If a read fails, the tail is
// dropped, since the rest of a secret may have been on its way.
fn mask_log(take masker: Masker) -> List<Int> {
  spec rules = old masker.rules()
  proved require rules.has_safe_mask() and masker.tail.stream == []

  // No pattern can be read from the output at any time, even if the run then fails or is stopped.
  claim before io.write_stdout(bytes) {
    io.printed() is some(printed) and rules.is_clean(printed + bytes)
  }

  // It never waits for input while it has text that could be released, or too much that can't.
  claim before io.read_stdin_chunk() {
    input = io.read_stdin_chunk.calls.flat_map(call => bytes_of(call.result))
    io.printed() is some(printed) and rules.is_prompt(input, printed)
  }

  // In the end, the output is the expected log for the whole input.
  claim if succeeds {
    input = io.read_stdin_chunk.calls.flat_map(call => bytes_of(call.result))
    last io.read_stdin_chunk returned none and io.printed() == rules.log(input, input.size)
  }

  var out = List<u8>()
  loop {
    invariant masker.rules() == rules and out == [] and io.printed() == masker.tail.writer.written
    invariant masker.tail.stream
      == io.read_stdin_chunk.calls.flat_map(call => bytes_of(call.result))

    next = io.read_stdin_chunk() catch e { fail Failure.bad_input("can't read the log: {e}") }
    chunk = next else break
    masker.feed(chunk, edit out)
    proof expected.shows_no_pattern(rules, masker.tail.stream, masker.tail.start)
    write_log(out)
    out.clear()
  }

  proof expected.shows_no_pattern(rules, masker.tail.stream, masker.tail.stream.size)
  counts = masker.finish(edit out)
  write_log(out)
  counts
}

fn write_counts(file: Path?, names: [Text], counts: [Int]) {
  text = List.filled_by(names.size, i => "{names[i]} {counts[i]}\n").join("")
  if file is not none {
    io.save_or_print(file, add => add(text)) catch e {
      fail Failure.write_failed("the counts are lost: {e.reason}")
    }
  } else if Stderr.write(text) is :failed(reason) {
    fail Failure.write_failed("the counts are lost: {reason}")
  }
}

fn refuse_to_overwrite_secrets(options: Options) {
  counts = options.counts else return
  is_same = io.is_same_file(counts.path(), options.secrets.path()) catch e {
    fail Failure.bad_input("can't tell whether --counts is the list of secrets: {e.reason}")
  }

  if is_same {
    fail Failure.bad_input("--counts would overwrite the secrets")
  }
}

fn is_same_regular_file(first: Path, second: Path) -> Bool {
  (io.is_same_file(first, second) and io.stat(first)?.kind == :file) catch e {
    fail Failure.bad_input("can't tell whether the log would be overwritten: {e.reason}")
  }
}

fn refuse_to_overwrite_log(options: Options) {
  if is_same_regular_file("/dev/stdin", "/dev/stdout") {
    fail Failure.bad_input("standard input and output are the same file")
  }

  // These two add the counts to their stream, even if that goes to a file.
  counts = options.counts else return
  if counts.text() is "/dev/stdout" | "/dev/stderr" { return }

  path = counts.path()
  if is_same_regular_file(path, "/dev/stdin") or is_same_regular_file(path, "/dev/stdout") {
    fail Failure.bad_input("--counts would overwrite the log")
  }
}

fn warn_of_large_values(listed: [Secret], asked: Scope) {
  for secret in listed {
    if forms.scope_of(secret, asked) != asked {
      warning = "the value has more than {forms.max_full_size} bytes, so it gets basic forms only"
      io.print_error("logmask: line {secret.line_number} of the secrets: {warning}")
    }
  }
}

fn run(options: Options) {
  claim mask_log.calls.size <= 1
  claim if succeeds { mask_log returned _ and write_counts returned _ }
  claim before mask_log(masker) {
    any read_secrets(_) returned listed {
      forms.are_all_in(masker.rules().patterns, listed, options.scope())
        and forms.are_only(masker.rules().patterns, listed, options.scope())
    }
  }

  // A run that's refused reads none of the log, and so it writes no log and no counts.
  claim before mask_log(_) {
    refuse_to_overwrite_secrets(options) returned _ and refuse_to_overwrite_log(options) returned _
  }

  // Large values are warned of before the log is read, and only in a run that goes on to read it.
  claim before mask_log(_) { warn_of_large_values returned _ }
  claim after warn_of_large_values(_, _) returned _ { mask_log called }

  // The counts are written only after the whole log, and no name in them has a pattern in it.
  claim before write_counts(_, names, _) {
    any mask_log(masker) returned _ {
      every name in names {
        name == masker.rules().mask or not suffixes.has_pattern(masker.rules().patterns, name)
      }
    }
  }

  refuse_to_overwrite_secrets(options)
  refuse_to_overwrite_log(options)
  listed = read_secrets(options.secrets.path())
  if listed.is_empty() {
    io.print_error("logmask: no secrets are listed, so nothing is masked")
  }

  patterns = forms.patterns_for(listed, options.scope())
  mask =
    mask_choice.choose(patterns) else fail Failure.bad_input("every mask could be part of a secret")

  masker = Masker.new(patterns, listed.size, mask)

  // Nothing can refuse the run from here on.
  warn_of_large_values(listed, options.scope())

  // A name can give a secret away too, as in admin=admin.
  names = listed.map(secret => if masker.has_pattern_in(secret.name) { mask } else { secret.name })
  write_counts(options.counts?.path(), names, mask_log(masker))
}

// Prints the message on standard error, with any control characters escaped, and returns the code.
fn report_error(exit_code: u8, message: Str) -> u8 {
  io.report(exit_code, "logmask: {system.unquoted_line(message)}")
}

fn main() -> u8 {
  options = cli.read<Options>("logmask") catch e {
    // The library's message would quote the argument.
    if e.reason is :unknown_option { return report_error(2, "unknown option (see --help)") }
    return cli.report(e)
  }

  run(options) catch failure {
    return match failure {
      :bad_input(message) => report_error(2, message)
      :write_failed(message) => report_error(3, message)
    }
  }

  0
}
