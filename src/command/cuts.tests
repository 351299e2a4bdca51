// Input that stops in the middle of a line.

import server/scenarios { CommandResult, run_command, start_command, write_file }
import /src/main { cut_short, figures, mark, with_files }
import ./exports { Entries, Entry, Format, file_of }

test "input that was cut short is refused" with scenarios {
  with_files(() => {
    write_file("cut", "10.1.0.1 700\n10.0.0.1 15")
    expect run_command("list cut") == cut_short("cut", 2)
    write_file("cut", "10.0.0.0/8\n10.1.0.0")
    expect run_command("cut flows") == cut_short("cut", 2)
    expect run_command("list", input: "10.1.0.1 700\n\n# second rou")
      == cut_short("standard input", 3)
  })
}

test "a last line with no LF is refused for that, whatever it holds" with scenarios {
  with_files(() => {
    write_file("cut", "10.1.0.1 700\r\n10.0.0.1 1500\r")
    expect run_command("list cut") == cut_short("cut", 2)
    write_file("cut", "10.1.0.1 700\n{each("10.0.", " \t", "\r", mark, "::1 9223372036854775807")}")
    expect run_command("list cut") == cut_short("cut", 2)
    expect run_command("list", input: "{mark}{each(" ", mark, "::1 5\r::2 5\r")}")
      == cut_short("standard input", 1)
  })
}

test "a header with no line end was cut short" with scenarios {
  last = each("a,b", "a,b\r", "a,")
  with_files(() => {
    expect run_command("list --header", input: last) == cut_short("standard input", 1)
    expect run_command("list --header", input: "a,b\n::1,5\n{last}")
      == cut_short("standard input", 3)
  })
}

test "a pause in a pipe isn't a cut, wherever it comes" with scenarios {
  text = "{mark}10.9.0.1 1500\r\n10.9.0.1 25\n"
  pause_at = each(1..text.size)
  is_cut = each(false, true)
  with_files(() => {
    command = start_command("list --depth 0")
    command.type_bytes(text.bytes[..pause_at])
    expect command.wait_for_exit(1s) is none
    command.type_bytes(text.bytes[pause_at..if is_cut { text.size - 1 } else { text.size }])
    command.close_input()

    exit_code = command.wait_for_exit(5s) else panic("it's still running")
    run = CommandResult { exit_code, stdout: command.stdout(), stderr: command.stderr() }
    if is_cut {
      expect run == cut_short("standard input", 2)
    } else {
      expect figures(run) == [1525]
    }
  })
}

type Source = list_file | records_file | standard_input

// The list gets a prefix in place of each record.
fn Source.line(self, entry: Entry) -> Text {
  if self is :list_file and entry is :flow(_, bytes) { return "10.{bytes % 256}.0.0/16" }
  entry.line()
}

// Runs the command with these bytes as one of its inputs, and returns that input's name too.
fn Source.run(self, bytes: [u8]) -> (CommandResult, Text) {
  write_file("export", bytes)
  match self {
    :list_file => (run_command("export flows"), "export")
    :records_file => (run_command("list export"), "export")
    :standard_input => (run_command("list", input: bytes), "standard input")
  }
}

test "an export is accepted just when it stops between lines" (
  entries: Entries,
  format: Format,
  source: Source,
) with scenarios {
  text = file_of(entries.map(entry => source.line(entry)), format)
  with_files(() => {
    for size in 0..=text.size {
      kept = text.bytes[..size]
      (run, name) = source.run(kept)
      if size == 0 or kept == mark.bytes or kept.ends_with("\n") {
        expect run.exit_code == 0 and run.stderr == ""
      } else {
        expect run == cut_short(name, kept.count(byte => byte == '\n') + 1)
      }
    }
  })
}

test "a cut is noticed where one read ends, and in a line that takes many" with scenarios {
  source = each(Source.all)
  size = each(4096, 12_288, 65_536, 200_000) + each(-1, 0, 1)
  with_files(() => {
    (cut, name) = source.run("\n#{"x".repeat(size - 2)}")
    expect cut == cut_short(name, 2)
    expect source.run("\n#{"x".repeat(size - 3)}\n") == source.run("")
  })
}
