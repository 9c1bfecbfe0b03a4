// assemble [--no-times] LAYOUT SERVICES
//
// Builds one home screen, and prints each slot as soon as it's settled, followed by a trace.
import cli
import io
import json
import system
import ./assembly { Assembly }
import ./layout
import ./report { Times }
import ./services { Services }
import ./worker

// Builds one home screen from slow services, under a shared deadline.
data Options {
  layout: cli.File,    // the slots and their ranked cards, in JSON
  services: cli.File,  // the stand-in services and their records, in JSON
  no_times: Bool,      // leave the times out, so that two runs can be compared
}

Options is cli.Cli { layout as "LAYOUT", services as "SERVICES" }

type Failure = bad_input(Text) | lost_output(Text)

fn run(options: Options) {
  stand_ins = services.read_stand_ins(read_file(options.services)) catch json.Error(e) {
    fail Failure.bad_input("can't use the services: {describe(e)}")
  }

  layout_source = read_file(options.layout)
  wanted = layout.read(layout_source, stand_ins.names()) catch e {
    reason = match e {
      json.Error(error) => describe(error)
      layout.Invalid(invalid) => invalid.message
    }

    fail Failure.bad_input("can't use the layout: {reason}")
  }

  assembly = Assembly(wanted, stand_ins.batch_limits())
  times: Times = if options.no_times { :hidden } else { :shown }
  with Services = stand_ins {
    worker.run(assembly, times, text => io.write_stdout(text)) catch e {
      fail Failure.lost_output("the output is incomplete: {e}")
    }
  }
}

fn read_file(file: cli.File) -> List<u8> {
  io.read(file.path()) catch e { fail Failure.bad_input("{e}") }
}

// The error's own text hides the keys of a Map, which here are the names that the user has to find.
fn describe(error: json.Error) -> Text {
  if error.path.is_empty() { "{error}" } else { "{error.path}: {error.reason}" }
}

fn report_error(exit_code: u8, message: Str) -> u8 {
  io.report(exit_code, "assemble: {system.unquoted_line(message)}")
}

fn main() -> u8 {
  options = cli.read<Options>("assemble") catch e { return cli.report(e) }
  run(options) catch failure {
    return match failure {
      :bad_input(message) => report_error(2, message)
      :lost_output(message) => report_error(3, message)
    }
  }

  0
}
