// Why a run gives no report, and the exit code for each reason.
import io

pub table Exit  | code: u8 {
  bad_input     | 1
  bad_usage     | 2
  output_lost   | 3
  wrong_pairing | 4
}

pub data Failure { exit: Exit, message: Text }

pub fn bad_input(message: Str) -> Failure { Failure { exit: :bad_input, message } }

pub fn bad_usage(message: Str) -> Failure { Failure { exit: :bad_usage, message } }

pub fn wrong_pairing(name: Str) -> Failure {
  Failure {
    exit: :wrong_pairing,
    message: "the old module's pairing doesn't match the records of {name}",
  }
}

pub fn output_lost(error: io.Error) -> Failure {
  Failure { exit: :output_lost, message: "the output is incomplete: {error}" }
}
