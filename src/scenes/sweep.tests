// Interrupts a command at each of its file operations in turn.
import sim
import server/scenarios { CommandResult, run_command }

// This is more than any command here makes, which every sweep confirms.
const operation_limit = 200

pub data Interrupted<T> {
  operation: Int,  // The one that the pause came before. The first is 1.
  ended: CommandResult,
  outcome: T?,  // What the interruption returned, or none if the command had ended by then.
}

// The test is run once for each file operation. The command is paused just before that one, while
// `interrupt` does what another program might. It's given the command's process, for `sim.kill`.
pub fn interrupt_anywhere<T: Owned>(
  arguments: Str,
  interrupt: concurrent fn(Int) -> T,
) -> Interrupted<T> {
  operation = each(1..=operation_limit)
  (ended, outcome) =
    sim.pause_at_file_operation(operation, 1m, () => run_command(arguments), interrupt)
  if operation == operation_limit { expect outcome is none }  // So no operation was left out.
  Interrupted { operation, ended, outcome }
}
