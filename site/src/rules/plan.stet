// What a move would do, in enough detail to show it before it's made, or to say why it's refused.
import ./band { Band }
import ./board { Board, Pull }
import ./hook { Hook, HookRefusal }
import ./moves { Move }

pub type Plan = pull(Pull) | hook(Hook, Band) | refused_hook(Hook, HookRefusal)

pub fn Plan.new(board: Board, move: Move) -> Plan {
  match move {
    :pull(peg) => :pull(board.plan_pull(peg))
    :hook(hook) => {
      band = board.plan_hook(hook) catch refusal { return :refused_hook(hook, refusal) }
      :hook(hook, band)
    }
  }
}

pub fn Plan.is_refused(self) -> Bool {
  match self {
    :pull(pull) => not pull.clashes().is_empty()
    :hook(_, _) => false
    :refused_hook(_, _) => true
  }
}
