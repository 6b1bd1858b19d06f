// What a person has asked for since the last frame. Every control reaches the world through this.
import ./history { History, Request }
import ./world { Order }

var waiting: List<(Request, MonotonicTime)> = []

// `asked_at` decides which changes of spin are undone together. It's now, unless it's given.
pub fn ask(take request: Request, asked_at: MonotonicTime? = none) {
  @waiting.push((request, asked_at else Clock.monotonic()))
}

pub fn give(order: Order) { ask(:order(order)) }

// Passes them all on, oldest first. Returns false if there were none.
pub fn pass_to(edit history: History) -> Bool {
  asked = replace(edit @waiting, [])
  was_asked = not asked.is_empty()
  for (request, asked_at) in take asked { history.obey(request, asked_at) }
  was_asked
}
