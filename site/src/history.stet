// The world, and the earlier ones that Undo goes back to.
import ./world { Order, World }

const remembered = 10

// Changes of spin are undone together, so long as each comes within this time of the last.
const longest_gap = 1s

// What a person asks of the page. `open` has a kept moon, or a file's.
pub type Request = order(Order) | undo | open(World)

// `earlier` has the oldest first. `spun_at` is the time of the latest change of spin, unless
// something else has ended its run.
pub type History {
  pub readonly world: World,
  earlier: List<World> = [],
  spun_at: MonotonicTime? = none,
}

pub fn History.new(take world: World) -> History { History { world } }

pub fn History.can_undo(self) -> Bool { not @earlier.is_empty() }

// `asked_at` is by the clock, since the moon's own time stops for a pause.
pub fn History.obey(edit self, take request: Request, asked_at: MonotonicTime) {
  match take request {
    :order(order) => @follow(order, asked_at)
    :undo => @undo()
    :open(kept) => {
      @remember()
      @world.bring_back(kept)
    }
  }
}

fn History.follow(edit self, order: Order, asked_at: MonotonicTime) {
  match order {
    :press(_, _) | :start_over(_, _) => @remember()
    :set_spin(_) | :nudge_spin(_) => {
      is_in_run = @spun_at is some(last) and asked_at - last <= longest_gap
      if not is_in_run { @remember() }
      if @world.hand is none { @spun_at = asked_at }
    }
    :move(_) | :release => {}
  }

  @world.obey(order)
}

fn History.undo(edit self) {
  @world.bring_back(@earlier.pop() else return)
  @spun_at = none
}

pub fn History.step(edit self) {
  if @world.is_nature_about_to_resume() { @remember() }
  @world.step()
}

// Whatever is done during a press is part of it, and the press has been remembered already.
fn History.remember(edit self) {
  if @world.hand is not none { return }
  if @earlier.size == remembered { @earlier.remove(0) }
  @earlier.push(@world)
  @spun_at = none
}
