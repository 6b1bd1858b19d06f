// The world, and the earlier ones that Undo goes back to.
import ./world { Order, World }

const remembered = 10

// Changes of spin are undone together, so long as each comes within this time of the last.
const longest_gap = 1s

// What a person asks of the page. `open` has a kept moon, or a file's.
pub type Request = order(Order) | undo | open(World)

// `earlier` has the oldest first. `spun_at` is the time of the latest change of spin, unless
// something else has ended its run.
pub type History {
  pub readonly world: World,
  earlier: List<World> = [],
  spun_at: MonotonicTime? = none,
}
  claim @earlier.size <= 10
  // No moon comes back with a press under way, and Undo can always end one.
  claim @earlier.all(world => world.hand is none)
  claim @world.hand is none or not @earlier.is_empty()

// Whether Undo now leads to the world that there was, and then to the last nine that it did before.
spec fn History.has_remembered(self, before: History) -> Bool {
  identical(@earlier, before.earlier[max(before.earlier.size - 9, 0)..] + [before.world])
}

// Whether a request is one that Undo goes back to just before.
spec fn History.is_new_step(self, request: Request, asked_at: MonotonicTime) -> Bool {
  @world.hand is none and match request {
    :open(_) | :order(:press(_, _) | :start_over(_, _) | :next_ground) => true
    :order(:set_ground(kind)) => kind != @world.moon.ground.kind
    :order(:set_spin(_) | :nudge_spin(_)) => not (@spun_at is some(last) and asked_at - last <= 1s)
    :order(:move(_) | :release) | :undo => false
  }
}

pub fn History.new(take world: World) -> History {
  require world.hand is none

  History { world }
}

pub fn History.can_undo(self) -> Bool { not @earlier.is_empty() }

// `asked_at` is by the clock, since the moon's own time stops for a pause.
pub fn History.obey(edit self, take request: Request, asked_at: MonotonicTime) {
  spec before = old self
  spec asked = old request
  claim if before.is_new_step(asked, asked_at) { @has_remembered(before) }
  claim before.is_new_step(asked, asked_at) or asked is :undo or identical(@earlier, before.earlier)
  claim if asked is :order(:set_ground(kind)) and kind == before.world.moon.ground.kind {
    identical(self, before)
  }

  claim if asked is :open(kept) { @world.is_return_of(kept) }
  claim if asked is :undo {
    if before.earlier.last() is some(latest) {
      @world.is_return_of(latest) and identical(@earlier + [latest], before.earlier)
    } else {
      identical(self, before)
    }
  }

  match take request {
    :order(order) => @follow(order, asked_at)
    :undo => @undo()
    :open(kept) => {
      @remember()
      @world.bring_back(kept)
    }
  }
}

fn History.follow(edit self, order: Order, asked_at: MonotonicTime) {
  match order {
    :press(_, _) | :start_over(_, _) => @remember()
    :set_ground(_) | :next_ground => if not @world.ignores(order) { @remember() }
    :set_spin(_) | :nudge_spin(_) => {
      is_in_run = @spun_at is some(last) and asked_at - last <= longest_gap
      if not is_in_run { @remember() }
      if @world.hand is none { @spun_at = asked_at }
    }
    :move(_) | :release => {}
  }

  @world.obey(order)
}

fn History.undo(edit self) {
  @world.bring_back(@earlier.pop() else return)
  @spun_at = none
}

pub fn History.step(edit self) {
  // The seasons never start on a moon that Undo can't bring back, and no other step is remembered.
  claim if old @world.season() is none and @world.season() is not none {
    @has_remembered(old self)
  } else {
    identical(@earlier, old @earlier)
  }

  if @world.is_nature_about_to_resume() { @remember() }
  @world.step()
}

// Whatever is done during a press is part of it, and the press has been remembered already.
fn History.remember(edit self) {
  if @world.hand is not none { return }
  if @earlier.size == remembered { @earlier.remove(0) }
  @earlier.push(@world)
  @spun_at = none
}
