// What a connection waits for before it takes memory for work that can't be refused, which is
// reading a request or sending updates.
import ./crowding
import ./subscriptions { Subscriptions }
import ./turns

// Updates that add up to no more than this never wait behind larger ones.
const small_updates_size = 64 << 10

// A request counts as small work, and so do updates while there's room for all of them.
type Work = small | large_updates

type Wait = nothing | memory | turn

// An editor's next request may be a removal. So its small work never waits, and its large updates
// don't wait behind the pages'.
table wait_for(is_editor: Bool, work: Work) -> Wait {
  false | :small         => :memory
  false | :large_updates => :turn
  true  | :small         => :nothing
  true  | :large_updates => :memory
}

pub fn before_small_work(is_editor: Bool) { hold_back(is_editor, :small, () => 0) }

// Call this when updates are due. If they have to wait, it calls `flush` first, so that no reply
// waits with them.
pub fn before_updates<E>(is_editor: Bool, subscriptions: Subscriptions, flush: fn() fails E)
    fails E {
  if turns.may_skip_line(subscriptions.memory_to_catch_up()) { return }
  if not subscriptions.have_updates_over(small_updates_size) { return }
  flush()
  hold_back(is_editor, :large_updates, () => subscriptions.memory_to_catch_up())
}

fn hold_back(is_editor: Bool, work: Work, bytes: fn() -> Int) {
  match wait_for(is_editor, work) {
    :nothing => {}
    :memory => crowding.wait_while_overcrowded(bytes)
    :turn => turns.wait_in_line(bytes)
  }
}
