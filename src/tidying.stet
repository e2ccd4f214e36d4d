// Gives back the room of the gaps that removals leave. The runtime never moves a value, so a pass
// replaces the records and the views with new copies. Those fill some blocks, and the rest come
// free. The numbers here come from measuring the runtime, and test/deletes.py checks them.
import shared_state
import tasks
import ./broker { Shared }
import ./budget { lasting_memory }
import ./gaps { Sizes }
import ./records { Originals, Worklist }

// A copy may land among values that have yet to move, so one pass doesn't gather them all. Small
// and medium values take turns, since copying the one kind would cut short the other's rounds.
const passes: List<Sizes> = [:small, :medium, :small, :medium]

// The runtime hands out the places that were just freed before any others, and only returns them to
// their blocks once a second.
const time_to_return = 1100ms

// Each round waits for that, up to this many in a pass. With more, there are few gaps to close.
const max_pauses = 6

// Near the limit, a task may only hold about 200 KB. So it lists one part of the records at a time,
// and copies about this many bytes in each change.
const parts = 64
const bytes_per_batch = 64 << 10

const pass_wanted = tasks.Notify.new()

pub shared port Passes = Plan {
  request,
  note_laggards_gaps,
  under_way,
  keep,
  batches_kept,
  drop_originals,
  finish,
}

pub type Plan {
  next: Size = passes.size,  // Which of `passes` is under way or comes next. At first there's none.
  is_under_way: Bool = false,
  gaps_tried: Int = 0,     // The fewest bytes in gaps that it has seen since the passes started.
  laggards_gaps: Int = 0,  // The bytes of gaps that slow clients may have caused since then.

  // What a round of batches has replaced. If that were freed sooner, each batch's copies would just
  // take the places of the one before.
  originals: List<Originals> = [],
}

pub fn Plan.new() -> Plan { Plan {} }

// Begins the next pass, unless one is under way, and returns false if there's none left. Going over
// the same gaps again would gain nothing, so the passes only start again from the first once
// `worthwhile` more bytes of them have appeared.
fn Plan.request(edit self, gaps: Int, worthwhile: Int) -> Bool {
  if @is_under_way { return true }
  @gaps_tried = min(@gaps_tried, gaps)
  if gaps + @laggards_gaps >= @gaps_tried + worthwhile {
    @laggards_gaps = 0
    @gaps_tried = gaps
    @next = 0
  }

  @is_under_way = @next < passes.size
  if @is_under_way { pass_wanted.wake_all() }
  @is_under_way
}

// While a client holds on to old values, their replacements can't take their places.
fn Plan.note_laggards_gaps(edit self, bytes: Int) { @laggards_gaps = max(@laggards_gaps, bytes) }

fn Plan.under_way(self) -> Sizes? {
  if @is_under_way { passes.get(@next) } else { none }
}

fn Plan.keep(edit self, take originals: Originals) { @originals.push(originals) }

fn Plan.batches_kept(self) -> Size { @originals.size }

fn Plan.drop_originals(edit self) { @originals = [] }

fn Plan.finish(edit self) {
  @next += 1
  @is_under_way = false
}

// Has a pass begin, unless one is under way. Returns false if tidying has done all that it can.
pub fn ask_for_pass() -> Bool {
  Passes.request(broker.bytes_in_gaps(), budget.worth_tidying())
}

// This runs for as long as the broker does.
pub fn make_passes() {
  while pass_wanted.wait_until(() => Passes.under_way() is not none) {
    sizes = Passes.under_way() else panic("only this task finishes a pass")

    // One that runs out of memory has lost nothing, and the next may get further.
    tasks.isolated(() => make_pass(sizes)) catch tasks.StopReport(_) {
      Passes.drop_originals()
      _ = tasks.sleep(time_to_return)
    }

    Passes.finish()
  }
}

fn make_pass(sizes: Sizes) {
  at_start = lasting_memory()
  var at_round_start = at_start, pauses = 0, has_copied = false
  for part in 0..parts {
    var work = worklist_for(sizes, part)
    while not work.ids.is_empty() and has_room_to_copy() {
      batch = shared_state.change(Shared, (broker, _) => broker.copy_records(work))
      work.move_past(batch)
      Passes.keep(batch.originals)
      has_copied = true
      if is_round_over(at_round_start) {
        finish_round(if pauses < max_pauses { time_to_return } else { 0s })
        pauses += 1
        at_round_start = lasting_memory()
      }

      if tasks.sleep(0s) is not :woke { return }
    }

    if tasks.sleep(0s) is not :woke { return }
  }

  if sizes is :medium and not has_copied { return }
  finish_round(time_to_return)

  // There's no telling which of the gaps have gone.
  if lasting_memory() <= at_start - budget.worth_tidying() {
    shared_state.change(Shared, (broker, _) => broker.forget_gaps())
  }
}

fn worklist_for(sizes: Sizes, part: Size) -> Worklist {
  ids = shared_state.read(Shared, broker => broker.catalog.records.ids_with(sizes, part, parts))
  Worklist { sizes, ids, bytes_per_batch }
}

fn has_room_to_copy() -> Bool {
  lasting_memory() + broker.bytes_for_removal() < budget.share(budget.copying_percent)
}

// A round ends once its copies have outgrown the gaps. It also ends well before they could fill the
// gaps of a broker that's half empty, since that would leave some in every block.
fn is_round_over(lasting_before: Int) -> Bool {
  lasting_memory() >= lasting_before + budget.growth_per_round()
    or Passes.batches_kept() * bytes_per_batch >= budget.copies_per_round()
}

// The views share the originals, so they're copied too.
fn finish_round(pause: Duration) {
  shared_state.change(Shared, (broker, _) => broker.put_back_records())
  shared_state.change(Shared, (broker, tx) => broker.copy_views(edit tx))
  shared_state.change(Shared, (_, _) => {})  // What a change replaces is freed by the next.
  Passes.drop_originals()
  _ = tasks.sleep(pause)  // Subscribers take up the new views.
}
