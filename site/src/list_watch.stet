// Stops a leader once before they clear an instruction that someone else has added to a bundle on
// their open list, since they may have gone through that bundle for the earlier ones alone.
//
// `calls.deciding_on` won't do here. It forgets a change after ten minutes, and takes whatever
// comes with the answer to a save for the leader's own.
import calls
import ../../src/rechecks { Recheck }

// A bundle's origin and number.
type Bundle = (Int, Int)

// The two ways to clear an instruction: the bundle's own button, and a stretch.
type Way = tick | stretch

// A bundle has gained this instruction, and the leader has yet to be stopped for it in this way.
data Stop { way: Way, bundle: Bundle, instruction: Int }

// A leader's own change lists these bundles for these instructions, unless they're ticked off.
pub data Listing { origin: Int, first_bundle: Int, last_bundle: Int, instructions: List<Int> }

// What's listed when a run's number for an instruction goes from `earlier`, or from 0 if it had
// none, to `last_finished`. This goes by the run's start and not its first bundle, so that it
// covers all of a lowest run, whose start is 0, even if a supervisor is lowering its first bundle.
pub fn Listing.of_run(
  origin: Int,
  start: Int,
  instruction: Int,
  last_finished: Int,
  earlier: Int = 0,
) -> Listing {
  first_bundle = max(start, earlier + 1)
  Listing { origin, first_bundle, last_bundle: last_finished, instructions: [instruction] }
}

fn Listing.explains(self, stop: Stop) -> Bool {
  (origin, number) = stop.bundle
  origin == @origin
    and @first_bundle <= number <= @last_bundle
    and @instructions.has(stop.instruction)
}

// Gives each stop that would be in the way of this bundle's button.
fn tick_stops(shown: Recheck) -> List<Stop> {
  bundle = (shown.origin, shown.bundle)
  shown.instructions.map(instruction => Stop { way: :tick, bundle, instruction })
}

pub helper watcher(listed: [Recheck]) {
  // What each bundle was last listed for, even if it has since left the list.
  var last_listed = Map<Bundle, List<Int>>()
  var stops = Set<Stop>()

  task compare {
    restart on listed

    for now in listed {
      bundle = (now.origin, now.bundle)
      was = @last_listed.get(bundle) else now.instructions
      for instruction in now.instructions.filter(it => not was.has(it)) {
        for way in Way.all { @stops.add(Stop { way, bundle, instruction }) }
      }

      @last_listed[bundle] = now.instructions
    }
  }

  // The page drops the rest of a double press after a save, but a stop never gets that far.
  action double_press(bundle: Bundle) {
    restart if running for bundle

    await sleep(500ms)
  }

  // Fails if the tick is stopped, which uses up the stops on just that bundle's button.
  pub fn check_tick(shown: Recheck, press: PointerEvent) {
    bundle = (shown.origin, shown.bundle)

    // A second tap or Enter may be the rest of a double press too, and has no count.
    is_fresh_click = press.click_count == 1 and not press.touch
    if tick_stops(shown).any(it => @stops.has(it)) {
      @stops.retain(it => it.way is not :tick or it.bundle != bundle)
      double_press(bundle)
    } else if is_fresh_click or not double_press.running_for(bundle) {
      return
    }

    fail calls.invalid(
      "That wasn't saved, because this has changed since you opened it. Please check it and try again."
    )
  }

  // Fails if the stretch is stopped, which it is for any bundle, whether or not it covers that.
  pub fn check_stretch(shown: [Recheck]) {
    if @stops.any(it => it.way is :stretch) {
      @stops.retain(it => it.way is not :stretch)
      fail calls.invalid(
        "A bundle has been listed for another instruction, so nothing was ticked off. Check the list, and try again."
      )
    }

    for cleared in shown.flat_map(tick_stops) { @stops.swap_remove(cleared) }
  }

  // Every save that can add to the list goes through this. Its answer may bring someone else's
  // change too, so only what it listed is let off, and only once it has been accepted.
  pub fn save_own(listings: [Listing], save: fn() fails calls.CallError) {
    earlier = @stops
    await save()
    await next_draw()  // By then, `compare` has seen the new list.
    @stops.retain(it => earlier.has(it) or not listings.any(own => own.explains(it)))
  }
}
