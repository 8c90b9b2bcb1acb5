// Stops a leader once before they clear an instruction that someone else has added to a bundle on
// their open list, since they may have gone through that bundle for the earlier ones alone.
//
// `calls.deciding_on` won't do here. It forgets a change after ten minutes, and takes whatever
// comes with the answer to a save for the leader's own.
import calls
import ../../src/rechecks { Recheck }

// An instruction that a listed bundle has gained.
data Addition { origin: Int, bundle: Int, instruction: Int }

// A leader's own change lists these bundles for these instructions, unless they're ticked off.
pub data Listing { origin: Int, first_bundle: Int, last_bundle: Int, instructions: List<Int> }

fn Listing.has(self, added: Addition) -> Bool {
  added.origin == @origin
    and @first_bundle <= added.bundle <= @last_bundle
    and @instructions.has(added.instruction)
}

fn parts_of(recheck: Recheck) -> List<Addition> {
  Recheck { origin, bundle, instructions } = recheck
  instructions.map(instruction => Addition { origin, bundle, instruction })
}

pub helper watcher(listed: [Recheck]) {
  // What each bundle was last listed for, even if it has since left the list.
  var last_listed = Map<(Int, Int), List<Int>>()

  // Each bundle's own button is stopped once, and so is the next stretch, whatever it covers.
  var stopping_ticks = Set<Addition>()
  var stopping_stretch = Set<Addition>()

  task compare {
    restart on listed

    for now in listed {
      place = (now.origin, now.bundle)
      was = @last_listed.get(place) else now.instructions
      for added in parts_of(now).filter(it => not was.has(it.instruction)) {
        @stopping_ticks.add(added)
        @stopping_stretch.add(added)
      }

      @last_listed[place] = now.instructions
    }
  }

  // The page drops the rest of a double press after a save, but a stop never gets that far.
  action double_press(place: (Int, Int)) {
    restart if running for place

    await sleep(500ms)
  }

  // Fails if the tick is stopped.
  pub fn check_tick(shown: Recheck, press: PointerEvent) {
    place = (shown.origin, shown.bundle)

    // A second tap or Enter may be the rest of a double press too, and has no count.
    is_fresh_click = press.click_count == 1 and not press.touch
    if parts_of(shown).any(it => @stopping_ticks.has(it)) {
      @stopping_ticks.retain(it => (it.origin, it.bundle) != place)
      double_press(place)
    } else if is_fresh_click or not double_press.running_for(place) {
      return
    }

    fail calls.invalid(
      "That wasn't saved, because this has changed since you opened it. Please check it and try again."
    )
  }

  // Fails if the stretch is stopped.
  pub fn check_stretch(shown: [Recheck]) {
    if not @stopping_stretch.is_empty() {
      @stopping_stretch.clear()
      fail calls.invalid(
        "A bundle has been listed for another instruction, so nothing was ticked off. Check the list, and try again."
      )
    }

    for cleared in shown.flat_map(parts_of) { @stopping_ticks.swap_remove(cleared) }
  }

  // Every save that can add to the list goes through this. Its answer may bring someone else's
  // change too, so only what it listed is let off, and only once it has been accepted.
  pub fn save_own(listings: [Listing], save: fn() fails calls.CallError) {
    (earlier_ticks, earlier_stretch) = (@stopping_ticks, @stopping_stretch)
    await save()
    await next_draw()  // By then, `compare` has seen the new list.
    @stopping_ticks.retain(it => earlier_ticks.has(it) or not listings.any(own => own.has(it)))
    @stopping_stretch.retain(it => earlier_stretch.has(it) or not listings.any(own => own.has(it)))
  }
}
