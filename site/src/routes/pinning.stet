// The sequence that's being picked, and changes to the pins.
import widgets/toasts
import ../store
import ../town/pins { Pin, is_pinned }
import ../town/town { Curb }
import ./viewing

// This is none unless a sequence is being picked.
pub var picked: List<Curb>? = none

pub fn begin() { @picked = [] }
pub fn cancel() { @picked = none }

pub fn is_picked(curb: Curb) -> Bool { @picked?.has(curb) else false }

pub fn toggle_curb(curb: Curb) {
  if store.town.hours_at(curb, viewing.day) is not none {
    toggle_run([curb])
  } else if @picked is not none {
    toasts.show("That curb isn't posted for {viewing.day.title}.")
  }
}

// `swept` is the day's order, from which the curbs between two picked runs are filled in.
pub fn toggle_run(run: [Curb], swept: List<Curb> = []) {
  so_far = @picked else []
  next = if run.all(curb => so_far.has(curb)) {
    so_far.filter(curb => not run.has(curb))
  } else {
    pins.extended(so_far, run, swept)
  }

  if next.any(curb => is_pinned(store.town, curb, viewing.day)) {
    toasts.show("A curb can be in only one pin. Unpin it first.")
  } else {
    @picked = next
  }
}

pub fn finish() {
  pin = Pin { day: viewing.day, curbs: replace(edit @picked, none) else return }
  store.change_town(town => {
    town.pins.push(copy pin)

    // A curb that was picked from a route that's being replanned may no longer be due.
    pins.prune(edit town)
  })

  viewing.show_section(:pins)
}

pub fn unpin(pin: Pin) {
  store.change_town(town => town.pins.retain(other => other != pin))
}

pub fn change_pin(pin: Pin, change: fn(edit Pin)) {
  store.change_town(town => change(edit town.pins[town.pins.find(pin) else return]))
}

// The picked curbs belong to one day, and may not exist after a change to the town.
task forget_picks {
  restart on viewing.day, store.town

  @picked = none
}
