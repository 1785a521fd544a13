// A form names a layer by its number, which may pass to another layer while the form is open. So a
// working record lists each time that a layer has left its number, and a form says how much of that
// list it knows.
import ./record { Record }
import ./sequence { LayerNumber }

// `to` is the corrected number, or none if the layer was removed.
pub data Departure { from: LayerNumber, to: LayerNumber? }

// How many departures there had been when a form was opened, and when it was last warned of a
// number. The default knows of none, so it's refused any number that has ever had another layer.
pub data Known { opened: Int = 0, warned: Map<LayerNumber, Int> = Map() }

// What has become of the layer that a form knows by some number. One that's `returned` has the
// number back, but another has had it meanwhile.
pub type Fate = kept | returned | corrected(LayerNumber) | removed

// If the number was free, this follows the first layer to be given it.
pub fn Known.fate_of(self, number: LayerNumber, departures: [Departure]) -> Fate {
  known = @warned.get(number) else @opened
  var present: LayerNumber? = number, had_another = false
  for at, departure in departures {
    if at < known { continue }
    if present == departure.from {
      present = departure.to
    } else if departure.from == number {
      had_another = true
    }
  }

  now = present else return :removed
  if now != number { :corrected(now) } else if had_another { :returned } else { :kept }
}

// Takes each number to mean the layer that has it in `shown`. A free one could still be given to a
// layer that nobody has seen, so that goes on meaning what it did.
pub fn Known.catch_up(edit self, shown: Record, departures: [Departure]) {
  for at, departure in departures {
    if at >= @opened and shown.layers.has(departure.from) {
      @warned[departure.from] = departures.size
    }
  }
}

// The code of the refusal that a save gets if a number has passed to another layer.
pub const passed_code = "number_passed"
