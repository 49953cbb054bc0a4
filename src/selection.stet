// Works out which dyes the visitor's arguments mean, and loads those and the channels.
import io
import system
import unicode
import ./facility
import ./optics { Channel, Dye, Optics }
import ./places { Place }
import ./sheets { Mistake }

// Each argument names one dye in the sample.
pub fn load_sample(folder: Path, arguments: [Text]) -> Optics {
  channels = facility.load_channels(folder)
  chosen = choose_dyes(facility.offered_dyes(folder), arguments)
  Optics.new(chosen.map(name => facility.load_dye(folder, name)), channels)
}

// What there is to pick from. `dyes` are those that may fill a place, in the order on offer.
pub data Offer {
  dyes: List<Dye>,
  channels: List<Channel>,
  named: List<Place>,
  added: Int,           // how many more places there are, which any of the dyes may fill
  skipped: List<Text>,  // a warning for each dye that was left out because its files were refused
}

// Each argument is a place, with a / between its alternatives.
pub fn load_offer(folder: Path, arguments: [Text], added: Int) -> Offer {
  channels = facility.load_channels(folder)
  offered = facility.offered_dyes(folder)
  names = choose_places(offered, arguments)
  var dyes = List<Dye>(), skipped = List<Text>()
  for name in offered {
    if names.any(place => place.has(name)) {
      dyes.push(facility.load_dye(folder, name))
    } else if added > 0 {
      dyes.push(facility.load_dye(folder, name)) catch e {
        reason = match e {
          Mistake(mistake) => mistake.message
          io.Error(error) => "{error.unquoted()}"
        }

        skipped.push("{name} was skipped: {system.unquoted_line(reason)}")
      }
    }
  }

  named: List<Place> = names.map(place => place.map(name => {
    dyes.find_where(dye => dye.name == name) else panic("every dye that's named was read")
  }))

  Offer { dyes, channels, named, added, skipped }
}

// Returns the names of each place's alternatives.
fn choose_places(offered: [Text], arguments: [Text]) -> List<List<Text>> {
  named =
    arguments.map(argument => choose_dyes(offered, argument.split('/').map(name => Text(name))))
  for at, place in named {
    if place is [alone] and named[..at].has(place) { fail named_twice(alone) }
  }

  named
}

// Finds each name that the visitor typed among those on offer, in whatever case.
fn choose_dyes(offered: [Text], typed: [Text]) -> List<Text> {
  choices = "The dyes are: {offered.join(", ")}"
  if typed.is_empty() {
    fail Mistake { message: "name the dyes to chart. {choices}" }
  }

  var chosen = List<Text>()
  for name in typed {
    found = offered.first_where(each => each == name)
      else offered.first_where(each => unicode.name_key(each) == unicode.name_key(name))
      else fail Mistake { message: "there's no dye called \"{name}\". {choices}" }
    if chosen.has(found) { fail named_twice(found) }
    chosen.push(found)
  }

  chosen
}

fn named_twice(name: Str) -> Mistake { Mistake { message: "{name} is named twice" } }
