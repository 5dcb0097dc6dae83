// A whole workshop as one file.
import json { Json }
import unicode
import ./billets { Billet, billet_measures, earliest_year, size_measures }
import ./instruments { Id, Instrument }
import ./spreadsheet { BadFile }
import ./stock { Stock }
import ./workshop { Tie, Workshop }

// Reading a Workshop tests its claims, so a file can't get round them.
data Backup { violin_wood_workshop: Workshop }
Backup is Json { is_saved = true }

pub fn write(workshop: Workshop) -> Text { json.encode(Backup { violin_wood_workshop: workshop }) }

pub fn read(text: Str) -> Workshop fails BadFile {
  backup = json.decode_strict<Backup>(text) catch error {
    fail BadFile { why: broken_claim(text) else damage(error) }
  }

  // Some fields have defaults, but one that has dropped out of a file mustn't be filled in.
  again = json.encode(backup)
  if again != text and not is_same_json(again, text) {
    fail BadFile { why: "It's damaged: a part is missing or repeated." }
  }

  if bad_entry(backup.violin_wood_workshop) is some(why) { fail BadFile { why } }
  backup.violin_wood_workshop
}

fn is_same_json(a: Str, b: Str) -> Bool {
  (json.normalize(a) == json.normalize(b)) catch _ { false }
}

fn damage(error: json.Error) -> Text {
  place = if error.path.is_empty() { "the file" } else { error.path }
  "It's damaged, or isn't a backup ({place}: {error.reason})."
}

// Describes anything in it that no form or import would have let in.
fn bad_entry(workshop: Workshop) -> Text? {
  for name, billet in workshop.stock.by_name {
    if name.is_empty() or unicode.trim(name) != name {
      return "A billet's name is blank, or begins or ends with a space."
    }

    if billet.cut_on is some(day) and day.year < earliest_year {
      return "{name} was cut before {earliest_year}."
    }

    if billet.readings.any((measure, _) => not billet_measures.has(measure)) {
      return "{name} has a measurement that isn't a billet's."
    }
  }

  for id, instrument in workshop.instruments {
    if id.is_empty() { return "{instrument.name} has no id." }
    if size_measures.any(it => instrument.favorite.readings.has(it)) {
      return "The favorite of {instrument.name} has a measurement that's a billet's."
    }
  }

  none
}

// The parts that a Workshop's claims are about, without the claims.
data Parts { stock: Stock, instruments: Map<Id, Instrument>, ties: Map<Text, Tie> }

fn parts_of(text: Str) -> Parts {
  document = json.parse(text)
  saved = document.at("violin_wood_workshop")
  Parts {
    stock: saved.at("stock").decode<Stock>(),
    instruments: saved.at("instruments").decode<Map<Id, Instrument>>(),
    ties: saved.at("ties").decode<Map<Text, Tie>>(),
  }
}

// Puts into words which claim a file breaks, once it has been refused.
fn broken_claim(text: Str) -> Text? {
  found = parts_of(text) catch _ { return none }
  if found.instruments.is_empty() { return "It has no instruments." }
  var names = Set<Text>(), supplied = Set<Id>()
  for _, instrument in found.instruments {
    if not names.add(instrument.name) { return "Two instruments are called {instrument.name}." }
  }

  for name, tie in found.ties {
    if not found.stock.by_name.has(name) {
      return "{name} is set aside or used, but isn't in its stock."
    }

    match tie {
      :set_aside(id) => {
        instrument = found.instruments.get(id)
          else return "{name} is set aside for an instrument that isn't there."
        if not supplied.add(id) { return "{instrument.name} has two billets set aside." }
      }
      :used(id) if not found.instruments.has(id) =>
        return "{name} is used for an instrument that isn't there."
      else => {}
    }
  }

  none
}
