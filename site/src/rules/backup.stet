// A whole workshop as one file.
import json { Json }
import unicode
import ./billets { billet_measures, size_measures }
import ./cutting { earliest_year }
import ./fit { Trim }
import ./instruments { Id, Instrument }
import ./spreadsheet { BadFile }
import ./stock { Stock }
import ./wood { Tools }
import ./workshop { Tie, Workshop }

// A Workshop's fields without its claims, so that a file that breaks one can be told which.
data Backup {
  stock: Stock,
  instruments: Map<Id, Instrument>,
  ties: Map<Text, Tie>,
  trim: Trim,
  tools: Tools,
}

Backup is Json { is_saved = true }

pub fn write(workshop: Workshop) -> Text {
  json.encode(Backup {
    stock: workshop.stock,
    instruments: workshop.instruments,
    ties: workshop.ties,
    trim: workshop.trim,
    tools: workshop.tools,
  })
}

pub fn read(text: Str) -> Workshop fails BadFile {
  backup = json.decode_strict<Backup>(text) catch error { fail BadFile { why: damage(error) } }

  // Some fields have defaults, but one that has dropped out of a file mustn't be filled in.
  again = json.encode(backup)
  if again != text and not is_same_json(again, text) {
    fail BadFile { why: "It's damaged: a part is missing or repeated." }
  }

  if broken_rule(backup) is some(why) { fail BadFile { why } }
  Backup { stock, instruments: all, ties, trim, tools } = backup
  found = Workshop.from_parts(stock, all, ties, trim, tools)
  if bad_entry(found) is some(why) { fail BadFile { why } }
  found
}

// Restoring a backup gives back exactly the workshop that was backed up.
pub proof fn reads_back(workshop: Workshop) {
  require bad_entry(workshop) is none
  claim identical(try_read(write(workshop)), some(workshop))

  proof maps_go_by_entries()
}

fn try_read(text: Str) -> Workshop? {
  read(text) catch _ { none }
}

fn is_same_json(a: Str, b: Str) -> Bool {
  (json.normalize(a) == json.normalize(b)) catch _ { false }
}

fn damage(error: json.Error) -> Text {
  place = if error.path.is_empty() { "the file" } else { error.path }
  "It's damaged, or isn't a backup ({place}: {error.reason})."
}

// Describes the first of a workshop's rules that its parts break.
fn broken_rule(backup: Backup) -> Text? {
  all = backup.instruments
  if all.is_empty() { return "It has no instruments." }
  for id, one in all {
    if all.any((at, other) => at != id and other.name == one.name) {
      return "Two instruments are called {one.name}."
    }
  }

  for name, tie in backup.ties {
    if not backup.stock.by_name.has(name) {
      return "{name} is set aside or used, but isn't in its stock."
    }

    if tie is :used(id) and not all.has(id) {
      return "{name} is used for an instrument that isn't there."
    }

    :set_aside(owner) = tie else continue
    if not all.has(owner) {
      return "{name} is set aside for an instrument that isn't there."
    }

    if backup.ties.any((at, other) => at != name and other == tie) {
      return "{all[owner].name} has two billets set aside."
    }
  }

  none
}

// Describes anything in it that no form or import would have let in.
fn bad_entry(workshop: Workshop) -> Text? {
  for name, billet in workshop.stock.by_name {
    if name.is_empty() or unicode.trim(name) != name {
      return "A billet's name is blank, or begins or ends with a space."
    }

    if billet.cut_on is some(cut) and cut.year() < earliest_year {
      return "{name} was cut before {earliest_year}."
    }

    if billet.readings.any((measure, _) => not billet_measures.has(measure)) {
      return "{name} has a measurement that isn't a billet's."
    }
  }

  for id, instrument in workshop.instruments {
    if id.is_empty() { return "{instrument.name} has no id." }
    if size_measures.any(it => instrument.favorite.readings.has(it)) {
      return "The favorite of {instrument.name} has a measurement that's a billet's."
    }
  }

  none
}
