// What's kept of a player's work, by each stone's title.
import json { Json }
import ./evenness { Percent }
import ./tracing { Place }

pub data Ledger { drafts: Map<Text, List<Place>> = Map(), best_scores: Map<Text, Percent> = Map() }
Ledger is Json

// An entry that can't be read is left out. This is none only if the text isn't a JSON object.
pub fn Ledger.read(text: Str) -> Ledger? {
  if json.try_decode<Ledger>(text) is some(whole) { return whole }

  options = json.Options { allow_duplicates: true, keep_deeper_raw: true }
  saved = json.parse_with(text, options) catch _ { return none }
  if saved.root().as_object() is none { return none }
  Ledger {
    drafts: readable_entries<List<Place>>(saved.at("drafts")),
    best_scores: readable_entries<Percent>(saved.at("best_scores")),
  }
}

fn readable_entries<T: Json + Owned>(object: json.Node) -> Map<Text, T> {
  var entries = Map<Text, T>()
  for member in object.as_object() else json.no_members {
    entries[member.name] = member.value.decode<T>() catch _ { continue }
  }

  entries
}
