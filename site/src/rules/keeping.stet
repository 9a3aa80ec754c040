// What's kept of a player's work, by each stone's title.
import json { Json }
import ./evenness { Percent }
import ./tracing { Place }

pub data Ledger {
  drafts: Map<Text, List<Place>> = Map(),
  // When each draft was made. One whose save failed can be saved after a later move, in another
  // tab.
  moved_at: Map<Text, Moment> = Map(),
  best_scores: Map<Text, Percent> = Map(),
}

Ledger is Json

// An entry that can't be read is left out, and text that can't be read at all has no entries.
pub fn Ledger.read(text: Str) -> Ledger {
  if json.try_decode<Ledger>(text) is some(whole) { return whole }

  options = json.Options { allow_duplicates: true, keep_deeper_raw: true }
  saved = json.parse_with(text, options) catch _ { return Ledger {} }
  Ledger {
    drafts: readable_entries<List<Place>>(saved.at("drafts")),
    moved_at: readable_entries<Moment>(saved.at("moved_at")),
    best_scores: readable_entries<Percent>(saved.at("best_scores")),
  }
}

fn readable_entries<T: Json + Owned>(object: json.Node) -> Map<Text, T> {
  var entries = Map<Text, T>()
  for member in object.as_object() else json.no_members {
    entries[member.name] = member.value.decode<T>() catch _ { continue }
  }

  entries
}

// A correction was carried over from another phrase, and hasn't been moved since.
data Draft { places: List<Place>, moved_at: Moment, is_correction: Bool = false }

// What one tab knows: the ledger as it last read it, and its own work that isn't in there yet.
pub type Keeping {
  saved: Ledger,
  unsaved_drafts: Map<Text, Draft> = Map(),
  unsaved_scores: Map<Text, Percent> = Map(),
}
  // A correction is never waiting to be saved over a draft.
  claim every title, own in @unsaved_drafts { not (own.is_correction and @saved.drafts.has(title)) }

pub fn Keeping.new(take saved: Ledger) -> Keeping {
  claim every title: Text { result.draft(title) == saved.drafts.get(title) }
  claim every title: Text { result.best_score(title) == saved.best_scores.get(title) }

  Keeping { saved }
}

pub fn Keeping.draft(self, title: Str) -> List<Place>? {
  if @unsaved_drafts.get(title) is some(draft) { draft.places } else { @saved.drafts.get(title) }
}

pub fn Keeping.best_score(self, title: Str) -> Percent? {
  score = @unsaved_scores.get(title) else return @saved.best_scores.get(title)
  max(score, @saved.best_scores.get(title) else 0)
}

pub fn Keeping.keep_draft(edit self, title: Str, places: List<Place>, now: Moment) {
  claim @draft(title) == places and @unsaved_drafts.get(title)?.moved_at == now
  claim @unsaved_drafts.get(title)?.is_correction == false
  claim every other: Text { other == title or @draft(other) == old @draft(other) }
  claim every stone: Text { @best_score(stone) == old @best_score(stone) }

  @unsaved_drafts[title] = Draft { places, moved_at: now }
}

// Returns false if the stone has a draft already.
pub fn Keeping.keep_correction(edit self, title: Str, places: List<Place>, now: Moment) -> Bool {
  claim result == (old @draft(title) is none)
  claim if result {
    @unsaved_drafts.get(title) == Draft { places, moved_at: now, is_correction: true }
  } else {
    identical(self, old self)
  }

  // No stone's work is lost, whichever it is.
  claim every stone: Text {
    (result and stone == title) or @draft(stone) == old @draft(stone)
  }

  claim every stone: Text { @best_score(stone) == old @best_score(stone) }

  if @draft(title) is not none { return false }
  @unsaved_drafts[title] = Draft { places, moved_at: now, is_correction: true }
  true
}

pub fn Keeping.keep_score(edit self, title: Str, score: Percent) {
  claim @best_score(title) == max(score, old @best_score(title) else 0)
  claim every other: Text {
    other == title or @best_score(other) == old @best_score(other)
  }

  claim every stone: Text { @draft(stone) == old @draft(stone) }

  @unsaved_scores[title] = max(score, @unsaved_scores.get(title) else 0)
}

// Takes up what other tabs have saved. Where both changed a stone, the later move wins, and
// any draft wins over a correction.
pub fn Keeping.catch_up(edit self, take newest: Ledger) {
  claim every title: Text {
    if (old @unsaved_drafts).get(title) is some(own)
        and not is_overtaken(title, own, old @saved, newest) {
      @draft(title) == own.places
    } else {
      @draft(title) == newest.drafts.get(title)
    }
  }

  // Work on one stone never costs what's unsaved of another, whatever the clock says.
  claim every title, own in old @unsaved_drafts {
    if newest.drafts.get(title) == (old @saved).drafts.get(title)
        and newest.moved_at.get(title) == (old @saved).moved_at.get(title) {
      @draft(title) == own.places
    }
  }

  // If both moves have a time, and the other tab's is new here, those times decide.
  claim every title, own in old @unsaved_drafts {
    if newest.drafts.get(title) is some(theirs)
        and newest.moved_at.get(title) is some(time)
        and (old @saved).moved_at.get(title) != time {
      @draft(title)
        == if time < own.moved_at and not own.is_correction { own.places } else { theirs }
    }
  }

  claim every title, score in newest.best_scores { (@best_score(title) else -1) >= score }
  claim every title, score in old @unsaved_scores { (@best_score(title) else -1) >= score }

  known = replace(edit @saved, newest)
  @unsaved_drafts.retain((title, own) => not is_overtaken(title, own, known, @saved))
}

// Whether a draft has been saved since `known` was read, and takes the place of this tab's own.
fn is_overtaken(title: Str, own: Draft, known: Ledger, newest: Ledger) -> Bool {
  theirs = newest.drafts.get(title) else return false
  time = newest.moved_at.get(title)
  is_new = known.drafts.get(title) != theirs or known.moved_at.get(title) != time
  is_new and (own.is_correction or (time else own.moved_at) >= own.moved_at)
}

// What to save.
pub fn Keeping.whole(self) -> Ledger {
  claim every title: Text { result.drafts.get(title) == @draft(title) }
  claim every title: Text { result.best_scores.get(title) == @best_score(title) }
  claim every title, own in @unsaved_drafts { result.moved_at.get(title) == own.moved_at }

  // Nothing that's saved is lost, but for a draft that this tab has changed by a move, or a score
  // it has beaten.
  claim every title, places in @saved.drafts {
    @unsaved_drafts.get(title)?.is_correction == false or result.drafts.get(title) == places
  }

  claim every title, score in @saved.best_scores {
    (result.best_scores.get(title) else -1) >= score
  }

  var ledger = copy @saved
  for title, draft in @unsaved_drafts {
    ledger.drafts[title] = draft.places
    ledger.moved_at[title] = draft.moved_at
  }

  for title, score in @unsaved_scores {
    ledger.best_scores[title] = max(score, @saved.best_scores.get(title) else 0)
  }

  ledger
}
