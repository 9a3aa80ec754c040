// The commission that's on the bench, and how its letters stand.
import ./rules/commission { Commission }
import ./rules/moss { Survey }
import ./rules/phrase { Phrase }

pub var job = Commission.of(Phrase.read("Cornelia") catch _ { panic("that can't be carved") })
pub var line = copy @job.first_draft
pub live survey = Survey.of(@line.letters)
