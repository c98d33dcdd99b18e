// Determinations and corrections as they're being typed, and the checks that come before a save.
// The collection makes all other checks, as it takes the change.
import time { Date }
import ./change { SeenEntry }
import ./dates { SlipDate }
import ./entries { Determination, Duplicate, Entry, Gathering, Signature }
import ./labels

pub data DeterminationDraft {
  name: Text,
  determiner: Text,
  date: Text,
  // The future date that the user has been warned about, and may now go ahead with.
  queried_date: SlipDate? = none,
}

// What an entry is to become.
pub type EntryDraft =
  | gathering(Gathering)
  | determination(DeterminationDraft)
  | duplicate(Duplicate)
  | withdrawn

pub data Correction { seen: SeenEntry, draft: EntryDraft, corrected_by: Text, reason: Text = "" }

// Why a draft isn't saved yet.
pub type Objection = unreal_date | future_date(SlipDate)

pub Objection is Shown {
  fn text(self) -> Text {
    match self {
      :unreal_date => "The date has to be a real one, written as {dates.formats}."
      :future_date(date) => "{date} is in the future. Press Enter again to save it anyway."
    }
  }
}

// Returns what was typed, or fails with an Objection. A mistyped year would outrank every later
// determination, so a future date is queried once, unless the draft only repeats the entry that
// it's `correcting`.
pub fn DeterminationDraft.check(
  edit self,
  today: Date,
  correcting: Entry? = none,
) -> Determination {
  date = SlipDate.parse(labels.tidy(@date)) else fail Objection.unreal_date
  typed = Determination { name: @name, determiner: @determiner, date }
  is_unchanged = Entry.determination(typed).tidied() == correcting
  if date.first_day() > today and @queried_date != date and not is_unchanged {
    @queried_date = date
    fail Objection.future_date(date)
  }

  typed
}

// Returns what the entry is to become, which is none for a withdrawal, or fails with an Objection.
pub fn Correction.check(edit self, today: Date) -> Entry? {
  was = @seen.entry()
  match edit @draft {
    :gathering(gathering) => :gathering(gathering)
    :determination(draft) => :determination(draft.check(today, correcting: was))
    :duplicate(sheet) => :duplicate(sheet)
    :withdrawn => none
  }
}

pub fn Correction.signature(self, today: Date) -> Signature {
  Signature { date: today, corrected_by: @corrected_by, reason: @reason }
}
