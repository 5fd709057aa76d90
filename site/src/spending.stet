// The purchases that the page is showing, the person's corrections, and which columns are melted.
import json { Json }
import locale
import storage
import time { Date }
import ./reading/choices { Choices }
import ./reading/saved_choices { SavedChoices }
import ./reading/statement { Statement, read_statement, reopen_statement }
import ./rules/corrected { correct }
import ./rules/correction { Correction }
import ./rules/last_days { LastDays }
import ./rules/purchase { lines_of }
import ./rules/rename { Rename, rename_shops }
import ./rules/savings { yearly_saving }
import ./rules/stack { Stack }
import ./sample { sample_statement }
import ./wording { money_in }

// What a person pasted, and how they asked for it to be read.
pub data Pasted { text: Text = "", choices: Choices = Choices {} }

pub fn Pasted.statement(self) -> Statement {
  read_statement(@text, locale.is_month_first(), @choices)
}

data SavedText { text: Text = "", choices: SavedChoices = SavedChoices {} }
SavedText is Json

fn SavedText.statement(self) -> Statement {
  reopen_statement(@text, locale.is_month_first(), @choices)
}

// `melted` has stacks' ids, which mean something only for this text. So the two are saved as one.
data Saved {
  pasted: SavedText? = none,
  melted: List<Int> = [],
  corrections: List<Correction> = [],
  renames: List<Rename> = [],
}

Saved is Json

live saved = storage.slot("spending", Saved {})

// The sample shows until something is pasted.
live as_saved = @saved.value.pasted
pub live statement = @as_saved?.statement() else read_statement(sample_statement())
pub live pasted = @as_saved.map(it => Pasted { text: it.text, choices: @statement.choices })
pub live renames = @saved.value.renames
pub live renamed = rename_shops(@statement.purchases, @renames)
pub live corrections = @saved.value.corrections
pub live corrected = correct(@renamed.purchases, @corrections)
pub live lake = @corrected.lake

pub var today = date_now()
live last_days = LastDays(@lake.purchases, @today)

// A tab may have been open for weeks when new purchases arrive.
task check_the_date {
  restart on @pasted

  @today = date_now()
}

fn date_now() -> Date { locale.local_date(Clock.now()) else time.date(Clock.now()) }

// An id is a charge's line. One that was saved for a stack that's now part of another melts it all.
pub live melted_stacks =
  @lake.stacks.filter(stack => stack.charges.any(it => @saved.value.melted.has(it.line)))

pub live melted = @melted_stacks.map(stack => stack.id())

// The page tells of the stack that was melted last, until that's dismissed or refrozen.
var last_melted: Int? = none
pub live featured = @melted_stacks.first_where(stack => stack.id() == @last_melted)

pub fn money(cents: Int) -> Text { money_in(@statement.currency, cents) }
pub fn has_stopped(stack: Stack) -> Bool { @last_days.has_stopped(stack) }
pub fn is_in_doubt(stack: Stack) -> Bool { @last_days.is_in_doubt(stack) }
pub fn a_year_of(stacks: [Stack]) -> Int { yearly_saving(stacks, @last_days) }

// Corrections and renames outlast an edit, unless they were made on the sample.
pub fn show(fresh: Pasted) {
  if @pasted == fresh { return }
  @saved.change(it => {
    if it.pasted is none {
      it.corrections.clear()
      it.renames.clear()
    }

    it.pasted = SavedText { text: fresh.text, choices: SavedChoices(fresh.choices) }
    it.melted.clear()
  })
}

// An idle correction that's made again is listed once, as the newest.
pub fn make(correction: Correction) {
  @saved.change(it => {
    it.corrections.retain(other => other != correction)
    it.corrections.push(copy correction)
  })
}

pub fn undo(correction: Correction) {
  @saved.change(it => it.corrections.retain(other => other != correction))
}

pub fn add_rename(rename: Rename) {
  @saved.change(it => it.renames.push(copy rename))

  // The card stays with a column that has gained earlier charges, and so has a new id.
  for stack in @melted_stacks {
    if stack.charges.any(it => it.line == @last_melted) { @last_melted = stack.id() }
  }
}

// The same rename may be listed twice, and another tab may have just moved this one.
pub fn undo_rename(at: Int, rename: Rename) {
  @saved.change(it => if it.renames.get(at) == rename { _ = it.renames.remove(at) })
}

// The slot keeps a spare copy of any save that it couldn't wholly read, under a longer key.
pub fn forget() {
  @saved.set(Saved {})
  for key in Storage.keys(:local) {
    if key.cut('.').0 == "spending" { _ = Storage.set(:local, key, none) }
  }
}

pub fn melt_or_refreeze(id: Int) {
  if @melted_stacks.first_where(stack => stack.id() == id) is some(stack) {
    lines = lines_of(stack.charges)
    @saved.change(it => it.melted.retain(line => not lines.has(line)))
  } else {
    @saved.change(it => it.melted.push(id))
    @last_melted = id
  }
}

pub fn refreeze_all() { @saved.change(it => it.melted.clear()) }
pub fn dismiss_featured() { @last_melted = none }
