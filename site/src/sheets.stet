// Which dialog is open over the game.
import ./help { Help }
import ./results { ChooseMarket, Results }
import ./session

pub type Sheet = results | choose_market | help

pub var current: Sheet? = none

pub fn open(sheet: Sheet) { @current = sheet }

pub fn close() { @current = none }

live is_over = session.game.phase == :over

// The results come up as the week ends, unless another dialog is in use, and go if another tab
// starts a new one.
task follow_the_week {
  restart on @is_over

  if @is_over and @current is none { open(:results) }
  if not @is_over and @current == some(:results) { close() }
}

pub view Sheets() {
  match @current {
    some(:results) => <Results/>
    some(:choose_market) => <ChooseMarket/>
    some(:help) => <Help/>
    none => {}
  }
}
