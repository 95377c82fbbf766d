// The buttons at the top of the page.
import icons { Icon }
import widgets/tooltips { Tooltips }

import ./picture
import ./session
import ./sheets
import ./sound

pub view Toolbar() {
  <div class="tools">
    <button
      aria-label="Monkey's view"
      aria-pressed={picture.shows_road}
      data-tip="Show what he can reach, and how many would see him there"
      on.click={picture.toggle_road()}
    >
      <Icon name={icons.paw_print}/><span>"Monkey's view"</span>
    </button>
    <button
      aria-label="Market {session.game.number}"
      data-tip="Start a new week"
      on.click={sheets.open(:choose_market)}
    >
      <Icon name={icons.store}/><span>"Market {session.game.number}"</span>
    </button>
    <button role="switch" aria-label="Sound" aria-checked={sound.is_on} on.click={sound.toggle()}>
      <Icon name={if sound.is_on { icons.volume_2 } else { icons.volume_x }}/>
    </button>
    <button aria-label="How to play" on.click={sheets.open(:help)}>
      <Icon name={icons.circle_help}/><span>"How to play"</span>
    </button>
  </div>
  <Tooltips/>
}
