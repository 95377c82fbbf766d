// Works out what the canvas should show, from the game and the tile in the player's hand.
import ./art/marks { Marks, marks_at }
import ./art/scene { Scene, scene_of }
import ./hand
import ./session

pub live current = compose()

fn compose() -> Scene {
  layout = session.game.market.layout
  tried = hand.preview
    else return scene_of(layout, hand.aim.map(aim => marks_at(layout, aim)) else Marks {})

  (shown, highlights) = match tried.outcome {
    :fits(after) => (after.market.layout, marks_at(after.market.layout, tried.spot))
    :cuts_off(stall) => (layout, Marks { aim: tried.spot, cut_off: stall })
  }

  Scene { ..scene_of(shown, highlights), ghost: (tried.spot, tried.piece) }
}
