// The first step, where the dinners are pasted beside the kitchen's list.
import ../state
import ./kitchen_pad { KitchenPad }
import ./recipe_pad { RecipePad }
import ./strip { WeekStrip }

pub view Lists() {
  var open_id = 1
  live night = state.week.dinners.find_where(it => it.id == @open_id) else 0

  <WeekStrip open_id={edit @open_id}/>
  <div class="side-by-side">
    <RecipePad key={@open_id} night={@night} dinner={state.week.dinners[@night]}/>
    <KitchenPad/>
  </div>
}
