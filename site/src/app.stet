// Dinners Against the Pantry: a week's recipes, set against what's already in the kitchen.
import widgets/dialog
import widgets/toasts
import widgets/tooltips
import ./views/food_dialog { FoodDialog }
import ./views/marks { PastDinners }
import ./views/masthead { Masthead, Notice }
import ./views/steps { Steps }

view Page() {
  <Masthead/>
  <main>
    <Notice/>
    <PastDinners/>
    <Steps/>
  </main>
  <FoodDialog/>
  <dialog.ConfirmDialog/>
  <toasts.ToastList/>
  <tooltips.Tooltips/>
}
