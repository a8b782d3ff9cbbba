import widgets/toasts
import widgets/tooltips
import ./game
import ./hand { Hand }
import ./lawn { Lawn }
import ./notebook { Notebook }
import ./sky { Sky }

view Page() {
  <div class="picnic light">
    <Sky/>
    <main>
      <Lawn/>
      <Notebook sight={game.sight} captain={game.captain} hunches={game.hunches}/>
    </main>
    <Hand/>
    <toasts.ToastList/>
    <tooltips.Tooltips/>
  </div>
}
