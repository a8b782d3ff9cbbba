import widgets/toasts
import widgets/tooltips
import ./hand { Hand }
import ./lawn { Lawn }
import ./sky { Sky }

view Page() {
  <div class="picnic light">
    <Sky/>
    <main><Lawn/></main>
    <Hand/>
    <toasts.ToastList/>
    <tooltips.Tooltips/>
  </div>
}
