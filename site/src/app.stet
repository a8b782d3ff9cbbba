import widgets/toasts
import ./hand { Hand }
import ./lawn { Lawn }

view Page() {
  <div class="picnic light">
    <main><Lawn/></main>
    <Hand/>
    <toasts.ToastList/>
  </div>
}
