import ./picnic { Picnic }
import ./seesaw { Seesaw }
import ./sight { Sight }

view Page() {
  <main class="flow narrow light">
    for plank in Sight(Picnic(1).round, :you).planks key plank.uncle { <Seesaw plank={plank}/> }
  </main>
}
