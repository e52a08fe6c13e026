import widgets/tooltips
import ./car { Car }
import ./route { Route }
import ./scores { WordLists }

view Page() {
  <main>
    <header>
      <hgroup>
        <h1>"The Middle of the Seat"</h1>
        <p>"Shove letters in from your side. Land a word on the middle."</p>
      </hgroup>
    </header>
    <Route/>
    <Car/>
    <WordLists/>
    <tooltips.Tooltips/>
  </main>
}
